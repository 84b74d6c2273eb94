import json
import random
import test_tabs { BrowserTab, css, open_tab }
import ./rules/sketches { Fate, book, numbered_book, shelf_of }
import ./views/helpers {
  add_characters, chart, choose_for_novel, click_in_notice, damage_cinder, delete_open_novel, draw,
  go_on_with_brine, notices, offered, on_stage, open_file, portrait, saved_file, saved_text,
  start_novel, tie, titles, turn_to, write_brine_and_cinder,
}

with test_tabs

test "a character's sheet closes when another tab deletes their novel" {
  first = open_tab("/")
  start_novel(first, "Thaw", 3)
  add_characters(first, ["Ada"])
  first.click(portrait("Ada"))
  expect first.count(css("#sheet")) == 1
  delete_open_novel(open_tab("/"))
  expect first.texts(css("#novel-menu")) == ["The Salt Ledger"] and first.count(css("#sheet")) == 0
}

type Unfinished = person | tie | trial | pen | title | name | renaming | undo

fn begin(tab: BrowserTab, work: Unfinished) {
  match work {
    :person => tab.click(portrait("Mara"))
    :tie => tab.click(tie("Mara and Tobias: allies"))
    :trial => tab.click("Try it")
    :pen => {
      tab.click("Feud")
      tab.click(portrait("Mara"))
    }
    :title => tab.type("Chapter title", "Masks")
    :name => {
      tab.click(portrait("Mara"))
      tab.type("Name", "Pike")
    }
    :renaming => {
      choose_for_novel(tab, "Rename…")
      tab.type("Title", "Brine")
    }
    :undo => add_characters(tab, ["Pike"])
  }
}

// The two novels are alike, so nothing is dropped just because it has no match in the other.
test "nothing that was begun in a deleted novel carries over to the one that takes its place" {
  set_time_limit(3m)
  work = each(Unfinished.all)
  first = open_tab("/")
  choose_for_novel(first, "Add a fresh sample")
  begin(first, work)
  second = open_tab("/")
  delete_open_novel(second)
  if work == :pen { second.click("Feud") }
  if work == :renaming { choose_for_novel(second, "Rename…") }
  expect first.screen() == second.screen()
}

test "one damaged novel doesn't take the others with it" {
  tab = open_tab("/")
  write_brine_and_cinder(tab)
  damage_cinder(tab)
  expect titles(tab) == ["The Salt Ledger", "Brine"]
  expect notices(tab) == ["1 novel couldn’t be read from this browser’s storage."]
  choose_for_novel(tab, "Brine")
  expect tab.count(tie("Ada and Bram: allies")) == 1
}

test "whichever novels are damaged, just the others open, and they outlast the next save" {
  set_time_limit(4m)
  kinds: List<Fate> = [:untouched, :mistyped, :unlawful]
  fates = [each(kinds), each(kinds), each(kinds)]
  entries = [0, 1, 2].map(number => numbered_book(number, fates[number]))
  sound = [0, 1, 2].filter(number => fates[number] == :untouched).map(number => "Book {number}")
  expected: List<Text> = if sound.is_empty() { ["The Salt Ledger"] } else { sound }
  tab = open_tab("/")
  tab.store(:unsent, "novels", shelf_of(entries, "3"))
  tab.reload()
  expect titles(tab) == expected
  counts = notices(tab).map(notice => notice.cut(' ').0.to_int())
  expect if sound.size == 3 { counts.is_empty() } else { counts == [3 - sound.size] }
  start_novel(tab, "Thaw", 1)
  tab.reload()
  expect titles(tab) == expected + ["Thaw"]
}

test "a tab that slept through a new novel and the damage doesn't save over the sound ones" {
  tab = open_tab("/")
  add_characters(tab, ["Pike"])
  newer = ",{numbered_book(1, :untouched)},{numbered_book(2, :mistyped)}],\"next_number\":3"
  tab.store(
    :unsent,
    "novels",
    saved_text(tab).replace(`],"next_number":1`, newer),
    is_heard: each(true, false),
  )
  add_characters(tab, ["Quill"])
  tab.reload()
  expect titles(tab) == ["The Salt Ledger", "Book 1"] and on_stage(tab)[8..] == ["Pike", "Quill"]
}

test "a tab that's open when a novel is damaged still has it whole, and saves it again" {
  tab = open_tab("/")
  start_novel(tab, "Cinder", 3)
  add_characters(tab, ["Cleo", "Dov"])
  tab.store(:unsent, "novels", saved_text(tab).replace(`"Dov"`, "7"), is_heard: each(true, false))
  add_characters(tab, ["Pike"])
  tab.reload()
  expect titles(tab) == ["The Salt Ledger", "Cinder"] and on_stage(tab) == ["Cleo", "Dov", "Pike"]
}

test "the notice and the damaged text outlast changes and a reload, and then more damage" {
  set_time_limit(2m)
  tab = open_tab("/")
  write_brine_and_cinder(tab)
  damaged = damage_cinder(tab)
  go_on_with_brine(tab)
  expect titles(tab) == ["Brine"] and on_stage(tab) == ["Ada", "Bram", "Pike"]
  expect notices(tab) == ["1 novel couldn’t be read from this browser’s storage."]
  expect offered(tab) == [damaged]

  tab.store(:unsent, "novels", "oops")
  tab.reload()
  add_characters(tab, ["Quill"])
  tab.reload()
  expect titles(tab) == ["The Salt Ledger"] and on_stage(tab).has("Quill")
  expect notices(tab)[1] == "The saved novels couldn’t be read from this browser’s storage."
  expect offered(tab) == [damaged, "oops"]
}

type Happening = spoil_a_novel | cut_short | change | reload | keep_text | discard_text

test "in any tab, just the damaged texts that haven't been discarded are offered" {
  set_time_limit(4m)
  tabs = [open_tab("/"), open_tab("/")]
  var dice = random.new(each(1, 2, 3)), owed = List<Text>()
  for step in 0..20 {
    tab = tabs[dice.below(2)]
    happening = if step == 0 { Happening.spoil_a_novel } else { Happening.all[dice.below(6)] }
    match happening {
      :spoil_a_novel | :cut_short => {
        whole = shelf_of([numbered_book(step, :untouched), numbered_book(20, :mistyped)], "21")
        damaged: Text = if happening == :cut_short { whole[..60] } else { whole }
        tab.store(:unsent, "novels", damaged)
        owed.push(damaged)
      }
      :change => add_characters(tab, ["Extra {step}"])
      :reload => tab.reload()
      :keep_text | :discard_text => if not owed.is_empty() {
        (place, shown) = (dice.below(owed.size), titles(tab) + on_stage(tab))
        chosen = offered(tab)[place]
        click_in_notice(tab, place, "Discard…")
        tab.click(if happening == :keep_text { "Cancel" } else { "Discard" })
        if happening == :discard_text { owed.retain(text => text != chosen) }
        expect titles(tab) + on_stage(tab) == shown
      }
    }

    for either in tabs { expect offered(either).sorted() == owed.sorted() }
  }
}

test "a damaged shelf opens where the writer left off, if that novel is sound" {
  tab = open_tab("/")
  start_novel(tab, "Brine", 20)
  turn_to(tab, 15)
  tab.store(:unsent, "novels", saved_text(tab).replace(`"Mara"`, "7"), is_heard: false)
  for _ in 0..2 {
    tab.reload()
    expect titles(tab) == ["Brine"] and tab.texts(css("#chapter-number")) == ["Chapter 15 of 20"]
  }
}

const dropped = "so your unsaved changes to it were dropped."
const unsaved = "Your changes couldn't be saved on this device."

// Ada can't be saved, and the warning is dismissed. The storage is left full.
fn open_with_ada_waiting() -> BrowserTab {
  tab = open_tab("/")
  start_novel(tab, "Brine", 3)
  tab.set_storage_full(true)
  add_characters(tab, ["Ada"])
  expect tab.screen().contains(unsaved)
  tab.click("Dismiss")
  expect not tab.screen().contains(unsaved)
  tab
}

test "once there's room, a change saves what was waiting, and keeps what another tab did" {
  first = open_with_ada_waiting()
  first.set_storage_full(false)
  second = open_tab("/")
  choose_for_novel(second, "The Salt Ledger")
  delete_open_novel(second)
  add_characters(first, ["Bram", "Cleo"])
  draw(first, "Feud", "Bram", "Cleo")
  expect not first.screen().contains(unsaved) and titles(first) == ["Brine"]
  first.reload()
  expect titles(first) == ["Brine"] and on_stage(first) == ["Ada", "Bram", "Cleo"]
  expect first.count(tie("Bram and Cleo: enemies")) == 1
}

test "each change that can't be saved brings the warning back, and it goes once they're saved" {
  tab = open_with_ada_waiting()
  add_characters(tab, ["Bram"])
  expect tab.screen().contains(unsaved)
  tab.set_storage_full(false)
  add_characters(tab, ["Cleo"])
  expect not tab.screen().contains(unsaved)
  tab.reload()
  expect on_stage(tab) == ["Ada", "Bram", "Cleo"]
}

test "Undo takes the warning away with the only change that's waiting, and Redo brings both back" {
  tab = open_tab("/")
  start_novel(tab, "Brine", 3)
  add_characters(tab, ["Ada"])
  tab.set_storage_full(true)
  add_characters(tab, ["Bram"])
  expect tab.screen().contains(unsaved)
  tab.click("Undo")
  expect on_stage(tab) == ["Ada"] and not tab.screen().contains(unsaved)
  tab.click("Redo")
  expect on_stage(tab) == ["Ada", "Bram"] and tab.screen().contains(unsaved)
}

test "a trial that's kept with no room brings the unsaved, and can be rescued in a file" {
  set_time_limit(2m)
  tab = open_tab("/")
  start_novel(tab, "Brine", 3)
  add_characters(tab, ["Ada", "Bram", "Cleo"])
  for friend in ["Bram", "Cleo"] { draw(tab, "Ally", "Ada", friend) }
  tab.set_storage_full(true)
  tab.click("Try it: Bram and Cleo become enemies.")
  expect not tab.screen().contains(unsaved)
  tab.click("Keep it from chapter 1")
  expect tab.screen().contains(unsaved) and chart(tab) == [1, 1, 1]
  file = saved_file(tab)
  tab.reload()
  expect chart(tab) == [0, 0, 0]
  tab.set_storage_full(false)
  open_file(tab, file)
  expect titles(tab) == ["The Salt Ledger", "Brine", "Brine"] and chart(tab) == [1, 1, 1]
}

// Each novel's cast, by its title. One that's waiting to be deleted has none.
type Casts = Map<Text, List<Text>>
type Waiting = Map<Text, List<Text>?>

fn overlaid(saved: Casts, waiting: Waiting) -> Casts {
  var shown = saved
  for title, cast in waiting {
    if cast is some(names) { shown[title] = names } else { shown.swap_remove(title) }
  }

  shown
}

fn saved_casts(tab: BrowserTab) -> Casts {
  books = json.decode<Library>(saved_text(tab)).novels.values()
  Map.of(books, it => (it.title, it.story.names.values()))
}

type Deed = add_someone | start_another | delete_one | fill_or_free | reopen

const deeds: List<Deed> =
  Deed.all.list() + [:add_someone, :add_someone, :add_someone, :fill_or_free]

test "whatever two tabs do as the storage fills and empties, each change is saved or told of" {
  set_time_limit(4m)
  tabs = [open_tab("/"), open_tab("/")]
  entries = [0, 1, 2].map(number => numbered_book(number, :untouched))
  tabs[0].store(:unsent, "novels", shelf_of(entries, "3"))
  var dice = random.new(each(1, 2, 3, 4)), is_full = false
  var saved = saved_casts(tabs[0]), waiting = [Waiting(), Waiting()]
  for step in 0..40 {
    here = dice.below(2)
    (tab, other) = (tabs[here], tabs[1 - here])
    shown = overlaid(saved, waiting[here])

    // Book 0 is never deleted, so that no blank novel has to stand in.
    title = shown.keys()[dice.below(shown.size)]
    match deeds[dice.below(deeds.size)] {
      :add_someone => {
        choose_in_menu(tab, title)
        expect on_stage(tab) == shown[title]
        add_characters(tab, ["Extra {step}"])
        waiting[here][title] = shown[title] + ["Extra {step}"]
      }
      :start_another => {
        start_novel(tab, "New {step}", 1)
        waiting[here]["New {step}"] = some([])
      }
      :delete_one => {
        if title == "Book 0" { continue }
        choose_in_menu(tab, title)
        delete_open_novel(tab)
        waiting[here][title] = none
      }
      :fill_or_free => {
        is_full = not is_full
        tab.set_storage_full(is_full)
        continue
      }
      :reopen => {
        tab.reload()
        waiting[here] = Waiting()
        continue
      }
    }

    // Even full storage may take a text that's shorter.
    if tab.screen().contains(unsaved) {
      expect is_full
      tab.click("Dismiss")
    } else {
      done = replace(edit waiting[here], Waiting())
      saved = overlaid(saved, done)
      lost = waiting[1 - here].count((its, cast) => done.has(its) and done[its] != cast)
      waiting[1 - here].retain((its, _) => not done.has(its))
      expect other.count(css(".toast"), showing: dropped) == lost
      for _ in 0..lost { other.click(css(".toast:first-of-type button")) }
    }

    expect saved_casts(tab) == saved and not tab.screen().contains(dropped)
    for at, either in tabs {
      expect titles(either).sorted() == overlaid(saved, waiting[at]).keys().sorted()
    }
  }
}

fn choose_in_menu(tab: BrowserTab, title: Str) {
  choose_for_novel(tab, css("[role=menuitemradio]", text: title))
}

test "a change is either saved or told of, even in a tab that missed another's save" {
  tab = open_tab("/")
  start_novel(tab, "Brine", 3)
  add_characters(tab, ["Ada"])
  is_deleted = each(false, true)
  var theirs = json.decode<Library>(saved_text(tab))
  if is_deleted { theirs.remove(1) } else { theirs.update(1, book("Brine")) }
  tab.store(:unsent, "novels", json.encode(theirs), is_heard: false)
  add_characters(tab, ["Bram"])
  deed = if is_deleted { "deleted" } else { "changed" }
  expect tab.texts(css(".toast")) == ["Another tab {deed} “Brine”, {dropped} ×"]
  expect saved_text(tab) == json.encode(theirs) and not on_stage(tab).has("Bram")
}

test "a novel that's started with no room outlasts one that another tab starts, and stays open" {
  set_time_limit(2m)
  (first, second) = (open_tab("/"), open_tab("/"))
  first.set_storage_full(true)
  start_novel(first, "Brine", 3)
  add_characters(first, ["Ada"])
  if each(false, true) { start_novel(second, "Frost", 3) }
  first.set_storage_full(false)
  start_novel(second, "Thaw", 3)
  expect first.texts(css("#novel-menu")) == ["Brine"] and first.is_enabled("Undo")
  add_characters(first, ["Bram"])
  expect saved_casts(first)["Brine"] == ["Ada", "Bram"]
  expect titles(first).sorted() == titles(second).sorted() and titles(first).has("Thaw")
  expect second.texts(css("#novel-menu")) == ["Thaw"] and second.count(css(".toast")) == 0
}

test "what's waiting outlasts making room by discarding a damaged text, or clearing the storage" {
  set_time_limit(2m)
  damaged = shelf_of([numbered_book(0, :untouched), numbered_book(1, :mistyped)], "2")
  tabs = [open_tab("/"), open_tab("/")]
  tabs[0].set_storage_full(true)
  tabs[0].store(:unsent, "novels", damaged)
  add_characters(tabs[0], ["Ada"])
  tabs[0].set_storage_full(false)
  if each(some(0), some(1), none) is some(discarder) {
    click_in_notice(tabs[discarder], 0, "Discard…")
    tabs[discarder].click("Discard")
  } else {
    tabs[1].store(:unsent, "novels", none)
  }

  expect notices(tabs[0]) == [] and on_stage(tabs[0]) == ["Eve", "Ada"]
  add_characters(tabs[0], ["Bram"])
  expect saved_casts(tabs[0]).values() == [["Eve", "Ada", "Bram"]]
}
