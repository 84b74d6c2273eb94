// Changes that wait while the storage is full, and are saved once there's room.
import json
import random
import test_tabs { BrowserTab, css, open_tab }
import ./rules/sketches { numbered_book, shelf_of }
import ./views/helpers {
  add_characters, choose_for_novel, click_in_notice, delete_open_novel, draw, is_warned, notices,
  on_stage, open_with_ada_waiting, overruled, saved_text, start_novel, tie, titles,
}

with test_tabs

test "once there's room, a change saves what was waiting, and keeps what another tab did" {
  first = open_with_ada_waiting()
  first.set_storage_full(false)
  second = open_tab("/")
  choose_for_novel(second, "The Salt Ledger")
  delete_open_novel(second)
  add_characters(first, ["Bram", "Cleo"])
  draw(first, "Feud", "Bram", "Cleo")
  expect not is_warned(first) and titles(first) == ["Brine"]
  first.reload()
  expect titles(first) == ["Brine"] and on_stage(first) == ["Ada", "Bram", "Cleo"]
  expect first.count(tie("Bram and Cleo: enemies")) == 1
}

// Each novel's cast, by its title. One that's waiting to be deleted has none.
type Casts = Map<Text, List<Text>>
type Waiting = Map<Text, List<Text>?>

fn overlaid(saved: Casts, waiting: Waiting) -> Casts {
  var shown = saved
  for title, cast in waiting {
    if cast is some(names) { shown[title] = names } else { shown.swap_remove(title) }
  }

  shown
}

fn saved_casts(tab: BrowserTab) -> Casts {
  books = json.decode<Library>(saved_text(tab)).novels.values()
  Map.of(books, it => (it.title, it.story.names.values()))
}

type Deed = add_someone | start_another | delete_one | fill_or_free | reopen

const deeds: List<Deed> =
  Deed.all.list() + [:add_someone, :add_someone, :add_someone, :fill_or_free]

test "whatever two tabs do as the storage fills and empties, each change is saved or told of" {
  set_time_limit(4m)
  tabs = [open_tab("/"), open_tab("/")]
  entries = [0, 1, 2].map(number => numbered_book(number, :untouched))
  tabs[0].store(:unsent, "novels", shelf_of(entries, "3"))
  var dice = random.new(each(1, 2, 3, 4)), is_full = false
  var saved = saved_casts(tabs[0]), waiting = [Waiting(), Waiting()]
  for step in 0..40 {
    here = dice.below(2)
    (tab, other) = (tabs[here], tabs[1 - here])
    shown = overlaid(saved, waiting[here])

    // Book 0 is never deleted, so that no blank novel has to stand in.
    title = shown.keys()[dice.below(shown.size)]
    match deeds[dice.below(deeds.size)] {
      :add_someone => {
        choose_in_menu(tab, title)
        expect on_stage(tab) == shown[title]
        add_characters(tab, ["Extra {step}"])
        waiting[here][title] = shown[title] + ["Extra {step}"]
      }
      :start_another => {
        start_novel(tab, "New {step}", 1)
        waiting[here]["New {step}"] = some([])
      }
      :delete_one => {
        if title == "Book 0" { continue }
        choose_in_menu(tab, title)
        delete_open_novel(tab)
        waiting[here][title] = none
      }
      :fill_or_free => {
        is_full = not is_full
        tab.set_storage_full(is_full)
        continue
      }
      :reopen => {
        tab.reload()
        waiting[here] = Waiting()
        continue
      }
    }

    // Even full storage may take a text that's shorter.
    if is_warned(tab) {
      expect is_full
      tab.click("Dismiss")
    } else {
      done = replace(edit waiting[here], Waiting())
      saved = overlaid(saved, done)
      lost = waiting[1 - here].count((its, cast) => done.has(its) and done[its] != cast)
      waiting[1 - here].retain((its, _) => not done.has(its))
      expect other.count(css(".toast"), showing: overruled) == lost
      for _ in 0..lost { other.click(css(".toast:first-of-type button")) }
    }

    expect saved_casts(tab) == saved and not tab.screen().contains(overruled)
    for at, either in tabs {
      expect titles(either).sorted() == overlaid(saved, waiting[at]).keys().sorted()
    }
  }
}

fn choose_in_menu(tab: BrowserTab, title: Str) {
  choose_for_novel(tab, css("[role=menuitemradio]", text: title))
}

test "a novel that's started with no room outlasts one that another tab starts, and stays open" {
  set_time_limit(2m)
  (first, second) = (open_tab("/"), open_tab("/"))
  first.set_storage_full(true)
  start_novel(first, "Brine", 3)
  add_characters(first, ["Ada"])
  if each(false, true) { start_novel(second, "Frost", 3) }
  first.set_storage_full(false)
  start_novel(second, "Thaw", 3)
  expect first.texts(css("#novel-menu")) == ["Brine"] and first.is_enabled("Undo")
  add_characters(first, ["Bram"])
  expect saved_casts(first)["Brine"] == ["Ada", "Bram"]
  expect titles(first).sorted() == titles(second).sorted() and titles(first).has("Thaw")
  expect second.texts(css("#novel-menu")) == ["Thaw"] and second.count(css(".toast")) == 0
}

test "what's waiting outlasts making room by discarding a damaged text, or clearing the storage" {
  set_time_limit(2m)
  damaged = shelf_of([numbered_book(0, :untouched), numbered_book(1, :mistyped)], "2")
  tabs = [open_tab("/"), open_tab("/")]
  tabs[0].set_storage_full(true)
  tabs[0].store(:unsent, "novels", damaged)
  add_characters(tabs[0], ["Ada"])
  tabs[0].set_storage_full(false)
  if each(some(0), some(1), none) is some(discarder) {
    click_in_notice(tabs[discarder], 0, "Discard…")
    tabs[discarder].click("Discard")
  } else {
    tabs[1].store(:unsent, "novels", none)
  }

  expect notices(tabs[0]) == [] and on_stage(tabs[0]) == ["Eve", "Ada"]
  add_characters(tabs[0], ["Bram"])
  expect saved_casts(tabs[0]).values() == [["Eve", "Ada", "Bram"]]
}
