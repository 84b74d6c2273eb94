// Damage to the saved text: what still opens, what's offered, and how that's discarded.
import json
import random
import test_tabs { BrowserTab, css, open_tab, wait }
import ./rules/sample
import ./rules/sketches {
  Fate, as_saved, book, numbered_book, sample_chart, shelf_of, with_first_replaced,
}
import ./views/helpers {
  add_characters, chart, choose_for_novel, click_in_notice, delete_open_novel, draw, notices,
  on_stage, open_file, saved_text, start_novel, tie, titles, turn_to,
}

with test_tabs

fn write_brine_and_cinder(tab: BrowserTab) {
  start_novel(tab, "Brine", 3)
  add_characters(tab, ["Ada", "Bram"])
  draw(tab, "Ally", "Ada", "Bram")
  start_novel(tab, "Cinder", 3)
  add_characters(tab, ["Cleo", "Dov"])
}

// Spoils one name in Cinder, reloads, and gives the text that's then saved.
fn damage_cinder(tab: BrowserTab) -> ignorable Text {
  damaged = saved_text(tab).replace(`"Dov"`, "7")
  tab.store(:unsent, "novels", damaged)
  tab.reload()
  damaged
}

// Adds Pike to Brine, deletes the sample, and reloads.
fn go_on_with_brine(tab: BrowserTab) {
  choose_for_novel(tab, "Brine")
  add_characters(tab, ["Pike"])
  choose_for_novel(tab, "The Salt Ledger")
  delete_open_novel(tab)
  tab.reload()
}

// What each notice's download holds.
fn offered(tab: BrowserTab) -> List<Text> {
  earlier = tab.downloads().size
  for index in 0..tab.count(css("#unreadable button", text: "Download the saved text")) {
    click_in_notice(tab, index, "Download the saved text")
  }

  wait(2s)  // A browser takes only so many downloads at once.
  tab.downloads()[earlier..].map(file => file.text())
}

fn damaged_shelf() -> Text { shelf_of(["[0,{as_saved(book("Brine"))}]", "[1,7]"], "2") }

fn open_with(texts: [(Str, Str)]) -> BrowserTab {
  tab = open_tab("/")
  for (key, text) in texts { tab.store(:unsent, key, text, is_heard: false) }
  tab.reload()
  tab
}

fn answer_to_discard(tab: BrowserTab, answer: Str) {
  click_in_notice(tab, 0, "Discard…")
  tab.click(answer)
}

// What still opens.

test "one damaged novel doesn't take the others with it" {
  tab = open_tab("/")
  write_brine_and_cinder(tab)
  damage_cinder(tab)
  expect titles(tab) == ["The Salt Ledger", "Brine"]
  expect notices(tab) == ["1 novel couldn’t be read from this browser’s storage."]
  choose_for_novel(tab, "Brine")
  expect tab.count(tie("Ada and Bram: allies")) == 1
}

test "whichever novels are damaged, just the others open, and they outlast the next save" {
  set_time_limit(4m)
  kinds: List<Fate> = [:untouched, :mistyped, :unlawful]
  fates = [each(kinds), each(kinds), each(kinds)]
  entries = [0, 1, 2].map(number => numbered_book(number, fates[number]))
  sound = [0, 1, 2].filter(number => fates[number] == :untouched).map(number => "Book {number}")
  expected: List<Text> = if sound.is_empty() { ["The Salt Ledger"] } else { sound }
  tab = open_tab("/")
  tab.store(:unsent, "novels", shelf_of(entries, "3"))
  tab.reload()
  expect titles(tab) == expected
  counts = notices(tab).map(notice => notice.cut(' ').0.to_int())
  expect if sound.size == 3 { counts.is_empty() } else { counts == [3 - sound.size] }
  start_novel(tab, "Thaw", 1)
  tab.reload()
  expect titles(tab) == expected + ["Thaw"]
}

test "a damaged shelf opens where the writer left off, if that novel is sound" {
  tab = open_tab("/")
  start_novel(tab, "Brine", 20)
  turn_to(tab, 15)
  tab.store(:unsent, "novels", saved_text(tab).replace(`"Mara"`, "7"), is_heard: false)
  for _ in 0..2 {
    tab.reload()
    expect titles(tab) == ["Brine"] and tab.texts(css("#chapter-number")) == ["Chapter 15 of 20"]
  }
}

test "a tab that slept through a new novel and the damage doesn't save over the sound ones" {
  tab = open_tab("/")
  add_characters(tab, ["Pike"])
  newer = ",{numbered_book(1, :untouched)},{numbered_book(2, :mistyped)}],\"next_number\":3"
  tab.store(
    :unsent,
    "novels",
    saved_text(tab).replace(`],"next_number":1`, newer),
    is_heard: each(true, false),
  )
  add_characters(tab, ["Quill"])
  tab.reload()
  expect titles(tab) == ["The Salt Ledger", "Book 1"] and on_stage(tab)[8..] == ["Pike", "Quill"]
}

test "a tab that's open when a novel is damaged still has it whole, and saves it again" {
  tab = open_tab("/")
  start_novel(tab, "Cinder", 3)
  add_characters(tab, ["Cleo", "Dov"])
  tab.store(:unsent, "novels", saved_text(tab).replace(`"Dov"`, "7"), is_heard: each(true, false))
  add_characters(tab, ["Pike"])
  tab.reload()
  expect titles(tab) == ["The Salt Ledger", "Cinder"] and on_stage(tab) == ["Cleo", "Dov", "Pike"]
}

test "a novel whose chapters are under a damaged label is unread, and isn't emptied" {
  damaged = shelf_of(["[0,{as_saved(book("Brine"))}]"], "1").replace("chapters", "chaptXrs")
  tab = open_with([("novels", damaged)])
  add_characters(tab, ["Pike"])
  expect offered(tab) == [damaged] and titles(tab) == ["The Salt Ledger"]
  expect notices(tab) == ["1 novel couldn’t be read from this browser’s storage."]
}

test "a damaged label outside the novels costs none of them" {
  damaged = json.encode(Library(book("Brine"))).replace("next_number", "nXxt_number")
  tab = open_with([("novels", damaged)])
  add_characters(tab, ["Pike"])
  expect offered(tab) == [damaged] and titles(tab) == ["Brine"]
  expect notices(tab) == [
    "Part of the saved text couldn’t be read from this browser’s storage, though every novel in it opens.",
  ]
}

test "a damaged novel that the first release let in is mended, and the shelf isn't lost" {
  tab = open_tab("/")
  tab.store(
    :unsent,
    "novels",
    `{"next_number":2,"novels":[[0,{"title":"Damaged","story":{`
      + `"names":[[0,"Ada"],[1,"ada"],[2,""]],"next_id":3,"chapters":[{`
      + `"stage":[[0,true],[1,true],[2,true]],`
      + `"ties":[[{"low":0,"high":1},"allies"],[{"low":0,"high":3},"enemies"]]}]}}],`
      + `[1,{"title":"Sound","story":{"names":[[0,"Eve"]],"next_id":1,`
      + `"chapters":[{"stage":[[0,true]]}]}}]]}`,
  )
  add_characters(tab, ["Dov"])
  tab.reload()
  expect on_stage(tab) == ["Ada", "ada?", "?", "Dov"] and notices(tab) == []
  expect tab.count(css(".tie")) == 1 and tab.count(tie("Ada and ada?: allies")) == 1
  choose_for_novel(tab, "Sound")
  expect on_stage(tab) == ["Eve"]
}

// What's offered, and what its download is good for.

test "the writer is told if what was saved can't be read" {
  tab = open_tab("/")
  tab.store(:unsent, "novels", `{"novels":[],"next_number":0}`)
  expect tab.has_text(css("#unreadable"), "couldn’t be read")
}

test "the notice and the damaged text outlast changes and a reload, and then more damage" {
  set_time_limit(2m)
  tab = open_tab("/")
  write_brine_and_cinder(tab)
  damaged = damage_cinder(tab)
  go_on_with_brine(tab)
  expect titles(tab) == ["Brine"] and on_stage(tab) == ["Ada", "Bram", "Pike"]
  expect notices(tab) == ["1 novel couldn’t be read from this browser’s storage."]
  expect offered(tab) == [damaged]

  tab.store(:unsent, "novels", "oops")
  tab.reload()
  add_characters(tab, ["Quill"])
  tab.reload()
  expect titles(tab) == ["The Salt Ledger"] and on_stage(tab).has("Quill")
  expect notices(tab)[1] == "The saved novels couldn’t be read from this browser’s storage."
  expect offered(tab) == [damaged, "oops"]
}

test "whichever label in the saved text is damaged, that text is offered" {
  set_time_limit(2m)
  whole = json.encode(Library(sample.salt_ledger()))
  labels = Set.of(whole.split_text(`":`).list().filter_map(piece => piece.cut_last('"').1))
  expect labels.size == 15
  damaged = whole.replace("\"{each(labels.keys())}\":", `"?":`)
  expect offered(open_with([("novels", damaged)])) == [damaged]
}

test "whatever was set aside on earlier visits is offered, once each, beside new damage" {
  whole = shelf_of(["[0,{as_saved(book("Thaw"))}]"], "1")
  tab = open_with([
    ("novels", "oops"),
    ("novels.unread", damaged_shelf()),
    ("novels.unread.2", whole),
    ("novels.unread.3", damaged_shelf()),
    ("novels.unread.10", ""),
  ])

  add_characters(tab, ["Pike"])
  expect offered(tab) == [damaged_shelf(), whole, "oops", ""]
  answer_to_discard(tab, "Discard")
  expect offered(tab) == [whole, "oops", ""] and tab.is_enabled("Undo")
}

test "a text that an earlier release left under “novels.replaced” is offered, and can be discarded" {
  damaged = json.encode(Library(book("Brine"))).replace("chapters", "chaptXrs")
  tab = open_with([("novels.replaced", damaged)])
  expect offered(tab) == [damaged]
  answer_to_discard(tab, "Discard")
  expect notices(tab) == [] and tab.stored_keys(:unsent) == []
}

test "with no room for a copy, the text is still offered, and isn't saved over until there is" {
  tab = open_tab("/")
  tab.store(:unsent, "novels", damaged_shelf(), is_heard: false)
  tab.set_storage_full(true)
  tab.reload()
  add_characters(tab, ["Pike"])
  answer_to_discard(tab, "Discard")
  expect tab.screen().contains("The text wasn’t discarded")
  expect saved_text(tab) == damaged_shelf() and offered(tab) == [damaged_shelf()]
  tab.set_storage_full(false)
  add_characters(tab, ["Quill"])
  tab.reload()
  expect on_stage(tab) == ["Eve", "Pike", "Quill"] and offered(tab) == [damaged_shelf()]
}

test "a downloaded text adds its sound novels beside the others, and says how many weren't" {
  set_time_limit(2m)
  tab = open_tab("/")
  write_brine_and_cinder(tab)
  damage_cinder(tab)
  go_on_with_brine(tab)
  download = offered(tab)[0]
  is_mended = each(false, true)
  if is_mended {
    open_file(tab, download.replace("[1,7]", `[1,"Dov"]`))
    expect tab.is_visible("Added 3 novels.") and on_stage(tab) == ["Cleo", "Dov"]
    expect titles(tab) == ["Brine", "The Salt Ledger", "Brine", "Cinder"]
  } else {
    open_file(tab, download)
    expect tab.is_visible("Added 2 novels. 1 novel couldn’t be read.")
    expect titles(tab) == ["Brine", "The Salt Ledger", "Brine"] and on_stage(tab) == ["Ada", "Bram"]
  }

  choose_for_novel(tab, css("[role=menuitemradio]:first-of-type"))
  expect on_stage(tab) == ["Ada", "Bram", "Pike"] and offered(tab) == [download]
}

test "a saved novel with a spoiled label is unread, in storage and in the download, until it's mended" {
  set_time_limit(2m)
  tab = open_tab("/")
  start_novel(tab, "Brine", 3)
  tab.store(:unsent, "novels", with_first_replaced(saved_text(tab), `"ties"`, `"tie"`))
  tab.reload()
  expect titles(tab) == ["Brine"]
  expect notices(tab) == ["1 novel couldn’t be read from this browser’s storage."]

  download = offered(tab)[0]
  open_file(tab, download)
  expect tab.is_visible("Added 1 novel. 1 novel couldn’t be read.")
  expect titles(tab) == ["Brine", "Brine"]

  open_file(tab, download.replace(`"tie"`, `"ties"`))
  expect titles(tab) == ["Brine", "Brine", "The Salt Ledger", "Brine"]
  choose_for_novel(tab, "The Salt Ledger")
  expect chart(tab) == sample_chart
}

// Discarding.

test "a text is discarded only after a yes, and the novels stay" {
  set_time_limit(2m)
  tab = open_tab("/")
  write_brine_and_cinder(tab)
  damage_cinder(tab)
  go_on_with_brine(tab)
  answer_to_discard(tab, "Cancel")
  tab.reload()
  expect notices(tab).size == 1
  answer_to_discard(tab, "Discard")
  tab.reload()
  expect notices(tab) == []
    and titles(tab) == ["Brine"]
    and on_stage(tab) == ["Ada", "Bram", "Pike"]
}

test "discarding before any change keeps the sound novels, which were only in that text" {
  tab = open_with([("novels", damaged_shelf())])
  answer_to_discard(tab, "Discard")
  tab.reload()
  expect notices(tab) == [] and titles(tab) == ["Brine"] and on_stage(tab) == ["Eve"]
  expect tab.stored_keys(:unsent) == ["novels"]
}

test "a yes is for the text that was asked about, and not for one that has taken its place" {
  first = open_with([("novels", damaged_shelf())])
  second = open_tab("/")
  click_in_notice(first, 0, "Discard…")
  answer_to_discard(second, "Discard")
  second.store(:unsent, "novels", "oops")
  first.click("Discard")
  first.reload()
  expect offered(first) == ["oops"] and offered(second) == ["oops"]
}

type Happening = spoil_a_novel | cut_short | change | reload | keep_text | discard_text

test "in any tab, just the damaged texts that haven't been discarded are offered" {
  set_time_limit(4m)
  tabs = [open_tab("/"), open_tab("/")]
  var dice = random.new(each(1, 2, 3)), owed = List<Text>()
  for step in 0..20 {
    tab = tabs[dice.below(2)]
    happening = if step == 0 { Happening.spoil_a_novel } else { Happening.all[dice.below(6)] }
    match happening {
      :spoil_a_novel | :cut_short => {
        whole = shelf_of([numbered_book(step, :untouched), numbered_book(20, :mistyped)], "21")
        damaged: Text = if happening == :cut_short { whole[..60] } else { whole }
        tab.store(:unsent, "novels", damaged)
        owed.push(damaged)
      }
      :change => add_characters(tab, ["Extra {step}"])
      :reload => tab.reload()
      :keep_text | :discard_text => if not owed.is_empty() {
        (index, shown) = (dice.below(owed.size), titles(tab) + on_stage(tab))
        chosen = offered(tab)[index]
        click_in_notice(tab, index, "Discard…")
        tab.click(if happening == :keep_text { "Cancel" } else { "Discard" })
        if happening == :discard_text { owed.retain(text => text != chosen) }
        expect titles(tab) + on_stage(tab) == shown
      }
    }

    for either in tabs { expect offered(either).sorted() == owed.sorted() }
  }
}
