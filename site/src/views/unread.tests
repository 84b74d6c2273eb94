import json
import test_tabs { BrowserTab, css, open_tab }
import ../rules/library { Library }
import ../rules/sample
import ../rules/sketches { as_saved, book, shelf_of }
import ./helpers {
  add_characters, click_in_notice, damage_cinder, go_on_with_brine, notices, offered, on_stage,
  saved_text, titles, write_brine_and_cinder,
}

with test_tabs

fn damaged_shelf() -> Text { shelf_of(["[0,{as_saved(book("Brine"))}]", "[1,7]"], "2") }

fn open_with(stored: [(Str, Str)]) -> BrowserTab {
  tab = open_tab("/")
  for (key, text) in stored { tab.store(:unsent, key, text, is_heard: false) }
  tab.reload()
  tab
}

fn answer_to_discard(tab: BrowserTab, answer: Str) {
  click_in_notice(tab, 0, "Discard…")
  tab.click(answer)
}

test "a text is discarded only after a yes, and the novels stay" {
  set_time_limit(2m)
  tab = open_tab("/")
  write_brine_and_cinder(tab)
  damage_cinder(tab)
  go_on_with_brine(tab)
  answer_to_discard(tab, "Cancel")
  tab.reload()
  expect notices(tab).size == 1
  answer_to_discard(tab, "Discard")
  tab.reload()
  expect notices(tab) == []
    and titles(tab) == ["Brine"]
    and on_stage(tab) == ["Ada", "Bram", "Pike"]
}

test "discarding before any change keeps the sound novels, which were only in that text" {
  tab = open_with([("novels", damaged_shelf())])
  answer_to_discard(tab, "Discard")
  tab.reload()
  expect notices(tab) == [] and titles(tab) == ["Brine"] and on_stage(tab) == ["Eve"]
  expect tab.stored_keys(:unsent) == ["novels"]
}

test "whatever was set aside on earlier visits is offered, once each, beside new damage" {
  whole = shelf_of(["[0,{as_saved(book("Thaw"))}]"], "1")
  tab = open_with([
    ("novels", "oops"),
    ("novels.unread", damaged_shelf()),
    ("novels.unread.2", whole),
    ("novels.unread.3", damaged_shelf()),
    ("novels.unread.10", ""),
  ])

  add_characters(tab, ["Pike"])
  expect offered(tab) == [damaged_shelf(), whole, "oops", ""]
  answer_to_discard(tab, "Discard")
  expect offered(tab) == [whole, "oops", ""] and tab.is_enabled("Undo")
}

test "a yes is for the text that was asked about, and not for one that has taken its place" {
  first = open_with([("novels", damaged_shelf())])
  second = open_tab("/")
  click_in_notice(first, 0, "Discard…")
  answer_to_discard(second, "Discard")
  second.store(:unsent, "novels", "oops")
  first.click("Discard")
  first.reload()
  expect offered(first) == ["oops"] and offered(second) == ["oops"]
}

test "with no room for a copy, the text is still offered, and isn't saved over until there is" {
  tab = open_tab("/")
  tab.store(:unsent, "novels", damaged_shelf(), is_heard: false)
  tab.set_storage_full(true)
  tab.reload()
  add_characters(tab, ["Pike"])
  answer_to_discard(tab, "Discard")
  expect tab.screen().contains("The text wasn’t discarded")
  expect saved_text(tab) == damaged_shelf() and offered(tab) == [damaged_shelf()]
  tab.set_storage_full(false)
  add_characters(tab, ["Quill"])
  tab.reload()
  expect on_stage(tab) == ["Eve", "Pike", "Quill"] and offered(tab) == [damaged_shelf()]
}

test "a novel whose chapters are under a damaged label is unread, and isn't emptied" {
  damaged = shelf_of(["[0,{as_saved(book("Brine"))}]"], "1").replace("chapters", "chaptXrs")
  tab = open_with([("novels", damaged)])
  add_characters(tab, ["Pike"])
  expect offered(tab) == [damaged] and titles(tab) == ["The Salt Ledger"]
  expect notices(tab) == ["1 novel couldn’t be read from this browser’s storage."]
}

test "a damaged label outside the novels costs none of them" {
  damaged = json.encode(Library(book("Brine"))).replace("next_number", "nXxt_number")
  tab = open_with([("novels", damaged)])
  add_characters(tab, ["Pike"])
  expect offered(tab) == [damaged] and titles(tab) == ["Brine"]
  expect notices(tab) == [
    "Part of the saved text couldn’t be read from this browser’s storage, though every novel in it opens.",
  ]
}

test "whichever label in the saved text is damaged, that text is offered" {
  set_time_limit(2m)
  whole = json.encode(Library(sample.salt_ledger()))
  labels = Set.of(whole.split_text(`":`).list().filter_map(piece => piece.cut_last('"').1))
  expect labels.size == 15
  damaged = whole.replace("\"{each(labels.keys())}\":", `"?":`)
  expect offered(open_with([("novels", damaged)])) == [damaged]
}

test "a text that an earlier release left under “novels.replaced” is offered, and can be discarded" {
  damaged = json.encode(Library(book("Brine"))).replace("chapters", "chaptXrs")
  tab = open_with([("novels.replaced", damaged)])
  expect offered(tab) == [damaged]
  answer_to_discard(tab, "Discard")
  expect notices(tab) == [] and tab.stored_keys(:unsent) == []
}
