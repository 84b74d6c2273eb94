import json
import random
import test_tabs { BrowserTab, css, open_blank_tab, open_tab, wait }
import ../rules/chapter { Chapter }
import ../rules/library { Library }
import ../rules/sample
import ../rules/story { Story }
import ../rules/sketches { sample_chart }
import ./helpers {
  chart, open_sample, open_tie_sheet, portrait, saved_text, sheet_notes, tie, turn_to,
}

with test_tabs

fn field(from: Int) -> Text { "Move to chapter, from chapter {from}" }

fn button(from: Int) -> Text { "Move the note in chapter {from}" }

fn move_note(tab: BrowserTab, from: Int, typed: Str) {
  tab.type(field(from), typed)
  tab.click(button(from))
}

// As in "Allies 2, Enemies 6".
fn notes(tab: BrowserTab) -> Text { sheet_notes(tab).join(", ").replace(" from chapter", "") }

fn is_open_at(tab: BrowserTab, chapter: Int) -> Bool {
  tab.texts(css("#chapter-number")) == ["Chapter {chapter} of 12"]
}

// What the page says beside the note in this chapter.
fn refusals(tab: BrowserTab, from: Int) -> List<Text> {
  tab.texts(css(".note:has(#note-{from}) + .move [role=alert]"))
}

fn is_untouched(tab: BrowserTab) -> Bool {
  tab.stored(:unsent, "novels") is none and tab.is_disabled("Undo") and chart(tab) == sample_chart
}

test "a betrayal is put off, as one step of Undo that lasts through a reload" {
  tab = open_tie_sheet(6, "Mara and Corin: enemies")
  move_note(tab, 6, "8")
  moved: List<Int> = [0, 2, 3, 6, 2, 2, 2, 0, 0, 3, 5, 0]
  expect notes(tab) == "Allies 2, Enemies 8, Allies 12" and is_open_at(tab, 6)
  expect tab.count(tie("Mara and Corin: allies")) == 1
  expect chart(tab) == moved and tab.count(css(".slack")) == 0
  tab.click("Undo")
  expect saved_text(tab) == json.encode(Library(sample.salt_ledger())) and tab.is_disabled("Undo")
  tab.click("Redo")
  expect notes(tab) == "Allies 2, Enemies 8, Allies 12"
  tab.reload()
  expect chart(tab) == moved
}

test "a later note is brought forward, from a sheet that's reached through a person's" {
  tab = open_sample(7)
  tab.click(portrait("Tobias"))
  expect tab.count(css(".note")) == 1 and tab.count(css("#sheet form")) == 0
  tab.click("The story of Tobias and Lord Voss")
  move_note(tab, 10, "8")
  expect notes(tab) == "Allies 8" and is_open_at(tab, 7)
  expect chart(tab) == [0, 2, 3, 6, 2, 0, 0, 3, 3, 3, 5, 0] and tab.count(css(".slack")) == 0
}

test "the end of a tie is put off" {
  tab = open_tie_sheet(4, "Ines and Corin: allies")
  move_note(tab, 5, "9")
  expect notes(tab) == "Allies 4, No tie 9"
  expect tab.count(css(`.course [data-bond="allies"]`)) == 5
  expect chart(tab) == [0, 2, 3, 6, 4, 3, 3, 3, 0, 3, 5, 0]
}

test "a refusal says why beside its note and saves nothing, and nor does the note's own chapter" {
  set_time_limit(2m)
  tab = open_tie_sheet(3, "Tobias and Ines: enemies")
  for (from, to) in [(3, 5), (3, 12), (11, 4)] {
    move_note(tab, from, "{to}")
    expect refusals(tab, from) == ["Their note in chapter 5 is in the way. Notes keep their order."]
  }

  for typed in ["13", "4.5", "soon", "", "0", "-4", "4 5", "99999999999999999999"] {
    move_note(tab, 3, typed)
    expect refusals(tab, 3) == ["Type the number of a chapter, from 1 to 12."]
  }

  move_note(tab, 3, "3")
  expect refusals(tab, 3) == [] and is_untouched(tab)
  expect notes(tab) == "Allies 1, Enemies 3, Allies 5, Enemies 11, Allies 12"
}

test "a note sleeps in a chapter where one of the two is off stage" {
  tab = open_tie_sheet(11, "Lord Voss and Sable: enemies")
  move_note(tab, 11, " 12 ")
  expect notes(tab) == "Allies 2, Enemies 12" and tab.count(tie("Lord Voss and Sable: allies")) == 1
  expect chart(tab) == [0, 2, 3, 6, 2, 0, 0, 0, 0, 3, 3, 0]
  turn_to(tab, 12)
  expect tab.count(css(`.tie[aria-label^="Lord Voss and Sable"]`)) == 0
}

test "neither a step nor a note can be moved until the trial is kept" {
  tab = open_sample(7)
  tab.click("Try it: Tobias and Lord Voss become allies.")
  tab.click(tie("Tobias and Lord Voss: allies"))
  expect [7, 10].all(from => tab.is_disabled(field(from)) and tab.is_disabled(button(from)))
  tab.click("Keep it from chapter 7")
  kept: List<Int> = [0, 2, 3, 6, 2, 0, 3, 3, 3, 3, 5, 0]
  expect chart(tab) == kept
  move_note(tab, 10, "11")
  expect notes(tab) == "Allies 7, Allies 11" and chart(tab) == kept
}

test "a move that would reach back is refused, and offers the chapter where it can be made" {
  (from, to, first, after) =
    each((6, 4, 4, "Allies 2, Enemies 4, Allies 12"), (2, 5, 2, "Allies 5, Enemies 6, Allies 12"))
  tab = open_tie_sheet(6, "Mara and Corin: enemies")
  move_note(tab, from, "{to}")
  expect refusals(tab, from) == [
    "That would change chapter {first}, and a change never reaches back. To move it, first turn to chapter {first}.",
  ]
  expect is_untouched(tab) and is_open_at(tab, 6)
  tab.click("turn to chapter {first}")
  expect refusals(tab, from) == [] and is_untouched(tab) and tab.is_focused(field(from))
  tab.press("enter")
  expect notes(tab) == after and is_open_at(tab, first)
}

test "a refusal goes once the number is retyped, or another tab has cleared the way" {
  (tab, other) =
    (open_tie_sheet(3, "Tobias and Ines: enemies"), open_tie_sheet(5, "Tobias and Ines: allies"))
  move_note(tab, 3, "5")
  tab.type(field(3), "6")
  expect refusals(tab, 3) == []
  tab.press("enter")
  expect refusals(tab, 3).size == 1
  move_note(other, 5, "9")
  expect refusals(tab, 3) == []
  tab.click(button(3))
  expect notes(other) == "Allies 1, Enemies 6, Allies 9, Enemies 11, Allies 12"
}

test "a note is moved, moved again and put back with the keys alone" {
  tab = open_tie_sheet(6, "Mara and Corin: enemies")
  tab.press_in("from chapter 6", "tab")
  for key in ["tab", "8", "left", "enter"] { tab.press(key) }
  expect tab.is_focused("from chapter 8") and is_open_at(tab, 6)
  for key in ["tab", "9", "enter"] { tab.press(key) }
  expect notes(tab) == "Allies 2, Enemies 9, Allies 12"
  for _ in 0..2 { tab.press("ctrl+z") }
  expect chart(tab) == sample_chart and tab.is_disabled("Undo")
}

test "on a phone, a note is moved by touch, and it and a refusal fit the screen" {
  tab = open_blank_tab()
  tab.add_touch_screen()
  tab.resize(320, 700)
  tab.visit("/")
  turn_to(tab, 6)
  tab.click(tie("Mara and Corin: enemies"))
  tab.type(field(12), "8")
  (box, send) = (tab.bounding_box(field(12)), tab.bounding_box(button(12)))
  expect box.x + box.width <= send.x and send.x + send.width <= 320.0
  tab.tap(button(12))
  expect notes(tab) == "Allies 2, Enemies 6, Allies 8"
  move_note(tab, 8, "1")
  wait(1s)
  reason = tab.bounding_box(css("#refusal-8"))
  expect reason.y + reason.height <= 700.0 and not tab.overflows_horizontally(css("html"))
}

// What a move does to a pair's chapters, as the README words it. It's none for a refusal.
fn after_move(chapters: [Int], open: Int, from: Int, to: Int) -> List<Int>? {
  moved = chapters.map(chapter => if chapter == from { to } else { chapter })
  is_in_order = moved == Set.of(moved).keys().sorted()
  is_allowed = to == from or (1 <= to <= 12 and is_in_order and from >= open and to >= open)
  if is_allowed { moved } else { none }
}

test "drawn moves save just that note's new chapter, and each Undo gives back the very text" {
  set_time_limit(4m)
  var dice = random.new(each(1, 2))
  written = sample.salt_ledger()
  var chapters: List<Int> = [1, 3, 5, 11, 12], texts: List<Text> = [json.encode(Library(written))]
  tab = open_tie_sheet(3, "Tobias and Ines: enemies")
  tab.store(:unsent, "novels", texts[0])
  for _ in 0..25 {
    (open, from) = (1 + dice.below(4), chapters[dice.below(5)])
    to = from - 3 + dice.below(7)
    turn_to(tab, open)
    move_note(tab, from, "{to}")
    moved = after_move(chapters, open, from, to)
    expect refusals(tab, from).is_empty() == (moved is not none) and is_open_at(tab, open)
    if moved is some(now) and now != chapters {
      chapters = now
      texts.push(saved_text(tab))
    }

    expect saved_text(tab) == texts.last()
    saved = json.decode_saved<Library>(saved_text(tab)).novels[0]
    expect saved.story.chapters == with_notes_in(written.story, chapters)
  }

  expect texts.size > 4
  for earlier in reverse texts[..texts.size - 1] {
    tab.click("Undo")
    expect saved_text(tab) == earlier
  }

  expect tab.is_disabled("Undo")
}

// The story's chapters, with the notes of Tobias and Ines laid out afresh.
fn with_notes_in(story: Story, numbers: [Int]) -> List<Chapter> {
  pair = Pair.of(1, 2)
  var chapters = copy story.chapters
  for edit chapter in chapters { chapter.ties.swap_remove(pair) }
  for index, note in story.notes_on(pair) { chapters[numbers[index] - 1].ties[pair] = note.1 }
  chapters
}
