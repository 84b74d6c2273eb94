import json
import random
import test_tabs { BrowserTab, css, open_tab, wait }
import ../rules/library { Library }
import ../rules/sample
import ../rules/sketches { novel_of, sample_chart }
import ./helpers {
  add_characters, chart, choose_for_novel, downloaded_notes, draw, findings, open_novel,
  open_sample, portrait, saved_file, saved_text, start_novel, steps, tie, try_two_twists, turn_to,
}

with test_tabs

// With Mara and Lord Voss allied from chapter 8, each is torn between the other and a friend.
const as_reversed: List<Int> = [0, 2, 3, 6, 2, 0, 0, 2, 2, 4, 6, 0]

fn try_the_linchpin() -> BrowserTab {
  tab = open_sample(8)
  expect tab.texts(css(".linchpin h3")) == ["What if Mara and Lord Voss joined forces?"]
  tab.click("Try it")
  tab
}

test "a reversal that's tried shows on the board, the chart and the scenes, but isn't saved" {
  tab = try_the_linchpin()
  expect tab.count(tie("Mara and Lord Voss: allies")) == 1 and chart(tab) == as_reversed
  expect tab.texts(css(".scene h3"))
    == ["Mara is caught between Ines and Lord Voss", "Lord Voss is caught between Mara and Corin"]
  expect tab.attribute(css("#chapter-10 .as-written"), "style") == "bottom: 50%;"
  tab.reload()
  expect chart(tab) == sample_chart
}

test "a reversal that's kept is one step" {
  tab = try_the_linchpin()
  tab.click("Keep it from chapter 8")
  expect chart(tab) == as_reversed and tab.count(css("#trial")) == 0
  tab.click("Undo")
  expect chart(tab) == sample_chart and tab.is_disabled("Undo")
}

test "“Never mind” drops every step, and saves none" {
  tab = open_tab("/")
  try_two_twists(tab)
  tab.click("Never mind")
  expect chart(tab) == sample_chart and tab.count(css("#trial")) == 0 and tab.is_disabled("Undo")
}

test "slack is about a run of chapters, so a later change can end it, but nothing else earlier" {
  tab = open_sample(7)
  before = findings(tab)
  expect before.size == 4 and tab.count(css("#slack-note")) == 1
  turn_to(tab, 9)
  tab.click("Try it")
  tab.click("Keep it from chapter 9")
  turn_to(tab, 7)
  expect findings(tab) == before and tab.count(css("#slack-note")) == 0
}

const with_two_steps: List<Int> = [0, 2, 3, 6, 2, 0, 3, 3, 6, 6, 7, 0]

const two_steps: List<Text> = [
  "Chapter 7: Ines and Corin as allies",
  "Chapter 9: Tobias and Lord Voss as allies",
]

test "twists add up on the page, while files and notes have the novel as written" {
  tab = open_tab("/")
  (file, notes) = (saved_file(tab), downloaded_notes(tab))
  turn_to(tab, 7)
  tab.click("Try it: Ines and Corin become allies.")
  expect chart(tab) == [0, 2, 3, 6, 2, 0, 3, 3, 3, 6, 7, 0] and tab.count(css(".slack")) == 0
  expect tab.texts(css(".linchpin h3")) == ["What if Ines and Corin turned on each other?"]
  turn_to(tab, 9)
  expect tab.has_text(css("#twists-heading"), "· 24 twists")
  expect tab.texts(css(".twist h3"))[0] == "Tobias and Lord Voss become allies."
  expect tab.texts(css(".twist .effect"))[0].starts_with("Tension 3 to 6.")
  tab.click("Try it: Tobias and Lord Voss become allies.")
  expect steps(tab) == two_steps and chart(tab) == with_two_steps and tab.is_visible("As written")
  expect saved_file(tab) == file and downloaded_notes(tab) == notes
  tab.press_in(portrait("Mara"), "shift+down")
  expect steps(tab) == two_steps and downloaded_notes(tab).contains("slack in chapters 7–9.")
  tab.reload()
  expect chart(tab) == sample_chart and steps(tab).is_empty()
  expect saved_file(tab) == file.replace(`{"x":34,"y":14}`, `{"x":34,"y":18}`)
}

test "a trial lasts through other chapters, sheets, tools and Escape" {
  set_time_limit(2m)
  tab = open_tab("/")
  try_two_twists(tab)
  for target in ["Next chapter", portrait("Wren"), "Back", "Cast", "Group by loyalty", "Feud"] {
    tab.click(target)
  }

  tab.press("escape")
  expect steps(tab) == two_steps and chart(tab) == with_two_steps
}

test "a step turns to its chapter and can be dropped alone, and the last one ends the trial" {
  tab = open_tab("/")
  try_two_twists(tab)
  tab.click(two_steps[0])
  expect tab.texts(css("#chapter-number")) == ["Chapter 7 of 12"]
  tab.click("Drop the step in chapter 7: Ines and Corin as allies")
  expect chart(tab) == [0, 2, 3, 6, 2, 0, 0, 0, 3, 3, 5, 0] and tab.count(css(".slack")) == 0
  tab.click("Drop the step in chapter 9: Tobias and Lord Voss as allies")
  expect tab.count(css("#trial")) == 0 and tab.texts(css(".slack span")) == ["chapters 7–9"]
}

test "a tie that's changed on its sheet is a step, and Keep saves them all as one" {
  set_time_limit(2m)
  tab = open_tab("/")
  file = saved_file(tab)
  try_two_twists(tab)
  turn_to(tab, 11)
  tab.click(tie("Ines and Corin: allies"))
  tab.click("Ines and Corin: No tie")
  kept: List<Int> = [0, 2, 3, 6, 2, 0, 3, 3, 6, 6, 5, 0]
  expect steps(tab) == two_steps + ["Chapter 11: Ines and Corin with no tie"] and chart(tab) == kept
  tab.click("Keep these 3 steps")
  tab.click(tie("Tobias and Lord Voss: allies"))
  expect tab.texts(css(".note .link")) == ["from chapter 9", "from chapter 10"]
  tab.click("Undo")
  expect saved_file(tab) == file and tab.is_disabled("Undo")
  tab.click("Redo")
  tab.reload()
  expect chart(tab) == kept and steps(tab).is_empty()
}

test "a tie that's drawn is a step, which replaces the pair's step in that chapter" {
  tab = open_tab("/")
  try_two_twists(tab)
  draw(tab, "Feud", "Tobias", "Lord Voss")
  turn_to(tab, 2)
  draw(tab, "Ally", "Mara", "Sable")
  expect steps(tab) == [
    "Chapter 2: Mara and Sable as allies",
    two_steps[0],
    "Chapter 9: Tobias and Lord Voss as enemies",
  ]
  expect tab.stored(:unsent, "novels") is none
}

test "a twist that's tried stops at the pair's next note" {
  tab = open_sample(9)
  draw(tab, "Feud", "Ines", "Corin")
  turn_to(tab, 7)
  expect tab.has_text(css("#twists-heading"), "· 26 twists")
  expect tab.texts(css(".twist .effect"))[1].ends_with("until the note in chapter 9.")
  tab.click("Try it: Ines and Corin become allies.")
  expect chart(tab) == [0, 2, 3, 6, 2, 0, 3, 3, 0, 3, 6, 2]
}

test "a twist that holds to the end still sleeps when someone leaves" {
  var short = novel_of(4, 3, "0-1 0-2")
  short.story.set_on_stage(2, 2, false)
  tab = open_novel(short, 2)
  expect tab.texts(css(".twist h3, .twist .effect")) == [
    "Bram and Cleo become enemies.",
    "Tension 0 to 1. Nobody is caught between. It would hold to the end.",
  ]
  expect ["Ada", "Bram", "Cleo"].all(name => tab.has_text(css(".twist .prompt"), name))
  tab.click("Try it: Bram and Cleo become enemies.")
  expect chart(tab) == [0, 1, 0, 0]
  turn_to(tab, 3)
  expect tab.count(css(".twist")) == 0
}

test "on a phone, trying a twist brings the chart and the steps into view" {
  tab = open_tab("/")
  tab.resize(360, 700)
  try_two_twists(tab)
  wait(1s)
  (top, bottom) = (tab.bounding_box(css("#chart")), tab.bounding_box("Never mind"))
  expect top.y >= -1.0 and bottom.y + bottom.height <= 700.0
  expect not tab.overflows_horizontally(css("html"))
}

test "a tie's sheet marks its steps, and removing a note there is a step that can be dropped" {
  tab = open_tab("/")
  try_two_twists(tab)
  turn_to(tab, 11)
  tab.click(tie("Tobias and Ines: enemies"))
  expect tab.count(css(".on-trial")) == 0
  tab.click("Remove this note")
  expect steps(tab) == two_steps + ["Chapter 11: Tobias and Ines as allies"]
  expect tab.texts(css(".note:has(.on-trial) .link")) == ["from chapter 11"]
  tab.click("Drop this step")
  expect steps(tab) == two_steps and chart(tab) == with_two_steps
  expect tab.count(tie("Tobias and Ines: enemies")) == 1 and tab.stored(:unsent, "novels") is none
}

test "other changes, Undo and Redo wait for the trial to end, and the page says why" {
  set_time_limit(2m)
  tab = open_sample(7)
  add_characters(tab, ["Pike", "Quill"])
  tab.click("Undo")
  tab.click("Try it")
  tab.click(portrait("Pike"))
  controls = [
    "Undo", "Redo", "Add character", "Chapter title", "Add or remove chapters",
    "Add a chapter at the end", "Name", "Write out from chapter 7", "Remove this note",
    "Delete from the novel",
  ]
  expect controls.filter(control => not tab.is_disabled(control)) == []
  expect tab.has_text(css("#trial-banner"), wording.waiting_for_trial)
  tab.click(css("#novel-menu"))
  expect tab.is_disabled("Rename…") and tab.is_disabled("Delete this novel…")
  tab.press("escape")
  tab.click("Never mind")
  expect controls.filter(control => tab.is_disabled(control)) == []
}

test "the keys for other changes only say why they have to wait" {
  set_time_limit(2m)
  tab = open_tab("/")
  add_characters(tab, ["Pike", "Quill"])
  tab.click("Undo")
  saved = tab.stored(:unsent, "novels")
  try_two_twists(tab)
  tab.press(each("ctrl+z", "ctrl+shift+z", "n"))
  expect tab.has_text(css(".toast"), wording.waiting_for_trial) and tab.count(css("form")) == 0
  expect steps(tab) == two_steps and tab.stored(:unsent, "novels") == saved
}

test "switching novels drops the trial, even for a novel that's just like it" {
  tab = open_tab("/")
  try_two_twists(tab)
  choose_for_novel(tab, "Add a fresh sample")
  expect steps(tab).is_empty() and chart(tab) == sample_chart
  choose_for_novel(tab, css("[role=menuitemradio]:first-of-type"))
  expect steps(tab).is_empty() and chart(tab) == sample_chart and tab.count(css(".toast")) == 0
}

type Elsewhere = move_portrait | delete_character | keep_trial | start_trial | other_novel

test "another tab's change to this novel drops the trial for good, and nothing else there does" {
  set_time_limit(3m)
  work = each(Elsewhere.all)
  (first, second) = (open_tab("/"), open_tab("/"))
  try_two_twists(first)
  first.press_in(portrait("Mara"), "shift+down")
  turn_to(second, 1)
  match work {
    :move_portrait => second.press_in(portrait("Ines"), "shift+up")
    :delete_character => {
      second.click(portrait("Ines"))
      second.click("Delete from the novel")
    }
    :keep_trial => {
      try_two_twists(second)
      second.click("Keep these 2 steps")
    }
    :start_trial => second.click("Try it")
    :other_novel => start_novel(second, "Thaw", 3)
  }

  is_changed = work is not :start_trial | :other_novel
  expect first.has_text(css("body"), "The trial was dropped") == is_changed
  if is_changed {
    expect steps(first).is_empty() and chart(first) == chart(second)
    second.click("Undo")
    expect steps(first).is_empty() and chart(first) == sample_chart
  } else {
    expect steps(first) == two_steps and chart(first) == with_two_steps
  }
}

test "a trial can be begun, added to, cut down and kept with the keys alone" {
  tab = open_tab("/")
  for _ in 0..3 { tab.press("right") }
  tab.press_in("See the twists", "enter")
  for key in ["tab", "enter"] { tab.press(key) }
  expect tab.is_focused("Keep it from chapter 7")
  for _ in 0..2 { tab.press("right") }
  tab.press_in("Try it: Ines and Corin become allies.", "enter")
  expect tab.is_focused(css("#twists"))
  tab.press_in("See the steps", "enter")
  for key in ["tab", "tab", "enter"] { tab.press(key) }
  expect steps(tab) == ["Chapter 9: Ines and Corin as allies"] and tab.is_focused(css("#trial"))
  for key in ["tab", "tab", "tab", "enter"] { tab.press(key) }
  expect steps(tab).is_empty() and chart(tab) == [0, 2, 3, 6, 2, 0, 0, 0, 3, 6, 7, 0]
}

test "in a small window, a trial doesn't push the board's key out of its frame" {
  tab = open_tab("/")
  tab.resize(1000, 640)
  try_two_twists(tab)
  turn_to(tab, 6)
  (frame, key) = (tab.bounding_box(css(".page")), tab.bounding_box(css(".page > footer")))
  expect key.y + key.height <= frame.y + frame.height
  tab.resize(1400, 900)
  expect tab.bounding_box(css(".app")).height == 900.0
}

type Doing = turn | twist | linchpin | draw | drop | move | undo

fn carry_out(tab: BrowserTab, doing: Doing, roll: Int) {
  match doing {
    :turn => turn_to(tab, 2 + roll % 10)
    :twist => tab.click(css(".twist:nth-of-type({1 + roll % 3}) .outlined"))
    :linchpin => tab.click("Try it")
    :draw =>
      draw(tab, ["Ally", "Feud"][roll % 2], "Tobias", ["Ines", "Lord Voss", "Corin"][roll % 3])
    :drop => if steps(tab).size > 1 {
      tab.click(css(".step:nth-child({1 + roll % steps(tab).size}) .ghost"))
    }
    :move => tab.press_in(portrait("Mara"), "shift+down")
    :undo => tab.press("ctrl+z")
  }
}

fn whole_book(tab: BrowserTab) -> List<List<Text>> {
  List.filled_by(12, at => at + 1).map(chapter => {
    turn_to(tab, chapter)
    findings(tab) + tab.texts(css(".twist h3, .twist .effect, .count"))
  })
}

test "whatever is done in a trial, no step is saved until Keep, which saves just what was shown" {
  set_time_limit(4m)
  var dice = random.new(each(1, 2, 3))
  written = sample.salt_ledger().story
  tab = open_tab("/")
  tab.resize(1400, 900)
  tab.press_in(portrait("Mara"), "shift+down")
  tab.click("Try it")
  for _ in 0..30 {
    carry_out(tab, Doing.all[dice.below(Doing.all.size)], dice.below(60))
    expect json.decode_saved<Library>(saved_text(tab)).novels[0].story == written
  }

  // However many were dropped, there are several steps to keep.
  for chapter in [5, 10] {
    turn_to(tab, chapter)
    carry_out(tab, :twist, 0)
  }

  (shown, listed) = (whole_book(tab), steps(tab))
  tab.click(css("#trial .primary"))
  tab.reload()
  expect whole_book(tab) == shown

  // Each note is one of the steps that were listed, or else is just as it was written.
  kept = json.decode_saved<Library>(saved_text(tab)).novels[0].story
  var found = 0
  for at, chapter in kept.chapters {
    expect written.chapters[at].ties.all((pair, _) => chapter.ties.has(pair))
    for pair, stance in chapter.ties {
      if listed.has("Chapter {at + 1}: {wording.step(kept.names, pair, stance)}") {
        found += 1
      } else {
        expect written.chapters[at].ties.get(pair) == stance
      }
    }
  }

  expect found == listed.size and found > 1
}
