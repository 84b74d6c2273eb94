import test_tabs { BrowserTab, css, open_tab }
import ../rules/sketches { novel_of }
import ../rules/web { Pair }
import ./helpers { by_chapter, downloaded_notes, open_novel, open_sample, picked_out, turn_to }

with test_tabs

fn listed_twists(tab: BrowserTab) -> List<Text> { tab.texts(css(".twist h3, .twist .effect")) }

test "the findings show the best three twists and the total, and the rest on request" {
  tab = open_sample(7)
  expect tab.texts(css("#twists-heading")) == ["To raise the tension · 26 twists"]
  expect listed_twists(tab) == [
    "Tobias and Lord Voss become allies.",
    "Tension 0 to 3. Tobias and Lord Voss are caught between. It would hold until the note in chapter 10.",
    "Ines and Corin become allies.",
    "Tension 0 to 3. Ines and Corin are caught between. It would hold to the end.",
    "Lord Voss and Wren become allies.",
    "Tension 0 to 3. Lord Voss and Wren are caught between. It would hold to the end.",
  ]
  tab.click("More twists (23 left)")
  expect listed_twists(tab)[6..10] == [
    "Mara and Lord Voss make peace and join forces.",
    "Tension 0 to 2. Mara and Lord Voss are caught between. It would hold to the end.",
    "Lord Voss and Corin turn on each other.",
    "Tension 0 to 2. Sable is caught between. It would hold to the end.",
  ]
  tab.click("More twists (15 left)")
  tab.click("More twists (7 left)")
  expect tab.count(css(".twist")) == 26 and tab.count(css("#twists > button")) == 0
}

test "pointing at a twist picks out those whom it names" {
  tab = open_sample(7)
  tab.hover(css(".twist h3", text: "Tobias and Lord Voss become allies."))
  expect picked_out(tab) == ["Mara", "Tobias", "Lord Voss"]
  tab.click("More twists (23 left)")
  tab.hover(css(".twist h3", text: "Lord Voss and Corin turn on each other."))
  expect picked_out(tab) == ["Lord Voss", "Corin", "Sable"]
}

test "a twist's prompt can be swapped for another, and it's that one which is copied" {
  tab = open_sample(7)
  before = tab.texts(css(".twist .prompt"))
  tab.click("Another prompt: Tobias and Lord Voss become allies.")
  after = tab.texts(css(".twist .prompt"))
  expect after[0] != before[0] and after[1..] == before[1..]
  tab.click("Copy the prompt: Tobias and Lord Voss become allies.")
  expect tab.copied() == after[0]
}

test "the slack notice and the stalled one both lead to the twists" {
  tab = open_novel(novel_of(6, 4, each("0-1 0-2", "0+1 1+2 2+3 0-3")), 3)
  tab.press_in("See the twists", "enter")
  expect tab.is_focused(css("#twists"))
  tab.press("right")
  expect tab.is_focused(css("#twists")) and tab.texts(css("#chapter-number")) == ["Chapter 4 of 6"]
}

test "a stalled loop with no uneasy triangle has twists" {
  tab = open_novel(novel_of(6, 4, "0+1 1+2 2+3 0-3"), 3)
  expect tab.texts(css(".stalled span")) == ["chapters 2–6"]
  tab.click("More twists (1 left)")
  expect listed_twists(tab) == [
    "Ada and Cleo become allies.",
    "Tension 0 to 1. Cleo is caught between. It would hold to the end.",
    "Ada and Cleo become enemies.",
    "Tension 0 to 1. Bram is caught between. It would hold to the end.",
    "Bram and Dov become allies.",
    "Tension 0 to 1. Bram is caught between. It would hold to the end.",
    "Bram and Dov become enemies.",
    "Tension 0 to 1. Cleo is caught between. It would hold to the end.",
  ]
}

test "a chapter that has no twist says so" {
  tab = open_novel(novel_of(6, 3, "0+1 0+2 1-2"), 1)
  for chapter in 1..=6 {
    turn_to(tab, chapter)
    expect tab.count(css(".twist")) == 0 and tab.has_text(css("#twists"), "No twist: ")
  }

  expect chapters_with(downloaded_notes(tab), "No twist: ") == [2]
}

fn chapters_with(notes: Str, words: Str) -> List<Int> {
  parts = by_chapter(notes)
  List.filled_by(parts.size, chapter => chapter).filter(chapter => parts[chapter].contains(words))
}

test "the notes give the page's best three twists and prompts under a slack stretch's first chapter" {
  tab = open_sample(7)
  shown = tab.texts(css(".twist :is(h3, p)"))
  notes = downloaded_notes(tab)
  for rank in 0..3 {
    [change, effect, prompt] = shown[3 * rank..3 * rank + 3] else {
      panic("a card has three parts")
    }

    expect chapters_with(notes, "Twist {rank + 1} of 26: {change} {effect}\n  {prompt}") == [7]
  }

  expect notes.lines().count(line => line.starts_with("Twist ")) == 3
}

test "each slack or stalled stretch has its own twists in the notes" {
  var long = novel_of(16, 4, "0+1 1+2 2+3 0-3")
  long.story.note_tie_unless_repeated(6, Pair.of(0, 3), :allies)
  long.story.note_tie_unless_repeated(10, Pair.of(0, 3), :enemies)
  notes = downloaded_notes(open_novel(long, 1))
  expect notes.contains("slack in chapters 8–10.\n\nThe story is stalled in chapters 2–6, 12–16.\n")
  expect chapters_with(notes, "\nTwist ") == [2, 8, 12]
  expect chapters_with(notes, "\nTwist 3 of 4: ") == [2, 12]
  expect chapters_with(notes, "\nTwist 2 of 2: Bram and Dov become enemies.") == [8]
}
