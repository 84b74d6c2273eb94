import test_tabs { css, open_tab }
import ../rules/sketches { novel_of, sample_chart }
import ./helpers { chart, choose_for_chapter, downloaded_notes, open_novel, turn_to }

with test_tabs

test "the chart counts each chapter's uneasy triangles, and its bars are to scale" {
  tab = open_tab("/")
  expect chart(tab) == sample_chart
  expect tab.attribute(css("#chapter-3 .bar.torn"), "style") == "height: 50%;"
  expect tab.attribute(css("#chapter-4 .bar.torn"), "style") == "height: 83.3%;"
  expect tab.attribute(css("#chapter-4 .bar.three-way"), "style") == "height: 16.7%;"
}

test "the chart marks the camps, the tangles and the slack middle" {
  tab = open_tab("/")
  expect tab.texts(css(".foot:has(.divided)")) == ["1", "6", "7", "8", "9"]
  expect tab.texts(css(".foot:has(.tangled)")) == ["2", "3", "4", "5", "10", "11", "12"]
  expect tab.texts(css(".slack span")) == ["chapters 7–9"]
  expect tab.attribute(css(".slack"), "style") == "grid-column: 7 / 10;"
}

test "a column opens its chapter" {
  tab = open_tab("/")
  tab.click("Chapter 11: 5 uneasy triangles")
  expect tab.texts(css("#chapter-number")) == ["Chapter 11 of 12"]
  expect tab.attribute(css("#chapter-11"), "aria-current") == "true"
}

test "a stalled stretch is marked on the chart, in its findings and in the notes, and isn't slack" {
  tab = open_novel(novel_of(6, 3, "0+1 0+2 1-2"), 1)
  expect tab.texts(css(".stalled span")) == ["chapters 2–6"]
  expect tab.attribute(css(".stalled"), "style") == "grid-column: 2 / 7;"
  expect tab.count(css("#stalled-note")) == 0
  turn_to(tab, 2)
  expect tab.texts(css("#stalled-note.alert.danger"))
    == ["Chapters 2 to 6 are stalled: the cast stays tangled, and no tie turns. See the twists"]
  expect tab.count(css(".slack, #slack-note")) == 0
  expect downloaded_notes(tab).starts_with("Sketch\n\nThe story is stalled in chapters 2–6.\n")
  choose_for_chapter(tab, "Remove this chapter")
  expect tab.count(css(".stalled, #stalled-note")) == 0
  expect not downloaded_notes(tab).contains("stalled")
}
