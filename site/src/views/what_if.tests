import test_tabs { BrowserTab, css, open_tab }
import ./helpers { findings, portrait, tension, tie, turn_to }

with test_tabs

const as_written: List<Text> = ["2", "3", "6", "2", "3", "5"]

// With Mara and Lord Voss allied from chapter 8, each is torn between the other and a friend.
const as_reversed: List<Text> = ["2", "3", "6", "2", "2", "2", "4", "6"]

fn try_the_linchpin() -> BrowserTab {
  tab = open_tab("/")
  turn_to(tab, 8)
  expect tab.texts(css(".linchpin h3")) == ["What if Mara and Lord Voss joined forces?"]
  tab.click("Try it")
  tab
}

test "a reversal that's tried shows on the board, the chart and the scenes, but isn't saved" {
  tab = try_the_linchpin()
  expect tab.count(tie("Mara and Lord Voss: allies")) == 1 and tension(tab) == as_reversed
  expect tab.texts(css(".scene h3"))
    == ["Mara is caught between Ines and Lord Voss", "Lord Voss is caught between Mara and Corin"]
  expect tab.attribute(css("#chapter-10 .as-written"), "style") == "bottom: 50%;"
  tab.reload()
  expect tension(tab) == as_written
}

test "a reversal that's kept is one step" {
  tab = try_the_linchpin()
  tab.click("Keep it from chapter 8")
  expect tension(tab) == as_reversed and tab.count(css(".what-if")) == 0
  tab.click("Undo")
  expect tension(tab) == as_written and tab.is_disabled("Undo")
}

test "doing anything else ends the trial, and doesn't keep it" {
  tab = try_the_linchpin()
  tab.click(
    each("Never mind", "Next chapter", portrait("Wren"), "Feud", "Add a chapter at the end")
  )
  expect tension(tab) == as_written and tab.count(css(".what-if")) == 0
}

test "slack is about a run of chapters, so a later change can end it, but nothing else earlier" {
  tab = open_tab("/")
  turn_to(tab, 7)
  before = findings(tab)
  expect before.size == 4 and tab.count(css("#slack-note")) == 1
  turn_to(tab, 9)
  tab.click("Try it")
  tab.click("Keep it from chapter 9")
  turn_to(tab, 7)
  expect findings(tab) == before and tab.count(css("#slack-note")) == 0
}
