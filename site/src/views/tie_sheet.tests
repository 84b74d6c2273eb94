import test_tabs { BrowserTab, css, open_tab }
import ../rules/sketches { sample_chart }
import ./helpers { chart, open_tie_sheet, portrait, sheet_notes, turn_to }

with test_tabs

// Mara and Tobias are allies all through the sample.
const old_friends = "Mara and Tobias: allies"

test "a flip changes its chapter and the later ones, and leaves the earlier ones alone" {
  tab = open_tie_sheet(9, old_friends)
  expect tab.texts(css("#reach")) == ["A change here holds from chapter 9 to the end."]
  expect tab.texts(css("#sheet [aria-pressed=true]")) == ["Allies"]
  tab.click("Mara and Tobias: Enemies")
  expect tab.texts(css("#sheet [aria-pressed=true]")) == ["Enemies"]
  expect chart(tab) == [0, 2, 3, 6, 2, 0, 0, 0, 2, 4, 4, 2]
  expect tab.texts(css(".note strong")) == ["Allies", "Enemies"]
  expect tab.count(css(`.course [data-bond="allies"]`)) == 8
  expect tab.count(css(".slack")) == 0
}

test "a change stops at the next note, which can be removed in its own chapter" {
  tab = open_tie_sheet(9, old_friends)
  tab.click("Mara and Tobias: No tie")
  turn_to(tab, 7)
  expect tab.has_text(css("#reach"), "from chapter 7 until the next note, in chapter 9.")
  tab.click("Mara and Tobias: Enemies")
  expect tab.count(css(`.course [data-bond="enemies"]`)) == 2
  tab.click("from chapter 9")
  tab.click("Remove this note")
  expect tab.count(css(`.course [data-bond="enemies"]`)) == 6
}

test "undo and redo turn to the chapter that they change" {
  tab = open_tie_sheet(9, old_friends)
  expect tab.is_disabled("Undo")
  tab.click("Mara and Tobias: Enemies")
  tab.click("Mara and Tobias: Enemies")
  turn_to(tab, 2)
  tab.click("Undo")
  expect tab.texts(css("#chapter-number")) == ["Chapter 9 of 12"] and tab.is_disabled("Undo")
  expect chart(tab) == sample_chart
  tab.click("Redo")
  expect tab.texts(css(".note strong")) == ["Allies", "Enemies"]
}

test "a change outlasts a reload, and another tab's can't be undone over" {
  tab = open_tie_sheet(9, old_friends)
  tab.click("Mara and Tobias: Enemies")
  other = open_tie_sheet(1, old_friends)
  other.click("Mara and Tobias: No tie")
  expect tab.is_disabled("Undo")
  tab.reload()
  expect chart(tab) == [0, 1, 1, 4, 1, 0, 0, 0, 2, 4, 4, 2]
}

test "a sheet says when nothing is noted, and a tie that sleeps keeps its notes but has no choices" {
  tab = open_tab("/")
  tab.click(portrait("Mara"))
  tab.click("The story of Mara and Wren")
  expect tab.is_visible("Nothing is noted between these two yet.")
  tab.click(portrait("Mara"))
  tab.click("The story of Mara and Lord Voss")
  choices = css("#sheet [aria-pressed]")
  expect tab.texts(choices) == ["Allies", "Enemies", "No tie"]
  turn_to(tab, 12)
  expect tab.is_visible("This tie sleeps here, with Lord Voss off stage.")
  expect tab.count(choices) == 0
  expect sheet_notes(tab) == ["Enemies from chapter 1"]
}

fn open_narrow(chapter: Int) -> BrowserTab {
  tab = open_tab("/")
  tab.resize(320, 700)
  turn_to(tab, chapter)
  tab.click(portrait("Tobias"))
  tab
}

test "at 320 pixels wide, all of “Remove this note” shows inside the sheet" {
  tab = open_narrow(3)
  tab.click("The story of Tobias and Ines")
  (sheet, button) = (tab.bounding_box(css("#sheet")), tab.bounding_box("Remove this note"))
  expect sheet.x <= button.x and button.x + button.width <= sheet.x + sheet.width
  expect not tab.overflows_horizontally("Remove this note")
}

type Shown = person | tie | step | refusal

test "at 320 pixels wide, nothing on any sheet is cut off" {
  set_time_limit(3m)
  tab = open_narrow(each(1, 11))
  shown = each(Shown.all)
  if shown == :step {
    tab.click("Back")
    tab.click("Try it")
    tab.click(portrait("Tobias"))
    tab.click("Tobias and Ines: No tie")
  }

  if shown != :person { tab.click("The story of Tobias and Ines") }
  if shown == :refusal {
    tab.type(css("#move-3"), "12")
    tab.press("enter")
  }

  expect tab.count(css("#sheet .note .end")) == 1 or shown == :person
  expect not tab.overflows_horizontally(css("html, #sheet, #sheet :is(.notes, section, button)"))
}
