import test_tabs { css, open_tab }
import ./views/helpers { portrait, tie }

with test_tabs

test "a tie can be drawn and undone with the keys alone" {
  tab = open_tab("/")
  tab.press("right")
  tab.press("f")
  tab.press_in(portrait("Mara"), "enter")
  tab.press_in(portrait("Wren"), "enter")
  expect tab.count(tie("Mara and Wren: enemies")) == 1
  tab.press("left")
  expect tab.count(tie("Mara and Wren: enemies")) == 0
  tab.press("ctrl+z")
  expect tab.texts(css("#chapter-number")) == ["Chapter 5 of 12"] and tab.is_disabled("Undo")
}

test "keys that belong to a field, the tabs or a menu are left to them" {
  tab = open_tab("/")
  tab.press_in("Chapter title", "left")
  tab.press_in("Chapter title", "f")
  tab.press_in("Findings", "right")
  tab.click(css("#novel-menu"))
  tab.press("a")
  tab.press("right")
  expect tab.texts(css("#chapter-number")) == ["Chapter 4 of 12"]
  expect tab.attribute("Move", "aria-pressed") == "true"
}

test "Escape drops a half-drawn tie first, and then closes a sheet" {
  tab = open_tab("/")
  tab.click(portrait("Ines"))
  tab.click("Ally")
  tab.click(portrait("Mara"))
  tab.press("escape")
  expect tab.has_text(css("#hint"), "Drag between") and tab.value("Name") == "Ines"
  tab.press("escape")
  expect tab.count(css("#verdict")) == 1
}

test "the help opens and closes" {
  tab = open_tab("/")
  tab.press("?")
  expect tab.is_visible("Draw feuds")
  expect ["Stalled", "Twist", "Trial"].all(term => tab.texts(css("dialog h3")).has(term))
  expect tab.has_text(css("dialog"), "type another chapter’s number under that note")
  tab.click("Close")
  expect not tab.is_visible("Draw feuds")
}
