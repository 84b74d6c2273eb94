import test_tabs { BrowserTab, css, open_tab }
import ./views/helpers { on_stage, portrait, tie }

with test_tabs

test "a tie can be drawn and undone with the keys alone" {
  tab = open_tab("/")
  tab.press("right")
  tab.press("f")
  tab.press_in(portrait("Mara"), "enter")
  tab.press_in(portrait("Wren"), "enter")
  expect tab.count(tie("Mara and Wren: enemies")) == 1
  tab.press("left")
  expect tab.count(tie("Mara and Wren: enemies")) == 0
  tab.press("ctrl+z")
  expect tab.texts(css("#chapter-number")) == ["Chapter 5 of 12"] and tab.is_disabled("Undo")
}

test "keys that belong to a field, the tabs or a menu are left to them" {
  tab = open_tab("/")
  tab.press_in("Chapter title", "left")
  tab.press_in("Chapter title", "f")
  tab.press_in("Findings", "right")
  tab.click(css("#novel-menu"))
  tab.press("a")
  tab.press("right")
  expect tab.texts(css("#chapter-number")) == ["Chapter 4 of 12"]
  expect tab.attribute("Move", "aria-pressed") == "true"
}

fn open_retitled() -> BrowserTab {
  tab = open_tab("/")
  tab.type("Chapter title", "The Night Market")
  tab.press("enter")
  tab
}

fn open_mara_and_corin(tab: BrowserTab) {
  tab.click(portrait("Mara"))
  tab.click("The story of Mara and Corin")
}

test "Ctrl+Z in another field doesn't take back a title that's saved" {
  tab = open_retitled()
  open_mara_and_corin(tab)
  tab.click(css("#move-2"))
  tab.press("ctrl+z")
  expect tab.is_focused(css("#move-2"))

  tab.click("Add character")
  tab.type("Who enters in chapter 4?", "Pike")
  tab.press("enter")
  for _ in 0..2 { tab.press("ctrl+z") }
  expect tab.is_focused("Who enters in chapter 4?")
  tab.reload()
  expect tab.value("Chapter title") == "The Night Market" and on_stage(tab).has("Pike")
}

test "Escape drops a half-drawn tie first, and then closes a sheet" {
  tab = open_tab("/")
  tab.click(portrait("Ines"))
  tab.click("Ally")
  tab.click(portrait("Mara"))
  tab.press("escape")
  expect tab.has_text(css("#hint"), "Drag between") and tab.value("Name") == "Ines"
  tab.press("escape")
  expect tab.count(css("#verdict")) == 1
}

test "the help opens and closes" {
  tab = open_tab("/")
  tab.press("?")
  expect tab.is_visible("Draw feuds")
  expect ["Stalled", "Twist", "Trial"].all(term => tab.texts(css("dialog h3")).has(term))
  expect tab.has_text(css("dialog"), "type another chapter’s number under that note")
  tab.click("Close")
  expect not tab.is_visible("Draw feuds")
}
