import test_tabs { BrowserTab, css, open_tab }
import ./views/helpers { choose_for_novel, on_stage, portrait, saved_text, tie }

with test_tabs

test "a tie can be drawn and undone with the keys alone" {
  tab = open_tab("/")
  tab.press("right")
  tab.press("f")
  tab.press_in(portrait("Mara"), "enter")
  tab.press_in(portrait("Wren"), "enter")
  expect tab.count(tie("Mara and Wren: enemies")) == 1
  tab.press("left")
  expect tab.count(tie("Mara and Wren: enemies")) == 0
  tab.press("ctrl+z")
  expect tab.texts(css("#chapter-number")) == ["Chapter 5 of 12"] and tab.is_disabled("Undo")
}

test "keys that belong to a field, the tabs or a menu are left to them" {
  tab = open_tab("/")
  tab.press_in("Chapter title", "left")
  tab.press_in("Chapter title", "f")
  tab.press_in("Findings", "right")
  tab.click(css("#novel-menu"))
  tab.press("a")
  tab.press("right")
  expect tab.texts(css("#chapter-number")) == ["Chapter 4 of 12"]
  expect tab.attribute("Move", "aria-pressed") == "true"
}

fn open_retitled() -> BrowserTab {
  tab = open_tab("/")
  tab.type("Chapter title", "The Night Market")
  tab.press("enter")
  tab
}

fn open_mara_and_corin(tab: BrowserTab) {
  tab.click(portrait("Mara"))
  tab.click("The story of Mara and Corin")
}

test "Ctrl+Z in another field doesn't take back a title that's saved" {
  tab = open_retitled()
  open_mara_and_corin(tab)
  tab.click(css("#move-2"))
  tab.press("ctrl+z")
  expect tab.is_focused(css("#move-2"))

  tab.click("Add character")
  tab.type("Who enters in chapter 4?", "Pike")
  tab.press("enter")
  for _ in 0..2 { tab.press("ctrl+z") }
  expect tab.is_focused("Who enters in chapter 4?")
  tab.reload()
  expect tab.value("Chapter title") == "The Night Market" and on_stage(tab).has("Pike")
}

table Field   | label: Str {
  title       | "Chapter title"
  name        | "Name"
  move        | "Move to chapter, from chapter 2"
  newcomer    | "Who enters in chapter 4?"
  novel_title | "Title"
  length      | "Chapters"
  renaming    | "Title"
}

fn go_to_field(tab: BrowserTab, field: Field) {
  match field {
    :title => {}
    :name => tab.click(portrait("Mara"))
    :move => open_mara_and_corin(tab)
    :newcomer => tab.click("Add character")
    :novel_title | :length => tab.click("New novel")
    :renaming => choose_for_novel(tab, "Rename…")
  }

  tab.click(field.label)
}

test "in any field, the keys for undo and redo work on its own text, and touch nothing else" {
  set_time_limit(4m)
  (field, is_undone) = (each(Field.all), each(false, true))
  other = if field == :title { Field.name } else { Field.title }
  tab = open_tab("/")
  tab.click(portrait("Wren"))
  tab.click("Ines and Wren: Enemies")

  // The other field is left with something to undo, or something to redo.
  go_to_field(tab, other)
  tab.type(other.label, "Pike")
  if is_undone { tab.press("ctrl+z") }
  tab.press("enter")
  go_to_field(tab, field)
  (saved, theirs, own) = (saved_text(tab), tab.value(other.label), tab.value(field.label))
  for key in ["ctrl+shift+z", "ctrl+y", "ctrl+z", "ctrl+z"] {
    tab.press(key)
    expect tab.is_focused(field.label) and tab.value(other.label) == theirs
  }

  tab.press("end")
  tab.press("7")
  for (key, added) in [("ctrl+z", ""), ("ctrl+shift+z", "7"), ("ctrl+z", ""), ("ctrl+z", "")] {
    tab.press(key)
    expect tab.is_focused(field.label) and tab.value(field.label) == "{own}{added}"
  }

  tab.reload()
  expect saved_text(tab) == saved
}

test "nor do they reach a field that has since gone, or is disabled" {
  set_time_limit(2m)
  tab = open_retitled()
  tab.click(portrait("Wren"))
  is_on_trial = each(false, true)
  if not is_on_trial { tab.type("Name", "Pike") }
  tab.click("Back")
  if is_on_trial { tab.click("Try it") }
  field = if is_on_trial { Field.novel_title } else { Field.move }
  go_to_field(tab, field)
  saved = saved_text(tab)
  for key in ["ctrl+z", "ctrl+z", "ctrl+z", "ctrl+shift+z"] {
    tab.press(key)
    expect tab.is_focused(field.label) and tab.value("Chapter title") == "The Night Market"
  }

  tab.press("7")
  expect tab.value(field.label) == "7"
  tab.reload()
  expect saved_text(tab) == saved
}

test "Escape drops a half-drawn tie first, and then closes a sheet" {
  tab = open_tab("/")
  tab.click(portrait("Ines"))
  tab.click("Ally")
  tab.click(portrait("Mara"))
  tab.press("escape")
  expect tab.has_text(css("#hint"), "Drag between") and tab.value("Name") == "Ines"
  tab.press("escape")
  expect tab.count(css("#verdict")) == 1
}

test "the help opens and closes" {
  tab = open_tab("/")
  tab.press("?")
  expect tab.is_visible("Draw feuds")
  expect ["Stalled", "Twist", "Trial"].all(term => tab.texts(css("dialog h3")).has(term))
  expect tab.has_text(css("dialog"), "type another chapter’s number under that note")
  tab.click("Close")
  expect not tab.is_visible("Draw feuds")
}
