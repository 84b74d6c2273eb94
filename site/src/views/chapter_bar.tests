import test_tabs { BrowserTab, css, open_tab }
import ./helpers { chart, choose_for_chapter, on_stage, open_sample, turn_to }

with test_tabs

test "a title that's left half typed stays with its own chapter" {
  tab = open_tab("/")
  tab.type("Chapter title", "Masks")
  tab.click("Next chapter")
  expect tab.value("Chapter title") == "Terms"
  tab.click("Undo")
  expect tab.value("Chapter title") == "The Lantern Feast"
  tab.click("Redo")
  expect tab.value("Chapter title") == "Masks"
}

test "a new chapter carries on from the one before it" {
  tab = open_tab("/")
  choose_for_chapter(tab, "Insert a chapter after")
  expect tab.texts(css("#chapter-number")) == ["Chapter 5 of 13"]
    and tab.value("Chapter title") == ""
  expect chart(tab) == [0, 2, 3, 6, 6, 2, 0, 0, 0, 0, 3, 5, 0]
  turn_to(tab, 1)
  choose_for_chapter(tab, "Insert a chapter before")
  expect on_stage(tab).is_empty()
  tab.click("Add a chapter at the end")
  expect tab.texts(css("#chapter-number")) == ["Chapter 15 of 15"] and on_stage(tab).size == 7
}

test "a removed chapter hands its notes to the next" {
  tab = open_sample(3)
  choose_for_chapter(tab, "Remove this chapter")
  expect tab.value("Chapter title") == "The Lantern Feast"
  expect chart(tab) == [0, 2, 6, 2, 0, 0, 0, 0, 3, 5, 0]
}

test "the page says what became of a removed chapter's notes" {
  tab = open_tab("/")
  choose_for_chapter(tab, "Remove this chapter")
  expect tab.is_visible("Chapter 4 is removed. Its notes have moved to the next one.")
  expect chart(tab) == [0, 2, 3, 2, 0, 0, 0, 0, 3, 5, 0] and tab.value("Chapter title") == "Terms"
  expect tab.texts(css(".turns li"))
    == ["Tobias and Ines make peace and join forces.", "Sable and Abbot Hale become allies."]
  turn_to(tab, 11)
  choose_for_chapter(tab, "Remove this chapter")
  expect tab.is_visible("Chapter 11 is removed, and its notes with it.")
  expect tab.texts(css("#chapter-number")) == ["Chapter 10 of 10"]
}

test "the only chapter can't be removed" {
  tab = open_tab("/")
  for _ in 0..11 { choose_for_chapter(tab, "Remove this chapter") }
  expect tab.texts(css("#chapter-number")) == ["Chapter 1 of 1"]
  tab.click("Add or remove chapters")
  expect tab.is_disabled("Remove this chapter")
}

test "a title that's still being typed outlasts a reload" {
  tab = open_tab("/")
  tab.type("Chapter title", "Masks")
  tab.reload()
  expect tab.value("Chapter title") == "Masks"
}
