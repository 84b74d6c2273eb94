import test_tabs { css, open_tab }
import ./helpers { open_sample, turn_to }

with test_tabs

test "the cast list has each character's figures for the open chapter" {
  tab = open_tab("/")
  tab.click("Cast")
  expect tab.texts(css("tbody td:nth-child(2)")) == ["3", "1", "3", "3", "4", "2", "1", "1"]
  expect tab.texts(css("tbody td:nth-child(3)")) == ["1", "2", "2", "2", "1", "2", "2", "2"]
  expect tab.texts(css("tbody td:nth-child(4)")) == ["2", "0", "0", "1", "2", "0", "0", "0"]
}

test "someone who is off stage is reached from the list, and their sheet says when they appear" {
  tab = open_sample(12)
  tab.click("Cast")
  tab.click("Open Lord Voss")
  expect tab.texts(css("#appearances")) == ["On stage in chapters 1–11."]
  turn_to(tab, 2)
  tab.click("Write out from chapter 2")
  expect tab.texts(css("#appearances")) == ["On stage in chapter 1."]
  turn_to(tab, 9)
  tab.click("Bring in from chapter 9")
  expect tab.texts(css("#appearances")) == ["On stage in chapters 1, 9–11."]
  tab.click("Back")
  expect tab.is_visible("Open Mara")
}
