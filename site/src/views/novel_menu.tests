import test_tabs { css, open_blank_tab, open_tab, role }
import ../rules/sketches { sample_chart }
import ./helpers { add_characters, chart, choose_for_novel, draw, on_stage, start_novel, turn_to }

with test_tabs

test "a writer starts a novel, and finds that two friends of the hero hate each other" {
  tab = open_tab("/")
  start_novel(tab, "Thaw", 3)
  expect tab.is_visible("The stage is empty") and tab.texts(css("#verdict")) == ["No ties yet"]
  add_characters(tab, ["Ada", "Bram", "Cleo", "Dov"])
  draw(tab, "Ally", "Ada", "Bram")
  draw(tab, "Ally", "Ada", "Cleo")
  expect tab.texts(css("#verdict")) == ["No feuds, so no camps"]
  turn_to(tab, 2)
  draw(tab, "Feud", "Bram", "Cleo")
  expect tab.texts(css(".scene h3")) == ["Ada is caught between Bram and Cleo"]
  turn_to(tab, 3)
  draw(tab, "Feud", "Ada", "Cleo")
  expect tab.texts(css(".group p")) == ["Ada and Bram", "Cleo"]
  expect tab.is_visible("In neither camp: Dov.") and chart(tab) == [0, 1, 0]
  expect tab.is_visible("2 other ties would do as much.")
  tab.reload()
  expect tab.texts(css("#chapter-number")) == ["Chapter 3 of 3"] and on_stage(tab).size == 4
}

test "camps that could line up another way say so" {
  tab = open_tab("/")
  start_novel(tab, "Thaw", 1)
  add_characters(tab, ["Ada", "Bram", "Cleo", "Dov"])
  draw(tab, "Feud", "Ada", "Bram")
  expect not tab.has_text(css(".margin"), "pieces")
  expect tab.texts(css(".linchpin p")) == ["Bram would change sides."]
  draw(tab, "Feud", "Cleo", "Dov")
  expect tab.has_text(css(".margin"), "The web is in 2 pieces")
}

test "a length that makes no sense can't be started" {
  tab = open_tab("/")
  tab.click("New novel")
  tab.type("Chapters", each("", "0", "201", "ten"))
  expect tab.is_disabled("Start") and tab.count(css("dialog [role=alert]")) == 1
}

test "a novel is renamed, and is deleted only once that's confirmed" {
  tab = open_tab("/")
  choose_for_novel(tab, "Rename…")
  tab.type("Title", "Brine")
  tab.click("Rename")
  choose_for_novel(tab, "Delete this novel…")
  tab.click("Cancel")
  expect tab.texts(css("#novel-menu")) == ["Brine"]
  choose_for_novel(tab, "Delete this novel…")
  tab.click("Delete")
  expect tab.texts(css("#novel-menu")) == ["Untitled novel"] and tab.is_disabled("Undo")
  choose_for_novel(tab, "Add a fresh sample")
  expect chart(tab) == sample_chart
}
