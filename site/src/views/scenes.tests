import test_tabs { css, open_tab }
import ./helpers { add_characters, downloaded_notes, draw, open_sample, start_novel }

with test_tabs

test "the scenes say who is caught between, and since when" {
  tab = open_sample(3)
  expect tab.has_text(css("#scenes-heading"), "· 3 uneasy triangles")
  expect tab.texts(css(".scene h3")) == [
    "Mara is caught between Tobias and Ines",
    "Mara is caught between Tobias and Corin",
    "Corin is caught between Mara and Lord Voss",
  ]
  expect tab.texts(css(".age"))
    == ["New in this chapter", "Simmering since chapter 2", "Simmering since chapter 2"]
}

test "a prompt can be swapped for another, and it's that one which is copied" {
  tab = open_tab("/")
  before = tab.texts(css(".prompt"))
  tab.click("Another prompt: Corin is caught between Ines and Lord Voss")
  after = tab.texts(css(".prompt"))
  expect after[0] != before[0] and after[1..] == before[1..]
  tab.click("Copy the prompt: Corin is caught between Ines and Lord Voss")
  expect tab.copied() == after[0]
}

test "a tangle with no uneasy triangle is explained by its loop" {
  tab = open_sample(12)
  expect tab.texts(css(".scene h3"))
    == ["Mara, Ines, Wren, Sable and Corin are caught in a loop of loyalties"]
}

test "two separate loops have no linchpin, and one scene" {
  set_time_limit(2m)
  tab = open_tab("/")
  start_novel(tab, "Brine", 1)
  for ring in [["Ada", "Bram", "Cleo", "Dov"], ["Eve", "Finn", "Greta", "Hugo"]] {
    add_characters(tab, ring)
    for at in 0..3 { draw(tab, "Ally", ring[at], ring[at + 1]) }
    draw(tab, "Feud", ring[0], ring[3])
  }

  verdict = "No single reversal would rearrange this cast."
  expect tab.is_visible(verdict) and downloaded_notes(tab).contains(verdict)
  expect tab.texts(css(".scene h3, .scene .age")) == [
    "Ada, Bram, Cleo and Dov are caught in a loop of loyalties",
    "This loop has an odd number of feuds",
  ]
}
