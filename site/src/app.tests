import test_tabs { becomes_true, css, open_tab }
import ./views/helpers { portrait }

with test_tabs

test "the first visit opens the sample at its tensest chapter" {
  tab = open_tab("/")
  expect tab.texts(css("#chapter-number")) == ["Chapter 4 of 12"]
  expect tab.count(css(".portrait")) == 8 and tab.count(css(".triangle")) == 6
  expect tab.count(css(".tie.allies")) == 9 and tab.count(css(".tie.enemies")) == 7
  expect tab.texts(css(`.portrait[aria-label="Mara"] .caught`)) == ["2"]
}

test "each chapter draws its own web, and a tie runs between its two portraits" {
  tab = open_tab("/")
  for _ in 0..3 { tab.click("Previous chapter") }
  expect tab.is_disabled("Previous chapter")
  expect tab.texts(css(".portrait .name")) == ["Mara", "Tobias", "Ines", "Lord Voss", "Corin"]
  expect tab.count(css(".triangle")) == 0 and tab.count(css(".ground")) == 2
  feud = css(`.tie[aria-label="Mara and Lord Voss: enemies"] .thread`)
  expect tab.attribute(feud, "d") == "M 34.0 14.0 L 68.0 14.0"
}

test "selecting someone fades the ties and triangles that aren't theirs" {
  tab = open_tab("/")
  tab.click(portrait("Wren"))
  expect tab.count(css(".tie:not(.dimmed)")) == 3 and tab.count(css(".triangle:not(.dimmed)")) == 1
}

test "the page fits a phone, and a sheet that's opened comes into view" {
  tab = open_tab("/")
  tab.resize(360, 700)
  expect not tab.overflows_horizontally(css("html"))
  tab.click(portrait("Mara"))
  expect becomes_true(2s, () => tab.bounding_box("Mara and Tobias: Allies").y < 700.0)
  expect not tab.overflows_horizontally(css("html"))
  tab.click("Back")
  tab.click("Cast")
  last_column = tab.bounding_box(css("thead th:last-child"))
  expect last_column.x + last_column.width <= 360.0
}
