import test_tabs { css, open_tab }

with test_tabs

test "the chart counts each chapter's uneasy triangles, and its bars are to scale" {
  tab = open_tab("/")
  expect tab.texts(css(".count")).filter(count => count != "") == ["2", "3", "6", "2", "3", "5"]
  expect tab.attribute(css("#chapter-3 .bar.torn"), "style") == "height: 50%;"
  expect tab.attribute(css("#chapter-4 .bar.torn"), "style") == "height: 83.3%;"
  expect tab.attribute(css("#chapter-4 .bar.three-way"), "style") == "height: 16.7%;"
}

test "the chart marks the camps, the tangles and the slack middle" {
  tab = open_tab("/")
  expect tab.texts(css(".foot:has(.divided)")) == ["1", "6", "7", "8", "9"]
  expect tab.texts(css(".foot:has(.tangled)")) == ["2", "3", "4", "5", "10", "11", "12"]
  expect tab.texts(css(".slack span")) == ["chapters 7–9"]
  expect tab.attribute(css(".slack"), "style") == "grid-column: 7 / 10;"
}

test "a column opens its chapter" {
  tab = open_tab("/")
  tab.click("Chapter 11: 5 uneasy triangles")
  expect tab.texts(css("#chapter-number")) == ["Chapter 11 of 12"]
  expect tab.attribute(css("#chapter-11"), "aria-current") == "true"
}
