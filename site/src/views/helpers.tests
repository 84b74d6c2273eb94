import test_tabs { BrowserTab, css }

// The chart's figures, for the chapters that have any tension.
pub fn tension(tab: BrowserTab) -> List<Text> {
  tab.texts(css(".count")).filter(count => count != "")
}

pub fn on_stage(tab: BrowserTab) -> List<Text> { tab.texts(css(".portrait .name")) }

// What the margin says of the open chapter's camps, linchpin, scenes and turns.
pub fn findings(tab: BrowserTab) -> List<Text> {
  ["Camps", "Linchpin", "Scenes", "Turns"].flat_map(
    part => tab.texts(css("section[aria-label={part}]"))
  )
}

pub fn turn_to(tab: BrowserTab, chapter: Int) { tab.click(css("#chapter-{chapter}")) }

pub fn portrait(name: Str) -> Text { css(".portrait[aria-label=\"{name}\"]") }

// The label is as in "Mara and Tobias: allies".
pub fn tie(label: Str) -> Text { css(".tie[aria-label=\"{label}\"]") }

pub fn add_characters(tab: BrowserTab, names: [Str]) {
  tab.click("Add character")
  for name in names {
    tab.type(css("form input"), name)
    tab.click("Add to the cast")
  }

  tab.press("escape")
}

pub fn draw(tab: BrowserTab, pen: Str, one: Str, other: Str) {
  tab.click(pen)
  tab.click(portrait(one))
  tab.click(portrait(other))
}

pub fn start_novel(tab: BrowserTab, title: Str, chapters: Int) {
  tab.click("New novel")
  tab.type("Title", title)
  tab.type("Chapters", "{chapters}")
  tab.click("Start")
}

pub fn choose_for_novel(tab: BrowserTab, item: Str) {
  tab.click(css("#novel-menu"))
  tab.click(item)
}
