import json
import test_tabs { BrowserTab, css, open_tab, wait }
import ../rules/library { Library }
import ../rules/novel { Novel }

pub fn open_sample(chapter: Int) -> BrowserTab {
  tab = open_tab("/")
  turn_to(tab, chapter)
  tab
}

pub fn open_novel(only: Novel, chapter: Int) -> BrowserTab {
  tab = open_tab("/")
  tab.store(:unsent, "novels", json.encode(Library(only)))
  turn_to(tab, chapter)
  tab
}

// In the sample. The label is as for `tie`.
pub fn open_tie_sheet(chapter: Int, label: Str) -> BrowserTab {
  tab = open_sample(chapter)
  tab.click(tie(label))
  tab
}

// Gives a tab a window of this size in which nothing glides, so that it can be measured.
pub fn in_window(tab: BrowserTab, width: Int, height: Int) -> BrowserTab {
  tab.set_reduced_motion(true)
  tab.resize(width, height)
  tab
}

fn download(tab: BrowserTab, item: Str) -> Text {
  choose_for_novel(tab, item)
  tab.downloads().last()?.text() else panic("nothing was downloaded")
}

pub fn downloaded_notes(tab: BrowserTab) -> Text { download(tab, "Download the notes") }

pub fn saved_file(tab: BrowserTab) -> Text { download(tab, "Save to a file") }

// The notes' heading comes first, so each chapter is at its own number.
pub fn by_chapter(notes: Str) -> List<Text> {
  notes.split_text("\n\nChapter ").list().map(part => Text(part))
}

pub fn open_file(tab: BrowserTab, contents: [u8]) {
  choose_for_novel(tab, "Open a file…")
  tab.add_file("novel.json", "application/json", contents)
  tab.drop_files(css(".drop-zone"), ["novel.json"])
}

pub fn on_stage(tab: BrowserTab) -> List<Text> { tab.texts(css(".portrait .name")) }

// Those whose portraits haven't faded back.
pub fn picked_out(tab: BrowserTab) -> List<Text> { tab.texts(css(".portrait:not(.dimmed) .name")) }

// The notes that a sheet lists, as in "Allies from chapter 2" or "Exits in chapter 5".
pub fn sheet_notes(tab: BrowserTab) -> List<Text> {
  (kinds, links) = (tab.texts(css(".note strong")), tab.texts(css(".note .link")))
  List.filled_by(kinds.size, index => "{kinds[index]} {links[index]}")
}

// What the margin says of the open chapter's camps, linchpin, scenes and turns.
pub fn findings(tab: BrowserTab) -> List<Text> {
  ["Camps", "Linchpin", "Scenes", "Turns"].flat_map(
    part => tab.texts(css("section[aria-label={part}]"))
  )
}

pub fn turn_to(tab: BrowserTab, chapter: Int) { tab.click(css("#chapter-{chapter}")) }

pub fn portrait(name: Str) -> Text { css(".portrait[aria-label=\"{name}\"]") }

// The label is as in "Mara and Tobias: allies".
pub fn tie(label: Str) -> Text { css(".tie[aria-label=\"{label}\"]") }

pub fn add_characters(tab: BrowserTab, names: [Str]) {
  tab.click("Add character")
  for name in names {
    tab.type(css("form input"), name)
    tab.click("Add to the cast")
  }

  tab.press("escape")
}

pub fn draw(tab: BrowserTab, pen: Str, one: Str, other: Str) {
  tab.click(pen)
  tab.click(portrait(one))
  tab.click(portrait(other))
}

pub fn start_novel(tab: BrowserTab, title: Str, chapters: Int) {
  tab.click("New novel")
  tab.type("Title", title)
  tab.type("Chapters", "{chapters}")
  tab.click("Start")
}

pub fn choose_for_novel(tab: BrowserTab, item: Str) {
  tab.click(css("#novel-menu"))
  tab.click(item)
}

pub fn choose_for_chapter(tab: BrowserTab, item: Str) {
  tab.click("Add or remove chapters")
  tab.click(item)
}

pub fn delete_open_novel(tab: BrowserTab) {
  choose_for_novel(tab, "Delete this novel…")
  tab.click("Delete")
}

// The novels in the menu.
pub fn titles(tab: BrowserTab) -> List<Text> {
  tab.click(css("#novel-menu"))
  listed = tab.texts(css("[role=menuitemradio]"))
  tab.press("escape")
  listed
}

pub fn notices(tab: BrowserTab) -> List<Text> { tab.texts(css("#unreadable p")) }

pub fn saved_text(tab: BrowserTab) -> Text {
  tab.stored(:unsent, "novels") else panic("nothing has been saved")
}

pub fn write_brine_and_cinder(tab: BrowserTab) {
  start_novel(tab, "Brine", 3)
  add_characters(tab, ["Ada", "Bram"])
  draw(tab, "Ally", "Ada", "Bram")
  start_novel(tab, "Cinder", 3)
  add_characters(tab, ["Cleo", "Dov"])
}

// Spoils one name in Cinder, reloads, and gives the text that's then saved.
pub fn damage_cinder(tab: BrowserTab) -> ignorable Text {
  damaged = saved_text(tab).replace(`"Dov"`, "7")
  tab.store(:unsent, "novels", damaged)
  tab.reload()
  damaged
}

// Notices are counted from 0.
pub fn click_in_notice(tab: BrowserTab, place: Int, button: Str) {
  tab.click(css("#unreadable > :nth-child({place + 1}) button", text: button))
}

// What each notice's download holds.
pub fn offered(tab: BrowserTab) -> List<Text> {
  earlier = tab.downloads().size
  for place in 0..tab.count(css("#unreadable button", text: "Download the saved text")) {
    click_in_notice(tab, place, "Download the saved text")
  }

  wait(2s)  // A browser takes only so many downloads at once.
  tab.downloads()[earlier..].map(file => file.text())
}

// Adds Pike to Brine, deletes the sample, and reloads.
pub fn go_on_with_brine(tab: BrowserTab) {
  choose_for_novel(tab, "Brine")
  add_characters(tab, ["Pike"])
  choose_for_novel(tab, "The Salt Ledger")
  delete_open_novel(tab)
  tab.reload()
}

// Those whose portraits show the first camp, and the second.
pub fn camps_on_board(tab: BrowserTab) -> List<List<Text>> {
  ["first", "second"].map(camp => tab.texts(css(".portrait.{camp} .name")))
}

// Every chapter's tension, as the chart shows it. A chapter with none has no figure.
pub fn chart(tab: BrowserTab) -> List<Int> {
  figures = tab.texts(css(".count"))
  expect not figures.has("0")
  figures.map(it => if it == "" { 0 } else { it.to_int() else panic("{it} isn't a number") })
}

pub fn steps(tab: BrowserTab) -> List<Text> { tab.texts(css(".step .link")) }

// Tries a twist in the sample's chapter 7 and another in chapter 9, which is left open.
pub fn try_two_twists(tab: BrowserTab) {
  turn_to(tab, 7)
  tab.click("Try it: Ines and Corin become allies.")
  turn_to(tab, 9)
  tab.click("Try it: Tobias and Lord Voss become allies.")
}
