import json
import test_tabs { BrowserTab, css, open_tab, wait }
import ../rules/library { Library }
import ../rules/novel { Novel }

pub fn open_sample(chapter: Int) -> BrowserTab {
  tab = open_tab("/")
  turn_to(tab, chapter)
  tab
}

pub fn open_novel(only: Novel, chapter: Int) -> BrowserTab {
  tab = open_tab("/")
  tab.store(:unsent, "novels", json.encode(Library(only)))
  turn_to(tab, chapter)
  tab
}

// In the sample. The label is as for `tie`.
pub fn open_tie_sheet(chapter: Int, label: Str) -> BrowserTab {
  tab = open_sample(chapter)
  tab.click(tie(label))
  tab
}

// Gives a tab a window of this size in which nothing glides, so that it can be measured.
pub fn in_window(tab: BrowserTab, width: Int, height: Int) -> BrowserTab {
  tab.set_reduced_motion(true)
  tab.resize(width, height)
  tab
}

fn download(tab: BrowserTab, item: Str) -> Text {
  choose_for_novel(tab, item)
  tab.downloads().last()?.text() else panic("nothing was downloaded")
}

pub fn downloaded_notes(tab: BrowserTab) -> Text { download(tab, "Download the notes") }

pub fn saved_file(tab: BrowserTab) -> Text { download(tab, "Save to a file") }

// The notes' heading comes first, so each chapter is at its own number.
pub fn by_chapter(notes: Str) -> List<Text> {
  notes.split_text("\n\nChapter ").list().map(part => Text(part))
}

pub fn open_file(tab: BrowserTab, contents: [u8]) {
  choose_for_novel(tab, "Open a file…")
  tab.add_file("novel.json", "application/json", contents)
  tab.drop_files(css(".drop-zone"), ["novel.json"])
}

pub fn on_stage(tab: BrowserTab) -> List<Text> { tab.texts(css(".portrait .name")) }

// Those whose portraits haven't faded back.
pub fn picked_out(tab: BrowserTab) -> List<Text> { tab.texts(css(".portrait:not(.dimmed) .name")) }

// The notes that a sheet lists, as in "Allies from chapter 2" or "Exits in chapter 5".
pub fn sheet_notes(tab: BrowserTab) -> List<Text> {
  (kinds, links) = (tab.texts(css(".note strong")), tab.texts(css(".note .link")))
  List.filled_by(kinds.size, index => "{kinds[index]} {links[index]}")
}

// What the margin says of the open chapter's camps, linchpin, scenes and turns.
pub fn findings(tab: BrowserTab) -> List<Text> {
  ["Camps", "Linchpin", "Scenes", "Turns"].flat_map(
    part => tab.texts(css("section[aria-label={part}]"))
  )
}

pub fn turn_to(tab: BrowserTab, chapter: Int) { tab.click(css("#chapter-{chapter}")) }

pub fn portrait(name: Str) -> Text { css(".portrait[aria-label=\"{name}\"]") }

// The label is as in "Mara and Tobias: allies".
pub fn tie(label: Str) -> Text { css(".tie[aria-label=\"{label}\"]") }

pub fn add_characters(tab: BrowserTab, names: [Str]) {
  tab.click("Add character")
  for name in names {
    tab.type(css("form input"), name)
    tab.click("Add to the cast")
  }

  tab.press("escape")
}

pub fn draw(tab: BrowserTab, pen: Str, one: Str, other: Str) {
  tab.click(pen)
  tab.click(portrait(one))
  tab.click(portrait(other))
}

pub fn start_novel(tab: BrowserTab, title: Str, chapters: Int) {
  tab.click("New novel")
  tab.type("Title", title)
  tab.type("Chapters", "{chapters}")
  tab.click("Start")
}

pub fn choose_for_novel(tab: BrowserTab, item: Str) {
  tab.click(css("#novel-menu"))
  tab.click(item)
}

pub fn choose_for_chapter(tab: BrowserTab, item: Str) {
  tab.click("Add or remove chapters")
  tab.click(item)
}

pub fn delete_open_novel(tab: BrowserTab) {
  choose_for_novel(tab, "Delete this novel…")
  tab.click("Delete")
}

// The novels in the menu.
pub fn titles(tab: BrowserTab) -> List<Text> {
  tab.click(css("#novel-menu"))
  listed = tab.texts(css("[role=menuitemradio]"))
  tab.press("escape")
  listed
}

pub fn notices(tab: BrowserTab) -> List<Text> { tab.texts(css("#unreadable p")) }

pub fn saved_text(tab: BrowserTab) -> Text {
  tab.stored(:unsent, "novels") else panic("nothing has been saved")
}

// Notices are counted from 0.
pub fn click_in_notice(tab: BrowserTab, index: Int, button: Str) {
  tab.click(css("#unreadable > :nth-child({index + 1}) button", text: button))
}

pub fn is_warned(tab: BrowserTab) -> Bool {
  tab.screen().contains("Your changes couldn't be saved on this device.")
}

// How the notice ends when another tab's version of a novel has won.
pub const overruled = "so your unsaved changes to it were dropped."

// Ada can't be saved, and the warning is dismissed. The storage is left full.
pub fn open_with_ada_waiting() -> BrowserTab {
  tab = open_tab("/")
  start_novel(tab, "Brine", 3)
  tab.set_storage_full(true)
  add_characters(tab, ["Ada"])
  expect is_warned(tab)
  tab.click("Dismiss")
  expect not is_warned(tab)
  tab
}

// Those whose portraits show the first camp, and the second.
pub fn camps_on_board(tab: BrowserTab) -> List<List<Text>> {
  ["first", "second"].map(camp => tab.texts(css(".portrait.{camp} .name")))
}

// Every chapter's tension, as the chart shows it. A chapter with none has no figure.
pub fn chart(tab: BrowserTab) -> List<Int> {
  figures = tab.texts(css(".count"))
  expect not figures.has("0")
  figures.map(it => if it == "" { 0 } else { it.to_int() else panic("{it} isn't a number") })
}

pub fn steps(tab: BrowserTab) -> List<Text> { tab.texts(css(".step .link")) }

// Tries a twist in the sample's chapter 7 and another in chapter 9, which is left open.
pub fn try_two_twists(tab: BrowserTab) {
  turn_to(tab, 7)
  tab.click("Try it: Ines and Corin become allies.")
  turn_to(tab, 9)
  tab.click("Try it: Tobias and Lord Voss become allies.")
}
