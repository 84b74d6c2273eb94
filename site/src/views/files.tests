import test_tabs { BrowserTab, css, open_tab }
import ./helpers { add_characters, choose_for_novel, on_stage, tension, turn_to }

with test_tabs

fn open_file(tab: BrowserTab, contents: [u8]) {
  choose_for_novel(tab, "Open a file…")
  tab.add_file("novel.json", "application/json", contents)
  tab.drop_files(css(".drop-zone"), ["novel.json"])
}

test "a novel that's saved to a file opens in another browser, beside what's there" {
  library = open_tab("/")
  add_characters(library, ["Pike"])
  choose_for_novel(library, "Save to a file")
  expect library.downloads().map(file => file.name) == ["The Salt Ledger.json"]

  home = open_tab("/", browser: "home")
  open_file(home, library.downloads()[0].body)
  turn_to(home, 4)
  expect on_stage(home).has("Pike") and tension(home) == ["2", "3", "6", "2", "3", "5"]
  home.click(css("#novel-menu"))
  expect home.count(css("[role=menuitemradio]")) == 2
}

test "a file that isn't a whole novel is refused" {
  tab = open_tab("/")
  open_file(
    tab,
    each(
      "Dear diary",
      `{}`,
      `{"title":"No chapters","story":{"chapters":[]}}`,
      `{"title":"No name","story":{"chapters":[{"stage":[[0,true]]}]}}`,
      `{"title":"Own enemy","story":{"chapters":[{"ties":[[{"low":0,"high":0},"enemies"]]}]}}`,
    ),
  )
  expect tab.is_visible("That file isn’t a novel from this page, or it’s damaged.")
  expect tab.texts(css("#novel-menu")) == ["The Salt Ledger"]
}

test "the notes have each chapter's findings, with the prompts that the page shows" {
  tab = open_tab("/")
  prompts = tab.texts(css(".prompt"))
  choose_for_novel(tab, "Download the notes")
  notes = tab.downloads()[0].text()
  expect notes.starts_with("The Salt Ledger\n\nThe story goes slack in chapters 7–9.\n")
  expect prompts.size == 6 and prompts.all(prompt => notes.contains(prompt))
  expect notes.lines().count(line => line.starts_with("* ")) == 2 + 3 + 6 + 2 + 3 + 5 + 1
  expect notes.contains("""
    Chapter 6: Corin Chooses
    ------------------------
    Mara and Corin turn on each other.
    The cast divides into two camps: Mara, Tobias, Ines and Wren against Lord Voss, Corin, Sable and Abbot Hale.
    What if Mara and Lord Voss joined forces? There would be no clean way to take sides. 2 triangles would turn uneasy.
    """)
}
