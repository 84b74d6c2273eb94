import json
import random
import test_tabs { BrowserTab, css, open_tab }
import ../rules/chapter { Stance }
import ../rules/library { Library }
import ../rules/novel { Novel, Spot }
import ../rules/sketches { novel_of, sample_chart, with_each_label_spoiled, with_first_replaced }
import ../rules/web { Pair }
import ./helpers {
  add_characters, by_chapter, chart, choose_for_novel, downloaded_notes, on_stage, open_file,
  open_novel, portrait, saved_file, start_novel, tie, titles, turn_to,
}

with test_tabs

test "a novel that's saved to a file opens in another browser, beside what's there" {
  library = open_tab("/")
  add_characters(library, ["Pike"])
  choose_for_novel(library, "Save to a file")
  expect library.downloads().map(file => file.name) == ["The Salt Ledger.json"]

  home = open_tab("/", browser: "home")
  open_file(home, library.downloads()[0].body)
  turn_to(home, 4)
  expect on_stage(home).has("Pike") and chart(home) == sample_chart
  home.click(css("#novel-menu"))
  expect home.count(css("[role=menuitemradio]")) == 2
}

test "a file that isn't a whole novel is refused" {
  set_time_limit(120s)
  tab = open_tab("/")
  open_file(
    tab,
    each(
      "Dear diary",
      `{}`,
      "oops",
      `{"novels":[[0,7]],"next_number":1}`,
      `{"novels":[[0,{"title":"Cut short","story":{}}],[1,{"ti`,
      `{"title":"No chapters","story":{"chapters":[]}}`,
      `{"title":"No name","story":{"chapters":[{"stage":[[0,true]]}]}}`,
      `{"title":"Own enemy","story":{"chapters":[{"ties":[[{"low":0,"high":0},"enemies"]]}]}}`,
      `{"title":"Blank name","story":{"names":[[0," "]],"next_id":1}}`,
      `{"title":"Twins","story":{"names":[[0,"Ada"],[1,"ADA"]],"next_id":2}}`,
      `{"title":"Born feuding","story":{"chapters":[{"ties":[[{"low":0,"high":1},"enemies"]]}]}}`,
      `{"title":"Born to leave","story":{"chapters":[{},{"stage":[[0,false]]}]}}`,
    ),
  )
  expect tab.is_visible("That file isn’t a novel from this page, or it’s damaged.")
  expect tab.texts(css("#novel-menu")) == ["The Salt Ledger"]
}

test "a file with a spoiled label is refused" {
  (was, now) = each((`"ties"`, `"tie"`), (`"chapters"`, `"Chapters"`))
  tab = open_tab("/")
  open_file(tab, with_first_replaced(saved_file(tab), was, now))
  expect tab.is_visible("That file isn’t a novel from this page, or it’s damaged.")
  tab.click("Cancel")
  expect titles(tab) == ["The Salt Ledger"]
}

// Every release has written its files like this one.
const feud_file = `{"title":"Feud","story":{"names":[[0,"Ada"],[1,"Bram"]],"chapters":[{"title":"",`
  + `"ties":[[{"low":0,"high":1},"enemies"]],"stage":[[0,true],[1,true]]}],"next_id":2},`
  + `"spots":[[0,{"x":20.0,"y":30.5}],[1,{"x":80.0,"y":30.5}]]}`

test "a file opens whole, and is refused whichever of its labels is spoiled" {
  set_time_limit(2m)
  tab = open_tab("/")
  open_file(tab, feud_file)
  expect tab.count(tie("Ada and Bram: enemies")) == 1
  for spoiled in with_each_label_spoiled(feud_file) {
    open_file(tab, spoiled)
    expect tab.is_visible("That file isn’t a novel from this page, or it’s damaged.")
    tab.click("Cancel")
  }

  expect titles(tab) == ["The Salt Ledger", "Feud"]
}

fn spots(tab: BrowserTab) -> List<Text?> {
  on_stage(tab).map(name => tab.attribute(portrait(name), "style"))
}

test "those in a file with no spots stand apart, as if they'd been added, and stay there" {
  tab = open_tab("/")
  start_novel(tab, "Brine", 3)
  add_characters(tab, ["Ada", "Bram", "Cleo"])
  as_added = spots(tab)
  open_file(tab, saved_file(tab).cut_text(`"spots":`).0 + `"spots":[]}`)
  expect titles(tab) == ["The Salt Ledger", "Brine", "Brine"]
  expect spots(tab) == as_added and Set.of(as_added).size == 3
  tab.reload()
  expect spots(tab) == as_added
}

type Source = file | download | storage

test "whoever has no spot gets their own, however the novel came, and nobody is ever moved for it" {
  set_time_limit(3m)
  var novel = novel_of(1, 4, "0+1")
  for id in each([], [1], [3, 0]) { novel.spots[id] = Spot { x: 40.0 + 10.0 * F64(id), y: 15.0 } }
  tab = open_tab("/")
  match each(Source.all) {
    :file => open_file(tab, json.encode(novel))
    :download => open_file(tab, json.encode(Library(novel)))
    :storage => tab.store(:unsent, "novels", json.encode(Library(novel)))
  }

  opened = spots(tab)
  expect Set.of(opened).size == 4
  for id, spot in novel.spots { expect opened[id] == "left: {spot.x}%; top: 15%;" }
  tab.press_in(portrait("Ada"), "shift+down")
  tab.press("shift+down")
  add_characters(tab, ["Eve"])
  tab.reload()
  expect spots(tab)[1..4] == opened[1..] and Set.of(spots(tab)).size == 5
}

test "a file with the least and the greatest numbers is read, and a newcomer is refused politely" {
  tab = open_tab("/")
  open_file(
    tab,
    `{"title":"Edges","story":{"names":[[-9223372036854775808,"Ada"],[0,"Bram"]],`
      + `"chapters":[{"stage":[[-9223372036854775808,true],[0,true]],`
      + `"ties":[[{"low":-9223372036854775808,"high":0},"enemies"]]}],`
      + `"next_id":9223372036854775807}}`,
  )
  expect tab.texts(css(".group h3")) == ["Ada’s camp", "Bram’s camp"]
  tab.click("Add character")
  tab.type(css("form input"), "Cleo")
  tab.click("Add to the cast")
  expect tab.is_visible("This novel has run out of numbers for new characters.")
  expect on_stage(tab) == ["Ada", "Bram"]
}

test "the notes have each chapter's findings, with the prompts that the page shows" {
  tab = open_tab("/")
  prompts = tab.texts(css(".scene .prompt"))
  notes = downloaded_notes(tab)
  expect notes.starts_with("The Salt Ledger\n\nThe story goes slack in chapters 7–9.\n")
  expect prompts.size == 6 and prompts.all(prompt => notes.contains(prompt))
  expect notes.lines().count(line => line.starts_with("* ")) == 2 + 3 + 6 + 2 + 3 + 5 + 1
  expect notes.contains("""
    Chapter 6: Corin Chooses
    ------------------------
    Mara and Corin turn on each other.
    The cast divides into two camps.
    Mara’s camp: Mara, Tobias, Ines and Wren.
    Lord Voss’s camp: Lord Voss, Corin, Sable and Abbot Hale.
    What if Mara and Lord Voss joined forces? There would be no clean way to take sides. 2 triangles would turn uneasy.
    """)
}

test "in every chapter, the page and the notes give the same turns, verdict, linchpin and scenes" {
  set_time_limit(120s)
  tab = open_tab("/")
  chapters = by_chapter(downloaded_notes(tab))
  for chapter in 1..=12 {
    turn_to(tab, chapter)
    shown = tab.texts(
      css(".turns li, #verdict, .linchpin h3, .linchpin p:not(.muted), .scene h3, .scene .prompt")
    )
    expect tab.count(css(".linchpin h3")) == 1
    expect shown.filter(line => not chapters[chapter].contains(line)) == []
  }
}

test "a novel with no title and no ties still has a file and notes" {
  tab = open_tab("/")
  start_novel(tab, "   ", 2)
  tab.click("Bring someone on")
  tab.type("Who enters in chapter 1?", "Ada")
  tab.click("Add to the cast")
  tab.press("escape")
  expect tab.texts(css("#hint")) == ["Add someone else, and then join the two."]
  choose_for_novel(tab, "Save to a file")
  expect downloaded_notes(tab)
    == "Untitled novel\n\nChapter 1\n---------\nNo ties yet.\n\nChapter 2\n---------\nNo ties yet.\n"
  expect tab.downloads().map(file => file.name)
    == ["Untitled novel.json", "Untitled novel notes.txt"]
}

test "the notes name a tangled chapter's factions" {
  tab = open_tab("/")
  expect downloaded_notes(tab).contains("""
    The cast won’t divide into two camps.
    Mara’s faction: Mara, Tobias, Ines and Wren.
    Lord Voss’s faction: Lord Voss, Corin, Sable and Abbot Hale.
    Allied across the lines: Mara and Corin.
    """)
}

// Each chapter has a web of its own, from sparse to crowded.
fn drawn_novel(length: Size) -> Novel {
  var drawn = Novel.blank("Drawn", length), dice = random.new(1)
  for name in ["Ada", "Bram", "Cleo", "Dov", "Eve", "Finn"] { _ = drawn.story.introduce(0, name) }
  for at in 0..length {
    for high in 0..6 {
      for low in 0..high {
        is_tied = (low, high) == (0, 1) or dice.below(8) < at % 8
        stance = if is_tied { [Stance.allies, Stance.enemies][dice.below(2)] } else { :untied }
        drawn.story.note_tie_unless_repeated(at, Pair.of(low, high), stance)
      }
    }
  }

  drawn
}

test "whatever the page says of a web's sides and linchpin is in the notes too" {
  set_time_limit(3m)
  tab = open_novel(drawn_novel(48), 1)
  notes = downloaded_notes(tab)
  chapters = by_chapter(notes)
  for chapter in 1..=48 {
    turn_to(tab, chapter)
    shown = tab.texts(css("[aria-label=Camps] :is(h2, h3, p), [aria-label=Linchpin] :is(h3, p)"))
    expect shown.size >= 2 and shown.filter(line => not chapters[chapter].contains(line)) == []
  }

  kinds = ["neither camp", "pieces", "no faction", "across the lines", "as much", "No feuds"]
  expect kinds.filter(kind => not notes.contains(kind)) == []
}
