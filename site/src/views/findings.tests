import test_tabs { BrowserTab, css, open_tab }
import ../rules/novel { Novel }
import ../rules/web { Pair }
import ../rules/sketches { Person, sample_chart }
import ./helpers {
  camps_on_board, chart, downloaded_notes, open_novel, open_sample, picked_out, portrait, turn_to,
}

with test_tabs

test "a tangled chapter has factions, and no camps are declared or drawn" {
  tab = open_sample(5)
  expect tab.texts(css("#verdict")) == ["The cast won’t divide into two camps"]
  expect tab.texts(css(".group h3")) == ["Mara’s faction", "Lord Voss’s faction"]
  expect tab.texts(css(".group p"))[0] == "Mara, Tobias, Ines and Wren"
  expect tab.is_visible("Allied across the lines: Mara and Corin.")
  expect camps_on_board(tab) == [[], []]
}

test "someone whose every ally is with an enemy is in no faction" {
  tab = open_tab("/")
  expect tab.texts(css(".group p")) == ["Mara, Ines, Corin and Sable", "Lord Voss and Abbot Hale"]
  expect tab.is_visible("In no faction: Tobias and Wren.")
}

test "a long list of alliances across the lines is only counted" {
  var courted = Novel.blank("Courted", 1)
  for id in 0..9 { _ = courted.story.introduce(0, "Person {id}") }
  courted.story.note_tie_unless_repeated(0, Pair.of(0, 1), :enemies)
  for id in 2..9 {
    for rival in 0..2 {
      courted.story.note_tie_unless_repeated(0, Pair.of(rival, id), :allies)
    }
  }

  tab = open_novel(courted, 1)
  expect tab.is_visible("7 alliances run across the lines.")
}

test "a divided chapter names both camps" {
  tab = open_sample(6)
  expect tab.texts(css("#verdict")) == ["The cast divides into two camps"]
  expect tab.texts(css(".group h3")) == ["Mara’s camp", "Lord Voss’s camp"]
  expect tab.texts(css(".group p"))
    == ["Mara, Tobias, Ines and Wren", "Lord Voss, Corin, Sable and Abbot Hale"]
  expect tab.texts(css(".group.first h3")) == ["Mara’s camp"]
  expect tab.texts(css(".group.second h3")) == ["Lord Voss’s camp"]
}

test "the linchpin is named, with what its reversal would do" {
  tab = open_sample(5)
  expect tab.texts(css(".linchpin h3")) == ["What if Mara and Corin turned on each other?"]
  expect tab.texts(css(".linchpin p"))
    == ["The whole web would come untangled. 2 uneasy triangles would settle."]
}

test "a chapter lists the ties that turn in it" {
  tab = open_tab("/")
  expect tab.texts(css(".turns li"))
    == ["Ines and Corin become allies.", "Sable and Abbot Hale become enemies."]
  tab.click("Next chapter")
  expect tab.texts(css(".turns li")) == [
    "Tobias and Ines make peace and join forces.",
    "Ines and Corin are no longer allies.",
    "Sable and Abbot Hale make peace and join forces.",
  ]
}

test "pointing at a finding picks out its characters on the board" {
  tab = open_sample(5)
  tab.hover(css(".linchpin"))
  expect picked_out(tab) == ["Mara", "Corin"]
  tab.hover(css("#verdict"))
  expect tab.count(css(".dimmed")) == 0
}

test "only a slack chapter says that it's slack" {
  tab = open_sample(6)
  expect tab.count(css("#slack-note")) == 0
  tab.click("Next chapter")
  expect tab.texts(css("#slack-note.alert.warning"))
    == ["Chapters 7 to 9 go slack: nobody is torn, and no tie turns. See the twists"]
}

test "a feud isn't said to be over just because someone has left" {
  tab = open_sample(12)
  expect tab.texts(css(".turns li"))[0] == "Mara and Lord Voss are no longer on stage together."
}

test "an old feud isn't said to begin just because someone has come back" {
  tab = open_sample(7)
  tab.click(portrait("Lord Voss"))
  tab.click("Write out from chapter 7")
  turn_to(tab, 9)
  tab.click("Bring in from chapter 9")
  tab.click("Lord Voss and Corin: Enemies")
  tab.click("Back")
  expect tab.texts(css(".turns li")) == [
    "Mara and Lord Voss are on stage together, and are already enemies.",
    "Ines and Lord Voss are on stage together, and are already enemies.",
    "Lord Voss and Corin turn on each other.",
    "Lord Voss and Sable are on stage together, and are already allies.",
    "Lord Voss and Abbot Hale are on stage together, and are already allies.",
  ]
}

// Wren is off stage in chapters 6 and 7. Chapter 8 is left open, with Wren's sheet.
fn open_at_wrens_return() -> BrowserTab {
  tab = open_sample(6)
  tab.click(portrait("Wren"))
  tab.click("Write out from chapter 6")
  turn_to(tab, 8)
  tab.click("Bring in from chapter 8")
  tab
}

const wrens_ties = ["Ines and Wren", "Sable and Wren", "Wren and Abbot Hale"]

test "ties that end as someone returns are turns, on the page and in the notes, and aren't slack" {
  tab = open_at_wrens_return()
  for couple in wrens_ties { tab.click("{couple}: No tie") }
  tab.click("Back")
  turns: List<Text> = [
    "Ines and Wren are no longer allies.",
    "Sable and Wren are no longer enemies.",
    "Wren and Abbot Hale are no longer enemies.",
  ]

  expect tab.texts(css(".turns li")) == turns
  expect chart(tab) == sample_chart
  expect tab.count(css(".slack, #slack-note")) == 0
  notes = downloaded_notes(tab)
  expect notes.contains("Mending Nets\n{"-".repeat(23)}\n{turns.join("\n")}\nThe cast divides")
  expect not notes.contains("goes slack")
}

test "ties that end while they're asleep aren't turns, then or at the return" {
  tab = open_at_wrens_return()
  for couple in wrens_ties { tab.click("{couple}: No tie") }
  for couple in wrens_ties {
    tab.click("The story of {couple}")
    turn_to(tab, 7)
    tab.type(css("#move-8"), "7")
    tab.press("enter")
    turn_to(tab, 8)
    tab.click(portrait("Wren"))
  }

  tab.click("Back")
  for chapter in [7, 8] {
    turn_to(tab, chapter)
    expect tab.is_visible("No tie begins, ends or flips here.")
    expect tab.has_text(css("#slack-note"), "Chapters 7 to 9 go slack")
  }
}

test "a tie that flips as someone returns is worded like any other flip" {
  tab = open_at_wrens_return()
  tab.click("Ines and Wren: Enemies")
  tab.click("Back")
  expect tab.texts(css(".turns li")) == [
    "Ines and Wren turn on each other.",
    "Sable and Wren are on stage together, and are already enemies.",
    "Wren and Abbot Hale are on stage together, and are already enemies.",
  ]
}

test "a faction can be picked out on the board with the keys alone" {
  tab = open_tab("/")
  tab.focus("Findings")
  for _ in 0..2 { tab.press("tab") }
  expect picked_out(tab) == ["Mara", "Ines", "Corin", "Sable"]
}

test "Tab picks out all that pointing at a finding does" {
  set_time_limit(2m)
  tab = open_sample(each(4, 6, 12))
  var reached = List<List<Text>>()
  tab.focus("Findings")
  for _ in 0..30 {
    tab.press("tab")
    reached.push(picked_out(tab))
  }

  headings = tab.texts(css(".margin h3"))
  expect headings.size >= 3
  for heading in headings {
    tab.hover(css(".margin h3", text: heading))
    expect reached.has(picked_out(tab))
  }
}
