import json
import test_tabs { BrowserTab, css, open_tab, role }
import ../rules/chapter { Chapter }
import ../rules/sketches { sample_chart }
import ./helpers {
  add_characters, chart, on_stage, open_sample, portrait, sheet_notes, start_novel, tie, turn_to,
}

with test_tabs

test "a new character enters in the open chapter, and can be tied from their sheet" {
  tab = open_sample(8)
  add_characters(tab, [" Pike "])
  tab.click(portrait("Pike"))
  tab.click("Mara and Pike: Allies")
  tab.click("Lord Voss and Pike: Allies")
  expect tab.count(tie("Mara and Pike: allies")) == 1
  expect chart(tab) == [0, 2, 3, 6, 2, 0, 0, 1, 1, 4, 6, 0]
  tab.click("Previous chapter")
  expect not on_stage(tab).has("Pike")
  expect tab.is_visible("Pike is off stage in this chapter, so their ties sleep.")
  tab.click("Bring in from chapter 7")
  expect on_stage(tab).has("Pike")
}

test "a blank or repeated name is refused, with the reason" {
  tab = open_tab("/")
  tab.click("Add character")
  tab.click("Add to the cast")
  expect tab.is_visible("Give the character a name.")
  tab.type("Who enters in chapter 4?", "mara")
  tab.click("Add to the cast")
  expect tab.is_visible("Someone in this novel already has that name.")
  expect on_stage(tab).size == 8 and tab.is_disabled("Undo")
}

test "a new name shows everywhere, and one that's taken changes nothing" {
  tab = open_tab("/")
  tab.click(portrait("Corin"))
  tab.type("Name", "Ines")
  tab.press("enter")
  expect tab.is_visible("Someone in this novel already has that name.")
    and on_stage(tab).has("Corin")
  tab.type("Name", "Pike")
  tab.click(portrait("Mara"))
  expect tab.value("Name") == "Mara"
  tab.click("Back")
  expect tab.texts(css(".scene h3"))[0] == "Pike is caught between Ines and Lord Voss"
}

test "writing someone out leaves their earlier chapters as they were" {
  tab = open_tab("/")
  tab.click(portrait("Corin"))
  expect not tab.is_visible("Delete from the novel")
  tab.click("Write out from chapter 4")
  expect not on_stage(tab).has("Corin")
  expect chart(tab) == [0, 2, 3, 3, 0, 0, 0, 0, 0, 2, 3, 0]
}

test "someone can be deleted from where they first enter, and undo brings back their ties" {
  tab = open_tab("/")
  tab.click(portrait("Wren"))
  tab.click("turn to chapter 3")
  tab.click("Delete from the novel")
  expect not on_stage(tab).has("Wren") and tab.count(css("#verdict")) == 1
  expect chart(tab) == [0, 2, 3, 5, 2, 0, 0, 0, 0, 3, 5, 0]
  tab.click("Undo")
  expect chart(tab) == sample_chart
}

test "undoing an entrance closes that character's sheet" {
  tab = open_tab("/")
  add_characters(tab, ["Pike"])
  tab.click(portrait("Pike"))
  tab.click("Undo")
  expect tab.count(css("#verdict")) == 1
  add_characters(tab, ["Quill"])
  expect tab.count(css("#verdict")) == 1
}

test "Enter leaves the cursor in the name, and an undo replaces one that was refused" {
  tab = open_tab("/")
  tab.click(portrait("Corin"))
  tab.type("Name", "Pike")
  tab.press("enter")
  expect tab.is_focused("Name")
  tab.type("Name", "Ines")
  tab.press("enter")
  expect tab.count(css("#sheet [role=alert]")) == 1
  tab.click("Undo")
  expect tab.value("Name") == "Corin" and tab.count(css("#sheet [role=alert]")) == 0
}

// Pike is added in chapter 8 of ten, and then brought in from 2. His sheet is left open in 5.
fn bring_pike_in_early() -> BrowserTab {
  tab = open_tab("/")
  start_novel(tab, "Thaw", 10)
  turn_to(tab, 8)
  add_characters(tab, ["Pike"])
  tab.click(portrait("Pike"))
  turn_to(tab, 2)
  tab.click("Bring in from chapter 2")
  turn_to(tab, 5)
  tab
}

test "a sheet warns of a later entrance, even one that changes nothing at present" {
  tab = bring_pike_in_early()
  expect sheet_notes(tab) == ["Enters in chapter 2", "Enters in chapter 8"]
  expect tab.is_visible("A change here holds from chapter 5 until the next note, in chapter 8.")
  tab.click("Write out from chapter 5")
  expect tab.is_visible("On stage in chapters 2–4, 8–10.")
  expect sheet_notes(tab) == ["Enters in chapter 2", "Exits in chapter 5", "Enters in chapter 8"]
}

// One novel has a character for each way to note three chapters, whose name spells that out.
const marks: List<Text> = ["+", "-", "."]

fn every_course() -> List<Text> {
  marks.flat_map(one => marks.flat_map(two => marks.map(three => one + two + three)))
}

fn shelf_with_every_course() -> Text {
  courses = every_course()
  ids = List.filled_by(courses.size, id => Int(id))
  chapters = [0, 1, 2].map(at => Chapter {
    stage: Map.of(ids.filter(id => courses[id][at] != '.'), id => (id, courses[id][at] == '+')),
  })

  json.fill(
    `{"novels":[[0,{"title":"All","story":{"names":?,"chapters":?,"next_id":27}}]],"next_number":1}`,
    Map.of(ids, id => (id, courses[id])),
    chapters,
  )
}

test "whatever is noted of someone, their sheet lists it all, and says where a change would stop" {
  set_time_limit(4m)
  (tab, open) = (open_tab("/"), each(1, 2, 3))
  tab.store(:unsent, "novels", shelf_with_every_course())
  turn_to(tab, open)
  tab.click("Cast")
  for course in every_course() {
    tab.click("Open {course}")
    noted = [1, 2, 3].filter(at => course[at - 1] != '.')
    expect sheet_notes(tab)
      == noted.map(at => "{if course[at - 1] == '+' { "Enters" } else { "Exits" }} in chapter {at}")
    stop = noted.first_where(at => at > open).map(at => "until the next note, in chapter {at}")
    expect tab.texts(css("#reach"))
      == ["A change here holds from chapter {open} {stop else "to the end"}."]
    expect tab.count("Remove this note") == noted.count(at => at == open)
    tab.click("Back")
  }
}

test "a note turns to its chapter, and is removed there as one step of Undo" {
  tab = bring_pike_in_early()
  tab.click("Write out from chapter 5")
  tab.click("in chapter 8")
  expect tab.texts(css("#chapter-number")) == ["Chapter 8 of 10"]
  tab.click("Remove this note")
  expect tab.is_visible("On stage in chapters 2–4.")
  expect sheet_notes(tab) == ["Enters in chapter 2", "Exits in chapter 5"]
  tab.press("ctrl+z")
  expect tab.is_visible("On stage in chapters 2–4, 8–10.")
}

test "once a needless entrance is removed, an exit holds to the end" {
  tab = bring_pike_in_early()
  tab.click("in chapter 8")
  tab.click("Remove this note")
  expect tab.is_visible("On stage in chapters 2–10.")
  turn_to(tab, 5)
  expect tab.is_visible("A change here holds from chapter 5 to the end.")
  tab.click("Write out from chapter 5")
  expect tab.is_visible("On stage in chapters 2–4.")
}

test "someone whose only entrance is removed stays in the novel, with their ties" {
  tab = open_tab("/")
  tab.click(portrait("Wren"))
  tab.click("in chapter 3")
  tab.click("Remove this note")
  expect tab.is_visible("On stage in no chapter.")
    and tab.is_visible("No entrance or exit is noted.")
  expect chart(tab) == [0, 2, 3, 5, 2, 0, 0, 0, 0, 3, 5, 0]
  tab.click("Bring in from chapter 3")
  expect chart(tab) == sample_chart
}
