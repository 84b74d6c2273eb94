import test_tabs { BrowserTab, css, open_tab }
import ./views/helpers {
  add_characters, choose_for_chapter, draw, findings, on_stage, portrait, turn_to,
}

with test_tabs

type Edit =
  | draw
  | end_tie
  | add
  | write_out
  | remove_entrance
  | retitle
  | insert_before
  | insert_after
  | remove
  | keep

fn make(tab: BrowserTab, change: Edit) {
  match change {
    :draw => draw(tab, "Feud", "Mara", "Tobias")
    :end_tie => on_sheet(tab, "Mara and Tobias: No tie")
    :add => add_characters(tab, ["Pike"])
    :write_out => on_sheet(tab, "Write out from chapter 4")
    :remove_entrance => on_sheet(tab, "Remove this note", name: "Pike")
    :retitle => {
      tab.type("Chapter title", "Embers")
      tab.press("enter")
    }
    :insert_before => choose_for_chapter(tab, "Insert a chapter before")
    :insert_after => choose_for_chapter(tab, "Insert a chapter after")
    :remove => choose_for_chapter(tab, "Remove this chapter")
    :keep => {
      tab.click("Try it")
      tab.click("Keep it from chapter 4")
    }
  }
}

fn on_sheet(tab: BrowserTab, button: Str, name: Str = "Mara") {
  tab.click(portrait(name))
  tab.click(button)
  tab.click("Back")
}

fn as_read(tab: BrowserTab, chapter: Int) -> List<Text> {
  turn_to(tab, chapter)
  findings(tab) + on_stage(tab) + [tab.value("Chapter title")]
}

test "each kind of change shows where it's made, and the chapters before it read as they did" {
  set_time_limit(4m)
  tab = open_tab("/")
  change = each(Edit.all)
  if change == :remove_entrance { make(tab, :add) }
  before = [1, 2, 3, 4, 5].map(chapter => as_read(tab, chapter))
  turn_to(tab, 4)
  make(tab, change)
  first_changed = if change == :insert_after { 5 } else { 4 }
  for chapter in 1..=first_changed {
    expect (as_read(tab, chapter) == before[chapter - 1]) == (chapter < first_changed)
  }
}

// The fields that have no button to save them.
table Field | label: Str {
  title     | "Chapter title"
  name      | "Name"
}

type Leaving = enter | tab_key | click | reload | hide | close

fn open_with_sheet() -> BrowserTab {
  tab = open_tab("/")
  tab.click(css(".portrait:first-of-type"))
  tab
}

test "what's typed in a field is saved, however the writer leaves it" {
  set_time_limit(3m)
  (field, leaving) = (each(Field.all), each(Leaving.all))
  tab = open_with_sheet()
  expect tab.count(css("input:not([type=checkbox])")) == Field.all.size
  tab.type(field.label, "Pike the Elder ")
  match leaving {
    :enter => tab.press("enter")
    :tab_key => tab.press("tab")
    :click => tab.click("Back")
    :reload => tab.reload()
    :hide => tab.hide()
    :close => tab.close()
  }

  expect open_with_sheet().value(field.label) == "Pike the Elder"
}
