import test_tabs { css, open_tab }
import ./rules/sketches { sample_chart }
import ./views/helpers {
  add_characters, chart, choose_for_novel, delete_open_novel, on_stage, portrait, start_novel,
  turn_to,
}

with test_tabs

test "Undo keeps the last 200 steps" {
  set_time_limit(4m)
  tab = open_tab("/")
  tab.press_in(portrait("Mara"), "shift+right")
  for _ in 0..100 {
    tab.press("shift+down")
    tab.press("shift+up")
  }

  for _ in 0..200 {
    expect tab.is_enabled("Undo")
    tab.click("Undo")
  }

  expect tab.is_disabled("Undo")
  expect tab.attribute(portrait("Mara"), "style") == "left: 38%; top: 14%;"
}

test "undo and the selection don't carry over to another novel" {
  tab = open_tab("/")
  start_novel(tab, "Thaw", 3)
  add_characters(tab, ["Ada"])
  tab.click(portrait("Ada"))
  choose_for_novel(tab, "The Salt Ledger")
  expect tab.is_disabled("Undo") and tab.count(css("#verdict")) == 1
  expect chart(tab) == sample_chart
}

test "a deleted character can be brought back after another tab has worked on another novel" {
  (first, second) = (open_tab("/"), open_tab("/"))
  start_novel(second, "Thaw", 3)
  turn_to(first, 1)
  first.click(portrait("Mara"))
  first.click("Delete from the novel")
  add_characters(second, ["Ada"])
  expect first.is_enabled("Undo")
  first.click("Undo")
  expect on_stage(first).has("Mara") and on_stage(second) == ["Ada"]
}

type Work = add_character | rename | delete | add_novel

test "Undo and Redo are lost just when they would erase what another tab did" {
  set_time_limit(3m)
  (work, is_same_novel) = (each(Work.all), each(true, false))
  (first, second) = (open_tab("/"), open_tab("/"))
  add_characters(first, ["Pike", "Quill"])
  first.click("Undo")
  if not is_same_novel { start_novel(second, "Thaw", 3) }
  match work {
    :add_character => add_characters(second, ["Ada"])
    :rename => {
      choose_for_novel(second, "Rename…")
      second.type("Title", "Brine")
      second.click("Rename")
    }
    :delete => delete_open_novel(second)
    :add_novel => start_novel(second, "Frost", 3)
  }

  is_touched = is_same_novel and work != :add_novel
  expect first.is_disabled("Undo") == is_touched and first.is_disabled("Redo") == is_touched
}
