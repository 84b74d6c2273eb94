import test_tabs { open_tab }
import ./views/helpers {
  add_characters, chart, draw, is_warned, on_stage, open_file, open_with_ada_waiting, saved_file,
  start_novel, titles,
}

with test_tabs

test "the writer is told if a change can't be saved" {
  tab = open_tab("/")
  tab.set_storage_full(true)
  add_characters(tab, ["Pike"])
  expect is_warned(tab)
}

test "each change that can't be saved brings the warning back, and it goes once they're saved" {
  tab = open_with_ada_waiting()
  add_characters(tab, ["Bram"])
  expect is_warned(tab)
  tab.set_storage_full(false)
  add_characters(tab, ["Cleo"])
  expect not is_warned(tab)
  tab.reload()
  expect on_stage(tab) == ["Ada", "Bram", "Cleo"]
}

test "Undo takes the warning away with the only change that's waiting, and Redo brings both back" {
  tab = open_tab("/")
  start_novel(tab, "Brine", 3)
  add_characters(tab, ["Ada"])
  tab.set_storage_full(true)
  add_characters(tab, ["Bram"])
  expect is_warned(tab)
  tab.click("Undo")
  expect on_stage(tab) == ["Ada"] and not is_warned(tab)
  tab.click("Redo")
  expect on_stage(tab) == ["Ada", "Bram"] and is_warned(tab)
}

test "a trial that's kept with no room brings the warning, and can be rescued in a file" {
  set_time_limit(2m)
  tab = open_tab("/")
  start_novel(tab, "Brine", 3)
  add_characters(tab, ["Ada", "Bram", "Cleo"])
  for friend in ["Bram", "Cleo"] { draw(tab, "Ally", "Ada", friend) }
  tab.set_storage_full(true)
  tab.click("Try it: Bram and Cleo become enemies.")
  expect not is_warned(tab)
  tab.click("Keep it from chapter 1")
  expect is_warned(tab) and chart(tab) == [1, 1, 1]
  file = saved_file(tab)
  tab.reload()
  expect chart(tab) == [0, 0, 0]
  tab.set_storage_full(false)
  open_file(tab, file)
  expect titles(tab) == ["The Salt Ledger", "Brine", "Brine"] and chart(tab) == [1, 1, 1]
}
