import test_tabs { BrowserTab, css, open_tab }
import ./views/helpers { add_characters, choose_for_novel, portrait, start_novel }

with test_tabs

fn delete_open_novel(tab: BrowserTab) {
  choose_for_novel(tab, "Delete this novel…")
  tab.click("Delete")
}

test "a character's sheet closes when another tab deletes their novel" {
  first = open_tab("/")
  start_novel(first, "Thaw", 3)
  add_characters(first, ["Ada"])
  first.click(portrait("Ada"))
  expect first.count(css("#sheet")) == 1
  delete_open_novel(open_tab("/"))
  expect first.texts(css("#novel-menu")) == ["The Salt Ledger"] and first.count(css("#sheet")) == 0
}
