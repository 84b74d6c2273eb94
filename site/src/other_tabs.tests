import json
import test_tabs { BrowserTab, css, open_tab }
import ./rules/sketches { book }
import ./views/helpers {
  add_characters, choose_for_novel, delete_open_novel, on_stage, overruled, portrait, saved_text,
  start_novel, tie, turn_to,
}

with test_tabs

test "two tabs work on two novels without losing either's changes" {
  (first, second) = (open_tab("/"), open_tab("/"))
  start_novel(second, "Thaw", 3)
  add_characters(first, ["Pike"])
  add_characters(second, ["Ada"])
  choose_for_novel(first, "Thaw")
  choose_for_novel(second, "The Salt Ledger")
  turn_to(second, 4)
  expect on_stage(first) == ["Ada"] and on_stage(second).has("Pike")
}

test "a change is either saved or told of, even in a tab that missed another's save" {
  tab = open_tab("/")
  start_novel(tab, "Brine", 3)
  add_characters(tab, ["Ada"])
  is_deleted = each(false, true)
  var theirs = json.decode<Library>(saved_text(tab))
  if is_deleted { theirs.remove(1) } else { theirs.update(1, book("Brine")) }
  tab.store(:unsent, "novels", json.encode(theirs), is_heard: false)
  add_characters(tab, ["Bram"])
  deed = if is_deleted { "deleted" } else { "changed" }
  expect tab.texts(css(".toast")) == ["Another tab {deed} “Brine”, {overruled} ×"]
  expect saved_text(tab) == json.encode(theirs) and not on_stage(tab).has("Bram")
}

test "a character's sheet closes when another tab deletes their novel" {
  first = open_tab("/")
  start_novel(first, "Thaw", 3)
  add_characters(first, ["Ada"])
  first.click(portrait("Ada"))
  expect first.count(css("#sheet")) == 1
  delete_open_novel(open_tab("/"))
  expect first.texts(css("#novel-menu")) == ["The Salt Ledger"] and first.count(css("#sheet")) == 0
}

type Unfinished = person | tie | trial | pen | title | name | renaming | undo

fn begin(tab: BrowserTab, work: Unfinished) {
  match work {
    :person => tab.click(portrait("Mara"))
    :tie => tab.click(tie("Mara and Tobias: allies"))
    :trial => tab.click("Try it")
    :pen => {
      tab.click("Feud")
      tab.click(portrait("Mara"))
    }
    :title => tab.type("Chapter title", "Masks")
    :name => {
      tab.click(portrait("Mara"))
      tab.type("Name", "Pike")
    }
    :renaming => {
      choose_for_novel(tab, "Rename…")
      tab.type("Title", "Brine")
    }
    :undo => add_characters(tab, ["Pike"])
  }
}

// The two novels are alike, so nothing is dropped just because it has no match in the other.
test "nothing that was begun in a deleted novel carries over to the one that takes its place" {
  set_time_limit(3m)
  work = each(Unfinished.all)
  first = open_tab("/")
  choose_for_novel(first, "Add a fresh sample")
  begin(first, work)
  second = open_tab("/")
  delete_open_novel(second)
  if work == :pen { second.click("Feud") }
  if work == :renaming { choose_for_novel(second, "Rename…") }
  expect first.screen() == second.screen()
}
