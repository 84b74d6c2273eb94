import test_tabs { BrowserTab, css, open_blank_tab, open_tab }
import ./views/helpers { chart, choose_for_chapter, in_window, open_sample, portrait, tie, turn_to }

with test_tabs

fn point_at_share(tab: BrowserTab, x: F64, y: F64) {
  board = tab.bounding_box(css("#board"))
  tab.point_at(css("#board"), board.width * x, board.height * y)
}

// Picks Mara up from her spot in the sample, and holds her over the middle of the top.
fn hold_mara(tab: BrowserTab) {
  point_at_share(tab, 0.34, 0.14)
  tab.pointer_down()
  point_at_share(tab, 0.4, 0.2)
  point_at_share(tab, 0.5, 0.25)
}

fn line_from_mara_to_voss(tab: BrowserTab) -> Text? {
  tab.attribute(css(`.tie[aria-label="Mara and Lord Voss: enemies"] + .thread`), "d")
}

test "two clicks with a pen draw a tie, from the open chapter on" {
  tab = open_sample(8)
  tab.click("Ally")
  tab.click(portrait("Mara"))
  expect tab.is_visible("Now choose who Mara becomes allies with.")
  tab.click(portrait("Sable"))
  expect tab.count(tie("Mara and Sable: allies")) == 1
  expect chart(tab) == [0, 2, 3, 6, 2, 0, 0, 2, 2, 5, 6, 0]
}

test "a half-drawn tie is dropped by a second click, another tool or another chapter" {
  tab = open_tab("/")
  tab.click("Feud")
  tab.click(portrait("Mara"))
  tab.click(each(portrait("Mara"), "Ally", "Next chapter"))
  tab.click(portrait("Sable"))
  expect tab.is_disabled("Undo") and tab.has_text(css("#hint"), "Now choose who Sable")
}

test "a drag with a pen draws a tie, unless it lands on nobody" {
  tab = in_window(open_tab("/"), 1400, 900)
  tab.click("Feud")
  hold_mara(tab)
  expect tab.count(css(".sketch")) == 1
  tab.pointer_up()
  expect tab.is_disabled("Undo") and tab.count(css(".sketch")) == 0
  tab.drag(portrait("Mara"), portrait("Tobias"))
  expect tab.count(tie("Mara and Tobias: enemies")) == 1
  expect tab.has_text(css("#hint"), "Drag between two characters")
}

test "a portrait is moved as one step, and its ties follow" {
  tab = in_window(open_tab("/"), 1400, 900)
  hold_mara(tab)
  expect line_from_mara_to_voss(tab) == "M 50.0 25.0 L 68.0 14.0"
  tab.pointer_up()
  expect line_from_mara_to_voss(tab) == "M 50.0 25.0 L 68.0 14.0"
    and tab.count(css("#verdict")) == 1
  tab.click("Undo")
  expect line_from_mara_to_voss(tab) == "M 34.0 14.0 L 68.0 14.0" and tab.is_disabled("Undo")
}

test "Escape puts back a portrait that's being moved" {
  tab = in_window(open_tab("/"), 1400, 900)
  hold_mara(tab)
  tab.press("escape")
  tab.pointer_up()
  expect line_from_mara_to_voss(tab) == "M 34.0 14.0 L 68.0 14.0" and tab.is_disabled("Undo")
}

test "a finger can tap and draw, and a touch that's interrupted draws nothing" {
  tab = open_blank_tab()
  tab.add_touch_screen()
  tab.visit("/")
  tab.resize(390, 800)
  tab.tap("Feud")
  tab.tap(portrait("Mara"))
  tab.tap(portrait("Sable"))
  expect tab.count(tie("Mara and Sable: enemies")) == 1

  is_interrupted = each(false, true)
  tab.finger_down(portrait("Mara"), 20.0, 20.0)
  tab.finger_move(portrait("Corin"), 20.0, 20.0)
  tab.finger_move(portrait("Wren"), 20.0, 20.0)
  if is_interrupted { tab.cancel_touch() } else { tab.finger_up() }
  expect tab.count(tie("Mara and Wren: enemies")) == if is_interrupted { 0 } else { 1 }
  expect tab.count(css(".sketch")) == 0
}

test "grouping by loyalty rearranges the board, and leaves the writer's own layout as it was" {
  tab = in_window(open_tab("/"), 1400, 900)
  turn_to(tab, 8)
  tab.click("Group by loyalty")
  expect tab.bounding_box(portrait("Wren")).x < tab.bounding_box(portrait("Corin")).x
  tab.drag(portrait("Mara"), portrait("Sable"))
  tab.press_in(portrait("Mara"), "shift+down")
  tab.click("Group by loyalty")
  expect line_from_mara_to_voss(tab) == "M 34.0 14.0 L 68.0 14.0" and tab.is_disabled("Undo")
}

test "a tie can be dragged straight after a title has been typed" {
  tab = in_window(open_tab("/"), 1400, 900)
  tab.click("Feud")
  tab.type("Chapter title", "Masks")
  tab.drag(portrait("Mara"), portrait("Tobias"))
  expect tab.count(tie("Mara and Tobias: enemies")) == 1
}

type Gesture = move | drag_tie | click_tie

test "every gesture does its work when it's also what leaves a field" {
  set_time_limit(3m)
  (field, gesture) = (each("Chapter title", "Name"), each(Gesture.all))
  tab = in_window(open_tab("/"), 1400, 900)
  tab.click(portrait("Wren"))
  if gesture != :move { tab.click("Feud") }
  if gesture == :click_tie { tab.click(portrait("Mara")) }
  tab.type(field, "Pike")
  match gesture {
    :move => {
      hold_mara(tab)
      tab.pointer_up()
    }
    :drag_tie => tab.drag(portrait("Mara"), portrait("Tobias"))
    :click_tie => tab.click(portrait("Tobias"))
  }

  expect (line_from_mara_to_voss(tab) == "M 50.0 25.0 L 68.0 14.0") == (gesture == :move)
  expect (tab.count(tie("Mara and Tobias: enemies")) == 1) == (gesture != :move)
  tab.click("Undo")
  expect tab.value(field) == "Pike" and tab.is_enabled("Undo")
}

test "a half-drawn tie is dropped when its chapter's web changes, or another takes its place" {
  tab = open_sample(8)
  tab.click(portrait("Mara"))
  tab.click("Feud")
  tab.click(portrait("Mara"))
  expect tab.has_text(css("#hint"), "Now choose who Mara")
  if each(true, false) {
    tab.click("Mara and Wren: Allies")
  } else {
    choose_for_chapter(tab, "Insert a chapter before")
  }

  expect tab.has_text(css("#hint"), "Drag between")
}

test "a portrait can be moved with the keys alone" {
  tab = open_tab("/")
  tab.press_in(portrait("Mara"), "shift+down")
  expect line_from_mara_to_voss(tab) == "M 34.0 18.0 L 68.0 14.0"
}

// Where each portrait is, in percent of the board.
fn drawn_spots(tab: BrowserTab) -> List<(F64, F64)> {
  board = tab.bounding_box(css("#board"))
  tab.bounding_boxes(css(".portrait")).map(
    box => (
      ((box.x + box.width / 2.0 - board.x) * 100.0 / board.width).round(),
      ((box.y + box.height / 2.0 - board.y) * 100.0 / board.height).round(),
    )
  )
}

test "the keys take a portrait to any corner that a drag can, and move nothing else" {
  set_time_limit(3m)
  (across, x) = each(("left", 0.01), ("right", 0.99))
  (along, y) = each(("up", 0.01), ("down", 0.99))
  tab = in_window(open_tab("/"), 1400, 900)
  hold_mara(tab)
  point_at_share(tab, x, y)
  tab.pointer_up()
  dragged = drawn_spots(tab)
  tab.click("Undo")
  expect drawn_spots(tab) != dragged
  tab.focus(portrait("Mara"))
  for _ in 0..20 {
    tab.press("shift+{across}")
    tab.press("shift+{along}")
  }

  expect drawn_spots(tab) == dragged and tab.texts(css("#chapter-number")) == ["Chapter 4 of 12"]
}
