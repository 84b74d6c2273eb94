// The keyboard shortcuts. The help lists the same table that the keys run.
import browser
import widgets/menus
import widgets/shortcuts { Keys }
import ./desk
import ./edits
import ./hand

pub table Command | label: Str           | keys: Keys {
  previous        | "Previous chapter"   | "left"
  next            | "Next chapter"       | "right"
  add             | "Add a character"    | "n"
  move            | "Move and select"    | "m"
  ally            | "Draw alliances"     | "a"
  feud            | "Draw feuds"         | "f"
  group           | "Group by loyalty"   | "g"
  undo            | "Undo"               | "mod+z"
  redo            | "Redo"               | "mod+shift+z"
  cancel          | "Cancel, or go back" | "escape"
  help            | "Help"               | "?"
}

pub live all = Command.all.map(id => shortcuts.Command { id, label: id.label, keys: id.keys })
pub var shows_help = false
var listener = shortcuts.Listener()

pub fn show_help(is_wanted: Bool) { @shows_help = is_wanted }

pub fn press(key: KeyEvent) {
  match (@listener.press(key, @all) else return) {
    :previous => desk.go_to(desk.at - 1)
    :next => desk.go_to(desk.at + 1)
    :add => if not edits.must_wait() { menus.open_menu("add-character") }
    :move => hand.pick_up(:move)
    :ally => hand.pick_up(:ally)
    :feud => hand.pick_up(:feud)
    :group => hand.group_by_loyalty(not hand.is_grouped)
    :undo => edits.undo()
    :redo => edits.redo()
    :cancel => if hand.is_busy { hand.let_go() } else { desk.select(none) }
    :help => show_help(true)
  }
}

// A browser may keep one history for all the page's fields, so its own undo and redo can be aimed
// at a field that has been left and saved. Those are stopped.
pub fn confine_undo(handle: EventHandle) {
  input = browser.event_of(handle)?.as<InputEvent>() else return
  if input.input_type is not ("historyUndo" | "historyRedo") { return }
  if input.target?.as<Element>()?.matches(":focus") != true { input.prevent_default() }
}
