// The novels that are saved in this browser, and which of them is open in this tab.
import json { Json }
import storage
import extra/undo
import ./rules/novel { Novel }
import ./rules/sample

type Shelf { novels: Map<Int, Novel>, next_number: Int }
  claim @novels.size >= 1

Shelf is Json

// A writer's notes shouldn't be lost if the browser is killed, which is what `:unsent` is for.
// Undo is cleared when another tab saves, since it would erase that tab's work.
live store =
  storage.slot("novels", first_shelf(), area: :unsent, on.outside_change: @history.clear())

var history = undo.History<Novel>.new(max_steps: 200)

pub live number = @store.value.novels.key_at(0)
pub live current = @store.value.novels[@number]
pub live can_undo = @history.can_undo()
pub live can_redo = @history.can_redo()

fn first_shelf() -> Shelf {
  Shelf { novels: Map.of_pairs([(0, sample.salt_ledger())]), next_number: 1 }
}

// Saves a changed copy of the open novel, as one step that can be undone.
pub fn save(changed: Novel) {
  if changed == @current { return }
  @history.record(@current)
  write(changed)
}

pub fn undo() {
  var restored = copy @current
  if @history.undo(edit restored) { write(restored) }
}

pub fn redo() {
  var restored = copy @current
  if @history.redo(edit restored) { write(restored) }
}

fn write(changed: Novel) {
  place = @number
  @store.change(shelf => shelf.novels[place] = changed)
}
