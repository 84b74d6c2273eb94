// Makes changes to the open novel, as steps that Undo and Redo can go back and forth through.
import extra/undo
import ./rules/novel { Novel }
import ./shelf

var steps = undo.History<Novel>.new(max_steps: 200)

// The novel that the steps lead up to, with its number.
var latest: (Int, Novel)? = none

pub live can_undo = @steps.can_undo()
pub live can_redo = @steps.can_redo()

// Saves a changed copy of the open novel, as one step that can be undone. Every change comes
// through here, so one that has no claim of its own still can't reach back before chapter `at`.
pub fn commit(changed: Novel, at: Size) {
  if changed.story.chapters[..at] != shelf.current.story.chapters[..at] {
    panic("a change never affects earlier chapters")
  }

  if changed == shelf.current { return }
  @steps.record(shelf.current)
  arrive_at(changed)
}

pub fn undo() {
  var restored = copy shelf.current
  if @steps.undo(edit restored) { arrive_at(restored) }
}

pub fn redo() {
  var restored = copy shelf.current
  if @steps.redo(edit restored) { arrive_at(restored) }
}

pub fn clear() { @steps.clear() }

// Once another tab has changed the open novel, an undo would erase that tab's work.
pub fn clear_if_stale() {
  if @latest != (shelf.number, shelf.current) { clear() }
}

fn arrive_at(version: Novel) {
  @latest = (shelf.number, version)
  shelf.replace_current(version)
}
