// The novels that are saved in this browser, and which of them is open in this tab.
import json { Json }
import storage
import extra/undo
import ./aside
import ./rules/library { Library }
import ./rules/novel { Novel }
import ./rules/salvage { Salvage }
import ./rules/sample

const key = "novels"

// Where the next visit starts. Each open tab keeps its own place.
pub data Bookmark { novel: Int, chapter: Size }
Bookmark is Json

// A writer's notes shouldn't be lost if the browser is killed, which is what `:unsent` is for.
live store = storage.slot(
  key,
  Library(sample.salt_ledger()),
  from_text: salvage.read_whole,
  area: :unsent,
  on.outside_change: drop_stale_history(),
)

live saved_bookmark = storage.slot(
  "bookmark",
  Bookmark { novel: 0, chapter: sample.opening_chapter },
  shows_notice: false,
)

pub live bookmark = @saved_bookmark.value

var wanted_number = @bookmark.novel
var history = undo.History<Novel>.new(max_steps: 200)

// The novel that the history leads up to, with its number.
var last_written: (Int, Novel)? = none

// The saved text, if the store can't read it.
var damaged_text: Text? = none

// The sound novels in that text, which stand in for the store's own until the next change.
var salvaged: Library? = none

live other_tabs = storage.watch(key, on.outside_change: hear_other_tab())

task look_on_opening { look_for_damage() }

live held = @salvaged else @store.value
pub live novels = @held.novels
pub live number = if @novels.has(@wanted_number) { @wanted_number } else { @novels.key_at(0) }
pub live current = @novels[@number]
pub live can_undo = @history.can_undo()
pub live can_redo = @history.can_redo()

// A damaged text is offered even if there was no room to set it aside.
pub live unread_texts = if @damaged_text is some(text) and not aside.texts.has(text) {
  aside.texts.keys() + [text]
} else {
  aside.texts.keys()
}

pub fn mark(chapter: Size) { @saved_bookmark.set(Bookmark { novel: @number, chapter }) }

pub fn open(wanted: Int) {
  @wanted_number = wanted
  @history.clear()
}

pub fn add(added: Novel) -> Int {
  prepare_to_change()
  @store.change(it => it.add(added))
}

pub fn remove(unwanted: Int) {
  prepare_to_change()
  @store.change(it => it.remove(unwanted))
}

// If the text is still the saved one, the novels on the shelf take its place first. Gives false,
// and discards nothing, if there's no room for that.
pub fn discard(text: Str) -> Bool {
  look_for_damage()
  if @damaged_text == text and not Storage.set(:unsent, key, json.encode(@held)) { return false }
  aside.discard(text)
  look_for_damage()
  true
}

// Saves a changed copy of the open novel, as one step that can be undone. Every change comes
// through here, so one that has no claim of its own still can't reach back before chapter `at`.
pub fn save(changed: Novel, at: Size) {
  if changed.story.chapters[..at] != @current.story.chapters[..at] {
    panic("a change never affects earlier chapters")
  }

  if changed == @current { return }
  @history.record(@current)
  write(changed)
}

pub fn undo() {
  var restored = copy @current
  if @history.undo(edit restored) { write(restored) }
}

pub fn redo() {
  var restored = copy @current
  if @history.redo(edit restored) { write(restored) }
}

fn write(changed: Novel) {
  place = @number
  @last_written = (place, changed)
  prepare_to_change()
  @store.change(it => it.update(place, changed))
}

// A change has to start from the sound novels, even in a tab that hasn't yet heard of the damage.
fn prepare_to_change() {
  look_for_damage()
  if @salvaged.take() is some(sound) { @store.set(sound) }
}

fn hear_other_tab() {
  look_for_damage()
  drop_stale_history()
}

fn look_for_damage() {
  @store.read_again()
  found = if @store.is_unreadable { Storage.get(:unsent, key) } else { none }
  if found is some(text) { aside.keep(text) }
  if found == @damaged_text { return }
  known = if @salvaged is none { @store.found } else { @salvaged }
  @salvaged = if found is some(text) { Salvage.of(text).filled_from(known).library() } else { none }
  @damaged_text = found
}

// Once another tab has changed the open novel, an undo would erase that tab's work.
fn drop_stale_history() {
  if @last_written != (@number, @current) { @history.clear() }
}
