// The one text in the browser's storage that holds the novels, as this tab last read or wrote it.
import json
import ./rules/library { Library }
import ./rules/salvage { Salvage }
import ./rules/sample

// It's kept in `:unsent`, so that a writer's notes aren't lost if the browser is killed.
pub const key = "novels"

// What could be made of a text.
data Contents { library: Library? = none, is_damaged: Bool = false }

var text = Storage.get(:unsent, key)
var contents = read(@text, none)

pub live damaged_text = if @contents.is_damaged { @text } else { none }

// The novels that count as saved. The sample stands in while there are none.
pub fn novels() -> Library { @contents.library else Library(sample.salt_ledger()) }

pub fn is_out_of_date() -> Bool { Storage.get(:unsent, key) != @text }

// No tab removes the text, so if it has gone then the storage was cleared, perhaps to make room.
// A tab that has changes waiting goes on with the novels that they were made to.
pub fn read_again(has_changes_waiting: Bool) {
  @text = Storage.get(:unsent, key)
  if @text is not none or not has_changes_waiting { @contents = read(@text, @contents.library) }
}

// This writes over whatever is there, so it's only for `shelf` and `damage`, which look first.
// Gives false if there's no room.
pub fn overwrite(wanted: Library) -> Bool {
  encoded = json.encode(wanted)
  if not Storage.set(:unsent, key, encoded) { return false }
  (@text, @contents) = (encoded, Contents { library: wanted })
  true
}

// A tab goes on with the novels that it `knew`, where they can no longer be read.
fn read(saved: Text?, knew: Library?) -> Contents {
  found = saved else return Contents {}
  if salvage.read_whole(found) is some(whole) { return Contents { library: whole } }
  sound = Salvage.of(found).filled_from(knew).library()
  Contents { library: if sound is none { knew } else { sound }, is_damaged: true }
}
