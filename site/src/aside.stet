// Copies of the saved texts that couldn't be read. Each has a key of its own, so more damage
// can't reach it. Earlier releases used the same keys.
import storage
import ./rules/salvage

const prefix = "novels.unread"

// Here an earlier release put a text whose unknown fields it had skipped. One that had only been
// mended went here too, and that isn't offered.
const replaced = "novels.replaced"

pub var texts = read_all()

live other_tabs = storage.watch(prefix, on.outside_change: read_again())

fn read_again() { @texts = read_all() }

fn keys() -> List<Text> {
  var found =
    Storage.keys(:unsent).filter(key => key.starts_with(prefix)).sorted_by(key => key.size)
  if Storage.get(:unsent, replaced) is some(text) and salvage.read_whole(text) is none {
    found.push(replaced)
  }

  found
}

fn read_all() -> Set<Text> { Set.of(keys().filter_map(key => Storage.get(:unsent, key))) }

// If there's no room for a copy, the shelf won't save over the text, so it's safe where it is.
pub fn keep(text: Str) {
  // It writes the text as it is, and never over another.
  claim before Storage.set(area, key, value) {
    value == text and last Storage.get(area, key) returned none
  }

  if not read_all().has(text) {
    var free: Text = prefix, number = 1
    while Storage.get(:unsent, free) is not none {
      number += 1
      free = "{prefix}.{number}"
    }

    _ = Storage.set(:unsent, free, text)
  }

  read_again()
}

pub fn discard(text: Str) {
  // No other text goes with it.
  claim before Storage.set(area, key, _) { last Storage.get(area, key) returned some(text) }

  for key in keys() {
    if Storage.get(:unsent, key) == text { _ = Storage.set(:unsent, key, none) }
  }

  read_again()
}
