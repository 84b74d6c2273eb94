// Reads a saved text one novel at a time, for when it can't be read as a whole.
import json { Json, RawJson }
import ./library { Library, Numbered }
import ./novel { Novel }

// One novel's part of the text. Whatever is damaged in it is none.
pub data Entry { number: Size?, novel: Novel? }

// There are no entries if the text can't be told apart into novels.
pub data Salvage { entries: List<Entry> = [], next_number: Size? = none }

// The layout of a saved Library, with what's in it left unread.
data Outline { novels: List<RawJson>, next_number: RawJson? }
Outline is Json

// A label that this release doesn't know is damage, since skipping it would give another story.
pub fn read_whole(text: Str) -> Library? {
  json.decode_strict<Library>(text) catch _ { return none }
}

// The same goes for a file of one novel.
pub fn read_file(text: Str) -> Novel? {
  json.decode_strict<Novel>(text) catch _ { return none }
}

pub fn Salvage.of(text: Str) -> Salvage {
  // What's read of a novel depends on its own part of the text alone.
  claim if json.try_decode<Outline>(text) is some(parts) {
    identical(result.entries, parts.novels.map(read_entry))
  } else {
    result.entries.is_empty()
  }

  outline = json.try_decode<Outline>(text) else return Salvage {}
  Salvage {
    entries: outline.novels.map(read_entry),
    next_number: json.try_decode<Size>(outline.next_number?.text() else ""),
  }
}

fn read_entry(raw: RawJson) -> Entry {
  pair = json.try_decode<(RawJson, RawJson)>(raw.text())
  (number, saved) = pair else return Entry { number: none, novel: none }
  Entry { number: json.try_decode<Size>(number.text()), novel: read_novel(saved) }
}

// A story from the first release is mended only as part of a Library, which is the type that's
// saved.
fn read_novel(raw: RawJson) -> Novel? {
  alone = try read_whole(`{"next_number":1,"novels":[[0,` + raw.text() + `]]}`)
  alone.novels.get(0)
}

// A tab that was open before the damage may still hold a novel that can no longer be read.
pub fn Salvage.filled_from(self, held: Library?) -> Salvage {
  claim result.entries.size == @entries.size
  claim every at, entry in @entries { entry.novel is none or identical(result.entries[at], entry) }

  entries = @entries.map(entry => if entry.novel is none and entry.number is some(number) {
    Entry { number, novel: held?.novels.get(number) }
  } else {
    entry
  })

  Salvage { ..self, entries }
}

pub fn Salvage.sound(self) -> List<Numbered> {
  claim identical(result.map(it => it.novel), @entries.filter_map(entry => entry.novel))

  var sound = List<Numbered>()
  for entry in @entries {
    if entry.novel is some(found) { sound.push(Numbered { number: entry.number, novel: found }) }
  }

  sound
}

// How many novels couldn't be read, if they can be counted.
pub fn Salvage.unread(self) -> Size? {
  if @entries.is_empty() { none } else { @entries.count(entry => entry.novel is none) }
}

pub fn Salvage.library(self) -> Library? {
  claim (result is none) == every entry in @entries { entry.novel is none }

  // No sound novel is left off the shelf, and every other is counted as unread.
  claim if result is some(shelf) {
    identical(shelf.novels.values(), @entries.filter_map(entry => entry.novel))
      and @unread() == @entries.size - shelf.novels.size
  }

  sound = @sound()
  if sound.is_empty() { none } else { Library.restore(sound, @next_number else 0) }
}
