import ./sample
import ./sketches { as_saved, book, shelf_of, with_each_label_spoiled }

// What may befall a novel's text, and still leave it apart from the others.
table Fate  | was: Str           | now: Str {
  untouched | `"Eve"`            | `"Eve"`
  mistyped  | `"Eve"`            | "7"
  nulled    | `"Eve"`            | "null"
  vast      | `"Eve"`            | "1e999"
  blanked   | `"Eve"`            | `" "`
  unlawful  | `"next_id":1`      | `"next_id":0`
  repeated  | `"next_id":1`      | `"next_id":1,"next_id":1`
  storyless | `"story"`          | `"stoxy"`
  too_new   | `"stet_version":2` | `"stet_version":99`
}

table Number | text: Str {
  zero       | "0"
  one        | "1"
  five       | "5"
  negative   | "-1"
  greatest   | "9223372036854775807"
  word       | `"x"`
}

test "just the sound novels are read, whatever befalls the others and the numbers" (
  saved: List<(Number, Fate)>,
  next: Number,
) {
  var entries = List<Text>(), sound = List<Novel>()
  for place, (number, fate) in saved {
    written = book("]],[\"{place}")
    entries.push("[{number.text},{as_saved(written).replace(fate.was, fate.now)}]")
    if fate == :untouched { sound.push(written) }
  }

  found = Salvage.of(shelf_of(entries, next.text))
  expect found.unread() == if saved.is_empty() { none } else { saved.size - sound.size }
  expect found.library()?.novels.values() == if sound.is_empty() { none } else { sound }
  var shelf = found.library() else return
  _ = shelf.add(book("Thaw"))
  expect json.try_decode<Library>(json.encode(shelf)) == shelf
}

test "whichever label is spoiled in a novel of any release, just that novel is unread" {
  whole = as_saved(sample.salt_ledger()).replace(`"stet_version":2,`, each(`"stet_version":2,`, ""))
  read = Salvage.of(shelf_of(["[0,{whole}]"], "1"))
  expect read.sound().map(it => it.novel) == [sample.salt_ledger()]
  for spoiled in with_each_label_spoiled(whole) {
    found = Salvage.of(shelf_of(["[0,{spoiled}]", "[1,{as_saved(book("Brine"))}]"], "2"))
    expect found.sound().map(it => it.novel.title) == ["Brine"] and found.unread() == 1
  }
}

test "a sound novel keeps its number, and a damaged one's isn't given out again" {
  text = shelf_of([json.encode((1, book("Brine"))), "[2,7]", "null"], "3")
  var shelf = Salvage.of(text).library() else panic("Brine is sound")
  expect shelf.novels.keys() == [1] and Salvage.of(text).unread() == 2
  expect shelf.add(book("Thaw")) == 3
}

test "damage that's nested deeply costs only its own novel" {
  deep = "[0,{"[".repeat(5000)}{"]".repeat(5000)}]"
  found = Salvage.of(shelf_of([deep, json.encode((1, sample.salt_ledger()))], "2"))
  expect found.sound().map(it => it.novel) == [sample.salt_ledger()] and found.unread() == 1
}

test "a text that's cut short anywhere has no novels, and no count" {
  text = shelf_of([json.encode((0, book("Brine"))), json.encode((1, book("Cinder")))], "2")
  for size in 0..text.size {
    expect Salvage.of(text[..size]).library() is none and Salvage.of(text[..size]).unread() is none
  }
}

test "a novel from the first release is mended, even beside a damaged one" {
  twins = `[0,{"title":"Twins","story":{"names":[[0,"Ada"],[1,"ada"]],"next_id":2}}]`
  found = Salvage.of(shelf_of([twins, "[1,7]"], "2"))
  expect found.sound().flat_map(it => it.novel.story.names.values()) == ["Ada", "ada?"]
}

test "what the page saves is read whole" (title: Text) {
  var shelf = Library(sample.salt_ledger())
  _ = shelf.add(book(title))
  expect read_whole(json.encode(shelf)) == shelf
}
