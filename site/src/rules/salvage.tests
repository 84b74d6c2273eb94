import ./sample
import ./sketches { Fate, as_saved, book, entry_of, shelf_of, with_each_label_spoiled }

table Number | text: Str {
  zero       | "0"
  one        | "1"
  five       | "5"
  negative   | "-1"
  greatest   | "9223372036854775807"
  word       | `"x"`
}

test "just the sound novels are read, whatever befalls the others and the numbers" (
  saved: List<(Number, Fate)>,
  next: Number,
) {
  var entries = List<Text>(), sound = List<Novel>()
  for index, (number, fate) in saved {
    title = "]],[\"{index}"
    entries.push(entry_of(number.text, title, fate))
    if fate == :untouched { sound.push(book(title)) }
  }

  found = Salvage.of(shelf_of(entries, next.text))
  expect found.unread() == if saved.is_empty() { none } else { saved.size - sound.size }
  expect found.library()?.novels.values() == if sound.is_empty() { none } else { sound }
  var shelf = found.library() else return
  _ = shelf.add(book("Thaw"))
  expect json.try_decode<Library>(json.encode(shelf)) == shelf
}

test "whichever label is spoiled in a novel of any release, just that novel is unread" {
  whole = as_saved(sample.salt_ledger()).replace(`"stet_version":2,`, each(`"stet_version":2,`, ""))
  read = Salvage.of(shelf_of(["[0,{whole}]"], "1"))
  expect read.sound().map(it => it.novel) == [sample.salt_ledger()]
  for spoiled in with_each_label_spoiled(whole) {
    found = Salvage.of(shelf_of(["[0,{spoiled}]", "[1,{as_saved(book("Brine"))}]"], "2"))
    expect found.sound().map(it => it.novel.title) == ["Brine"] and found.unread() == 1
  }
}

test "a sound novel keeps its number, and a damaged one's isn't given out again" {
  text = shelf_of([json.encode((1, book("Brine"))), "[2,7]", "null"], "3")
  var shelf = Salvage.of(text).library() else panic("Brine is sound")
  expect shelf.novels.keys() == [1] and Salvage.of(text).unread() == 2
  expect shelf.add(book("Thaw")) == 3
}

test "damage that's nested deeply costs only its own novel" {
  deep = "[0,{"[".repeat(5000)}{"]".repeat(5000)}]"
  found = Salvage.of(shelf_of([deep, json.encode((1, sample.salt_ledger()))], "2"))
  expect found.sound().map(it => it.novel) == [sample.salt_ledger()] and found.unread() == 1
}

test "a text that's cut short anywhere has no novels, and no count" {
  text = shelf_of([json.encode((0, book("Brine"))), json.encode((1, book("Cinder")))], "2")
  for size in 0..text.size {
    expect Salvage.of(text[..size]).library() is none and Salvage.of(text[..size]).unread() is none
  }
}

test "a novel from the first release is mended, even beside a damaged one" {
  twins = `[0,{"title":"Twins","story":{"names":[[0,"Ada"],[1,"ada"]],"next_id":2}}]`
  found = Salvage.of(shelf_of([twins, "[1,7]"], "2"))
  expect found.sound().flat_map(it => it.novel.story.names.values()) == ["Ada", "ada?"]
}

test "what the page saves is read whole" (title: Text) {
  var shelf = Library(sample.salt_ledger())
  _ = shelf.add(book(title))
  expect read_whole(json.encode(shelf)) == shelf
}
