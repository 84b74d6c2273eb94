// Short ways for tests to write a web or a saved shelf.
import json
import ./chapter { Stance }
import ./library { Library }
import ./novel { Novel }
import ./web { Bond, Pair, Ties, Web }

// The sample's tension in each chapter, as counted by hand.
pub const sample_chart: List<Int> = [0, 2, 3, 6, 2, 0, 0, 0, 0, 3, 5, 0]

// In "1+2 2-3", 1 and 2 are allies, and 2 and 3 are enemies.
pub fn ties_of(sketch: Str) -> Ties {
  var ties = Map<Pair, Bond>()
  for word in sketch.words() {
    pair = Pair.of(Int(word[0] - '0'), Int(word[2] - '0'))
    ties[pair] = if word[1] == '+' { :allies } else { :enemies }
  }

  ties
}

// Ada, Bram, Cleo and Dov are 0 to 3. The first `cast` of them enter in chapter 1, with these ties.
pub fn novel_of(length: Size, cast: Size, sketch: Str) -> Novel {
  var made = Novel.blank("Sketch", length)
  for name in ["Ada", "Bram", "Cleo", "Dov"][..cast] { _ = made.story.introduce(0, name) }
  for pair, bond in ties_of(sketch) {
    made.story.note_tie_unless_repeated(0, pair, Stance.of(bond))
  }

  made
}

pub fn web_of(ties: Ties) -> Web {
  Web(Set.of(ties.keys().flat_map(pair => [pair.low, pair.high])), ties)
}

// Generated ties use six characters, so that they often form triangles and loops.
pub type Person = Int where 0 <= it <= 5

pub fn generated(picks: [(Person, Person, Bond)]) -> Ties {
  var ties = Map<Pair, Bond>()
  for (one, other, bond) in picks {
    if one != other { ties[Pair.of(one, other)] = bond }
  }

  ties
}

// A choice for each pair of the six, which gives closer webs than a list of picks does.
pub type EveryPair = [Bond?; 15]

pub fn crowded(bonds: EveryPair) -> Ties {
  var ties = Map<Pair, Bond>(), next = 0
  for low in 0..6 {
    for high in low + 1..6 {
      if bonds[next] is some(bond) { ties[Pair { low, high }] = bond }
      next += 1
    }
  }

  ties
}

pub fn book(title: Str) -> Novel {
  var written = Novel.blank(title, 1)
  _ = written.story.introduce(0, "Eve")
  written
}

// A novel's part of the saved text. Unlike its file, that has the story's version.
pub fn as_saved(written: Novel) -> Text {
  text = json.encode(Library(written))
  text[`{"novels":[[0,`.size..text.size - `]],"next_number":1}`.size]
}

// What may befall a `book`'s text, and still leave it apart from the others.
pub table Fate | was: Str           | now: Str {
  untouched    | `"Eve"`            | `"Eve"`
  mistyped     | `"Eve"`            | "7"
  nulled       | `"Eve"`            | "null"
  vast         | `"Eve"`            | "1e999"
  blanked      | `"Eve"`            | `" "`
  unlawful     | `"next_id":1`      | `"next_id":0`
  repeated     | `"next_id":1`      | `"next_id":1,"next_id":1`
  storyless    | `"story"`          | `"stoxy"`
  too_new      | `"stet_version":2` | `"stet_version":99`
}

// A book's entry in the saved text, once this has befallen it.
pub fn entry_of(number: Str, title: Str, fate: Fate) -> Text {
  "[{number},{as_saved(book(title)).replace(fate.was, fate.now)}]"
}

pub fn numbered_book(number: Int, fate: Fate) -> Text {
  entry_of("{number}", "Book {number}", fate)
}

pub fn with_first_replaced(text: Str, was: Str, now: Str) -> Text {
  (before, some(after)) = text.cut_text(was) else panic("the text has no {was}")
  "{before}{now}{after}"
}

// The text with one label spoiled, for each of its labels.
pub fn with_each_label_spoiled(text: Str) -> List<Text> {
  var spoiled = List<Text>()
  for at in 0..text.size {
    if text.bytes[at..].starts_with(`":`) { spoiled.push("{text[..at]}?{text[at..]}") }
  }

  spoiled
}

pub fn shelf_of(entries: [Text], next_number: Str) -> Text {
  `{"novels":[` + entries.join(",") + `],"next_number":` + next_number + `}`
}
