import json
import ./chapter { Chapter, Stance }
import ./library { Library }
import ./web { Id, Pair }

// What a hand-written file might hold, with few values so that they often clash.
table Who  | id: Id {
  least    | Int.min_value()
  first    | 0
  second   | 1
  third    | 2
  greatest | Int.max_value() - 1
}

table Label | text: Str {
  ada       | "Ada"
  shouted   | " ADA"
  asked     | "Ada?"
  bram      | "Bram"
  blank     | " "
}

data Notes { leaves: Who?, ties: List<(Who, Who, Stance)> }

fn story_text(cast: [(Who, Label)], notes: [Notes], next: Who) -> Text {
  names = Map.of(cast.filter(it => it.0.id <= next.id), it => (it.0.id, Text(it.1.text)))
  var chapters: List<Chapter> = [Chapter { stage: Map.of(names.keys(), id => (id, true)) }]
  for noted in notes {
    var chapter = Chapter {}
    if noted.leaves is some(who) { chapter.stage[who.id] = false }
    for (one, other, stance) in noted.ties {
      if one != other { chapter.ties[Pair.of(one.id, other.id)] = stance }
    }

    chapters.push(chapter)
  }

  json.fill(
    `{"title":"","story":{"names":?,"chapters":?,"next_id":?}}`,
    names,
    chapters,
    next.id + 1,
  )
}

test "whatever the first release saved still reads, and a sound story isn't altered" (
  cast: List<(Who, Label)>,
  notes: List<Notes>,
  next: Who,
) {
  text = story_text(cast, notes, next)
  shelf = json.decode_saved<Library>(`{"next_number":1,"novels":[[0,` + text + `]]}`)
  mended = shelf.novels[0]
  expect handout(mended).lines().count(line => line.starts_with("Chapter ")) == notes.size + 1
  expect json.try_decode<Novel>(json.encode(mended)) == mended
  expect (json.try_decode<Novel>(text) else mended) == mended
}
