import json
import ./chapter { Chapter, Stance }
import ./library { Library }
import ./web { Id, Pair }

// What a hand-written file might hold, with few values so that they often clash.
table Who  | id: Id {
  least    | Int.min_value()
  first    | 0
  second   | 1
  third    | 2
  greatest | Int.max_value() - 1
}

table Label | text: Str {
  ada       | "Ada"
  shouted   | " ADA"
  asked     | "Ada?"
  bram      | "Bram"
  blank     | " "
}

data Notes { leaves: Who?, ties: List<(Who, Who, Stance)> }

fn story_text(cast: [(Who, Label)], notes: [Notes], next: Who) -> Text {
  names = Map.of(cast.filter(it => it.0.id <= next.id), it => (it.0.id, Text(it.1.text)))
  var chapters: List<Chapter> = [Chapter { stage: Map.of(names.keys(), id => (id, true)) }]
  for noted in notes {
    var chapter = Chapter {}
    if noted.leaves is some(who) { chapter.stage[who.id] = false }
    for (one, other, stance) in noted.ties {
      if one != other { chapter.ties[Pair.of(one.id, other.id)] = stance }
    }

    chapters.push(chapter)
  }

  json.fill(
    `{"title":"","story":{"names":?,"chapters":?,"next_id":?}}`,
    names,
    chapters,
    next.id + 1,
  )
}

test "whatever the first release saved still reads, and a sound story isn't altered" (
  cast: List<(Who, Label)>,
  notes: List<Notes>,
  next: Who,
) {
  text = story_text(cast, notes, next)
  shelf = json.decode_saved<Library>(`{"next_number":1,"novels":[[0,` + text + `]]}`)
  mended = shelf.novels[0]
  expect handout(mended).lines().count(line => line.starts_with("Chapter ")) == notes.size + 1
  expect json.try_decode<Novel>(json.encode(mended)) == mended
  expect (json.try_decode<Novel>(text) else mended) == mended
}

// How two characters stand in one chapter, whether or not both are on stage.
data Beat { stance: Stance, has_ada: Bool, has_bram: Bool }

fn Beat.is_shared(self) -> Bool { @has_ada and @has_bram }

fn two_hander(beats: [Beat]) -> Novel {
  var made = Novel.blank("", beats.size)
  (ada, bram) = (made.story.introduce(0, "Ada"), made.story.introduce(0, "Bram"))
  for at, beat in beats {
    made.story.note_tie_unless_repeated(at, Pair.of(ada, bram), beat.stance)
    made.story.set_on_stage(at, ada, beat.has_ada)
    made.story.set_on_stage(at, bram, beat.has_bram)
  }

  made
}

fn Beat.bears_out(self, before: Beat, said: Str) -> Bool {
  change = (before.stance, @stance)
  match said {
    "become allies." => change == (:untied, :allies)
    "become enemies." => change == (:untied, :enemies)
    "make peace and join forces." => change == (:enemies, :allies)
    "turn on each other." => change == (:allies, :enemies)
    "are no longer allies." => change == (:allies, :untied)
    "are no longer enemies." => change == (:enemies, :untied)
    "are no longer on stage together." => before.is_shared() and not @is_shared()
    "are on stage together, and are already allies." =>
      @is_shared() and change == (:allies, :allies)
    "are on stage together, and are already enemies." =>
      @is_shared() and change == (:enemies, :enemies)
    else => false
  }
}

test "whatever a chapter says of a tie is what the writer noted, however people come and go" (
  first: Beat,
  rest: List<Beat>,
) {
  beats = [first] + rest
  chapters = handout(two_hander(beats)).split_text("\n\nChapter ").list()
  var before = Beat { stance: :untied, has_ada: false, has_bram: false }
  for at, beat in beats {
    turns = chapters[at + 1].lines().filter_map(line => line.strip_prefix("Ada and Bram "))
    expect turns.filter(said => not beat.bears_out(before, said)) == []
    if beat.is_shared() {
      wakes = not before.is_shared() and beat.stance != :untied
      expect turns.size == if before.stance != beat.stance or wakes { 1 } else { 0 }
    }

    before = beat
  }
}
