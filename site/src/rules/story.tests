import json
import ./sketches { novel_of }
import ./web { Bond }

const couple = Pair { low: 0, high: 1 }

fn two_hander(length: Size) -> Story { novel_of(length, 2, "").story }

fn bonds(story: Story) -> List<Bond?> {
  List.filled_by(story.chapters.size, at => story.web_at(at).ties.get(couple))
}

test "a tie begins, flips and ends where it's noted, in whatever order that's done" {
  var story = two_hander(5)
  story.note_tie_unless_repeated(1, couple, :allies)
  story.note_tie_unless_repeated(4, couple, :untied)
  story.note_tie_unless_repeated(3, couple, :enemies)
  expect bonds(story) == [none, :allies, :allies, :enemies, none]
}

test "a later note outlives an earlier change that makes it needless for a while" {
  var story = two_hander(4)
  story.note_tie_unless_repeated(0, couple, :allies)
  story.note_tie_unless_repeated(3, couple, :enemies)
  story.note_tie_unless_repeated(1, couple, :enemies)
  story.note_tie_unless_repeated(1, couple, :allies)
  expect bonds(story) == [:allies, :allies, :allies, :enemies]
  expect story.chapters[1].ties.is_empty()
}

test "a tie sleeps while one of the two is away" {
  var story = two_hander(4)
  story.note_tie_unless_repeated(0, couple, :enemies)
  story.set_on_stage(1, 1, false)
  story.set_on_stage(3, 1, true)
  expect bonds(story) == [:enemies, none, none, :enemies]
}

// Allies from 1, enemies from 4, and still enemies from 7.
fn three_notes() -> Story {
  var story = two_hander(9)
  story.note_tie_even_if_repeated(1, couple, :allies)
  story.note_tie_even_if_repeated(4, couple, :enemies)
  story.note_tie_even_if_repeated(7, couple, :enemies)
  story
}

test "a note is removed whether or not it repeats what came before, and the others stay" {
  var story = three_notes()
  story.remove_tie_note(7, couple)
  expect story.notes_on(couple) == [(1, :allies), (4, :enemies)]
  story.remove_tie_note(1, couple)
  expect story.notes_on(couple) == [(4, :enemies)]
}

test "a note that's moved says the same, even if it only repeats what came before" {
  var story = three_notes()
  story.move_tie_note(0, couple, 7, 5)
  story.move_tie_note(0, couple, 5, 8)
  story.move_tie_note(0, couple, 1, 0)
  expect story.notes_on(couple) == [(0, :allies), (4, :enemies), (8, :enemies)]
}

test "a note can't move onto or past another, and the nearest is named" {
  var story = three_notes()
  (from, to) = each((1, 4), (1, 8), (7, 4), (7, 0))
  expect story.move_tie_note(0, couple, from, to) fails MoveProblem.in_the_way(4)
  expect story == three_notes()
}

test "a note can't move out of the book" {
  var story = three_notes()
  expect story.move_tie_note(
    0,
    couple,
    4,
    each(-1, 9, Int.max_value()),
  ) fails MoveProblem.no_such_chapter
}

test "a note can't leave or land in a chapter before the open one" {
  var story = three_notes()
  expect story.move_tie_note(4, couple, 4, 3) fails MoveProblem.reaches_back(3)
  expect story.move_tie_note(5, couple, 4, 6) fails MoveProblem.reaches_back(4)
  expect story.move_tie_note(8, couple, 4, 0) fails MoveProblem.in_the_way(1)
  expect story.move_tie_note(8, couple, 4, 4) succeeds
  expect story == three_notes()
}

test "a note that's moved to before an entrance sleeps, and can outlive that character" {
  var story = Story(3)
  (_, _) = (story.introduce(0, "Ada"), story.introduce(2, "Bram"))
  story.note_tie_unless_repeated(2, couple, :enemies)
  story.move_tie_note(0, couple, 2, 0)
  expect bonds(story) == [none, none, :enemies]
  expect story.delete(2, 1) and bonds(story) == [none, none, none]
  expect json.try_decode<Story>(json.encode(story)) == story
}

test "a character can be deleted only from a chapter with no appearance before it" {
  var story = two_hander(3)
  story.note_tie_unless_repeated(1, couple, :allies)
  expect not story.delete(1, 0)
  expect story.delete(0, 0)
  expect story.web_at(2).roll() == [1] and story.chapters[1].ties.is_empty()
}

test "a saved story reads back, unless someone on stage has no name" {
  var story = two_hander(2)
  story.note_tie_unless_repeated(1, couple, :enemies)
  saved = json.encode(story)
  expect json.try_decode<Story>(saved) == story
  expect json.try_decode<Story>(saved.replace(`[0,"Ada"],`, "")) is none
}

fn is_refused(fields: Str) -> Bool { json.try_decode<Story>("\{{fields}}") is none }

test "a story isn't read if a name is blank, or if two people share one" {
  expect not is_refused(`"names":[[0,"Ada"],[1,"Adá"]],"next_id":2`)
  name = each("", "  ", "\u{a0}", "Ada", " aDA ")
  expect is_refused("\"names\":[[0,\"Ada\"],[1,\"{name}\"]],\"next_id\":2")
}

test "a story isn't read if a note lies in wait for the next character" {
  notes = each(`"ties":[[{"low":0,"high":1},"enemies"]]`, `"stage":[[1,false]]`)
  story = `"names":[[0,"Ada"]],"chapters":[{},{` + notes + `}]`
  expect is_refused(story + `,"next_id":1`) and not is_refused(story + `,"next_id":2`)
}

test "a note that outlives a deleted character is read back, and goes to nobody else" {
  var story = two_hander(2)
  story.note_tie_unless_repeated(0, couple, :enemies)
  story.set_on_stage(0, 1, false)
  expect story.delete(1, 1) and story.chapters[0].ties.has(couple)
  expect json.try_decode<Story>(json.encode(story)) == story
  _ = story.introduce(0, "Bram")
  expect story.web_at(1).roll() == [0, 2] and story.web_at(1).ties.is_empty()
}

test "the last number is given out, and then a new character is refused" {
  var story = json.decode<Story>(`{"next_id":9223372036854775806}`)
  expect story.introduce(0, "Ada") == Int.max_value() - 1
  expect story.introduce(0, "Bram") fails NameProblem.no_room
  expect json.try_decode<Story>(json.encode(story)) == story
}

type Few = Size where it <= 3

type Step =
  | tie(Few, Few, Stance)
  | move(Few, Bool)
  | unnote(Few)
  | move_note(Few, Few)
  | introduce
  | delete(Few)
  | insert
  | remove

fn take_step(edit story: Story, at: Size, step: Step) {
  match step {
    :tie(one, other, stance) => if one != other
        and story.names.has(one)
        and story.names.has(other) {
      story.note_tie_unless_repeated(at, Pair.of(one, other), stance)
    }
    :move(id, is_present) => if story.names.has(id) { story.set_on_stage(at, id, is_present) }
    :unnote(id) => story.remove_stage_note(at, id)
    :move_note(from, to) => if story.chapters.get(from)?.ties.keys().first() is some(pair) {
      story.move_tie_note(at, pair, from, to) catch MoveProblem(_) {}
    }
    :introduce => _ = story.introduce(at, "Extra {story.next_id}")
    :delete(id) => story.delete(at, id)
    :insert => story.insert_chapter(at)
    :remove => if story.chapters.size > 1 { story.remove_chapter(at) }
  }
}

fn webs(story: Story) -> List<Web> { List.filled_by(story.chapters.size, at => story.web_at(at)) }

test "no step changes an earlier web, and removing a chapter changes no other" (
  steps: List<(Few, Step)>,
) {
  var story = two_hander(4)
  for (pick, step) in steps {
    at = pick % story.chapters.size
    before = webs(story)
    take_step(edit story, at, step)
    after = webs(story)
    expect after[..at] == before[..at]
    if after.size < before.size { expect after[at..] == before[at + 1..] }
    if after.size > before.size { expect after[at + 1..] == before[at..] }
  }
}
