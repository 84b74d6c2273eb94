import ./sample
import ./sketches { novel_of, sample_chart }

fn sample_readings() -> List<Reading> { read_story(sample.salt_ledger().story) }

test "the sample's tension is as counted by hand" {
  readings = sample_readings()
  expect readings.map(reading => reading.tension()) == sample_chart
  expect readings.map(reading => reading.three_way_feuds()) == [0, 0, 0, 1, 0, 0, 0, 0, 0, 0, 0, 0]
  expect readings[3].times_caught(0) == 2 and readings[3].times_caught(1) == 0
}

test "a chapter's turns are the ties that begin, end or flip in it" {
  expect sample_readings()[4].turns == [
    Turn { pair: Pair.of(1, 2), before: :enemies, after: :allies },
    Turn { pair: Pair.of(2, 4), before: :allies, after: none },
    Turn { pair: Pair.of(5, 7), before: :enemies, after: :allies },
  ]
}

test "three quiet chapters are slack, but not two, nor ones that are empty or tangled" {
  var story = sample.salt_ledger().story
  expect slack_stretches(read_story(story)) == [Stretch { first: 6, last: 8 }]
  story.remove_chapter(7)
  for _ in 0..3 { story.insert_chapter(4) }
  expect slack_stretches(read_story(story)).is_empty()
  expect slack_stretches(read_story(Story(5))).is_empty()
}

test "a triangle's age starts over after a break" {
  readings = sample_readings()
  old_friends = Triangle { a: 0, b: 1, c: 2 }
  expect uneasy_since(readings, 3, old_friends) == 2
  expect uneasy_since(readings, 10, old_friends) == 10
}

test "five tangled chapters with no turn are stalled, with or without an uneasy triangle" {
  sketch = each("0+1 0+2 1-2", "0+1 1+2 2+3 0-3")
  stalled = stalled_stretches(read_story(novel_of(6, 4, sketch).story))
  expect stalled == [Stretch { first: 1, last: 5 }]
  expect stalled_stretches(read_story(novel_of(5, 4, sketch).story)).is_empty()
}

test "a turn splits a stalled stretch, and chapters that aren't tangled are never stalled" {
  var story = novel_of(17, 4, "0+1 0+2 1-2").story
  story.note_tie_unless_repeated(6, Pair.of(0, 3), :allies)
  story.set_on_stage(11, 3, false)
  expect stalled_stretches(read_story(story))
    == [Stretch { first: 1, last: 5 }, Stretch { first: 12, last: 16 }]
  expect stalled_stretches(read_story(novel_of(9, 3, each("", "0+1", "0-1 0-2")).story)).is_empty()
  expect stalled_stretches(sample_readings()).is_empty()
}
