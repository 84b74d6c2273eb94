import ./sample
import ./sketches { novel_of }
import ./twists { twists }
import ./web { Pair }

fn pitches(story: Story, at: Size) -> List<Pitch> {
  web = story.web_at(at)
  twists(web).map(twist => pitch(story, at, web, twist))
}

// The pitch for Ada and Bram, with Cleo as the third.
fn pitch_for(sketch: Str) -> Pitch {
  found = pitches(novel_of(1, 3, sketch).story, 0)
  found.first_where(it => it.change.starts_with("Ada and Bram")) else panic("they have no twist")
}

test "a prompt suits the kind of change, and gives each person the right part" {
  (sketch, change, words) = each(
    ("0+2 1-2", "become allies", "Ada goes to Bram to plead for Cleo"),
    ("0-2 1+2", "become allies", "Bram goes to Ada to plead for Cleo"),
    (
      "0-1 0+2 1-2",
      "make peace and join forces",
      "Bram offers Ada peace, on terms that leave out Cleo",
    ),
    (
      "0-1 0-2 1+2",
      "make peace and join forces",
      "Ada offers Bram peace, on terms that leave out Cleo",
    ),
    ("0+2 1+2", "become enemies", "Cleo brings Ada and Bram together"),
    ("0+1 0+2 1+2", "turn on each other", "Ada and Bram turn on each other at Cleo’s table"),
    ("0-2 1-2", "become enemies", "Ada and Bram set traps for Cleo"),
    ("0+1 0-2 1-2", "turn on each other", "Ada and Bram have beaten Cleo"),
  )
  found = pitch_for(sketch)
  expect found.change == "Ada and Bram {change}."
  expect found.takes.any(prompt => prompt.contains(words))
  expect found.takes.all(prompt => ["Ada", "Bram", "Cleo"].all(name => prompt.contains(name)))
}

test "every prompt names the two and one third, from a triangle that the twist makes uneasy" {
  (story, at) = (sample.salt_ledger().story, each(0..12))
  web = story.web_at(at)
  for twist in twists(web) {
    var tried = copy story
    tried.note_tie_unless_repeated(
      at,
      twist.pair,
      if twist.bond == :allies { :allies } else { :enemies },
    )
    stirred =
      reading.read_chapter(tried, at).uneasy.difference(reading.read_chapter(story, at).uneasy)
    found = pitch(story, at, web, twist)
    for prompt in found.takes {
      named = story.names.filter((_, name) => prompt.contains(name)).keys().sorted()
      expect stirred.any(triangle => triangle.corners() == named)
      expect named.all(id => found.people.has(id))
    }
  }
}

test "a later note changes how far a twist would hold, and nothing else about it" {
  var story = sample.salt_ledger().story
  var expected = pitches(story, 6)
  expected[1].effect =
    "Tension 0 to 3. Ines and Corin are caught between. It would hold until the note in chapter 9."
  story.note_tie_unless_repeated(8, Pair.of(2, 4), :enemies)
  expect pitches(story, 6) == expected
}
