import ./reading { read_chapter, read_story }
import ./sample
import ./twists { twists }

fn tension(story: Story) -> List<Int> { read_story(story).map(reading => reading.tension()) }

const ines_and_corin = Pair.of(2, 4)
const tobias_and_voss = Pair.of(1, 3)

test "steps add up, and one that's dropped leaves the others as they are" {
  written = sample.salt_ledger().story
  var trial = Trial()
  trial.add(Position { at: 8, pair: tobias_and_voss }, :allies)
  trial.add(Position { at: 6, pair: ines_and_corin }, :allies)
  expect tension(trial.laid_over(written)) == [0, 2, 3, 6, 2, 0, 3, 3, 6, 6, 7, 0]
  expect trial.by_chapter().map(position => position.at) == [6, 8] and trial.start() == 6
  trial.drop(Position { at: 6, pair: ines_and_corin })
  expect tension(trial.laid_over(written)) == [0, 2, 3, 6, 2, 0, 0, 0, 3, 3, 5, 0]
}

test "a step that changes nothing still stops an earlier one" {
  written = sample.salt_ledger().story
  var trial = Trial()
  trial.add(Position { at: 8, pair: ines_and_corin }, :untied)
  expect trial.laid_over(written).next_tie_note(6, ines_and_corin) == 8
  trial.add(Position { at: 6, pair: ines_and_corin }, :allies)
  expect tension(trial.laid_over(written)) == [0, 2, 3, 6, 2, 0, 3, 3, 0, 3, 5, 0]
}

// Few pairs, so that steps often meet each other and the sample's notes.
table Couple  | pair: Pair {
  old_friends | Pair.of(1, 2)
  strangers   | Pair.of(2, 4)
  rivals      | Pair.of(1, 3)
}

type InSample = Size where it < 12
data Move { at: InSample, couple: Couple, stance: Stance? }

// A move with no stance drops a step.
fn trial_of(moves: [Move]) -> Trial {
  var trial = Trial()
  for move in moves {
    position = Position { at: move.at, pair: move.couple.pair }
    if move.stance is some(stance) { trial.add(position, stance) } else { trial.drop(position) }
  }

  trial
}

test "a tie stands as its latest step or note has it, and a step overrides a note" (
  moves: List<Move>,
) {
  written = sample.salt_ledger().story
  tried = trial_of(moves).laid_over(written)
  for couple in Couple.all {
    var stance = Stance.untied
    for at, chapter in written.chapters {
      step = moves.last_where(move => move.at == at and move.couple == couple)?.stance
      stance = step else chapter.ties.get(couple.pair) else stance
      web = tried.web_at(at)
      is_awake = web.people.has(couple.pair.low) and web.people.has(couple.pair.high)
      expect web.ties.get(couple.pair) == if is_awake { stance.bond } else { none }
    }
  }
}

test "a twist that's added to any trial gives the tension that it says, as far as it says" (
  moves: List<Move>,
  at: InSample,
  pick: u8,
) {
  written = sample.salt_ledger().story
  var trial = trial_of(moves)
  before = trial.laid_over(written)
  found = twists(before.web_at(at))
  twist = found[Int(pick) % found.size]
  trial.add(Position { at, pair: twist.pair }, Stance.of(twist.bond))
  after = trial.laid_over(written)
  expect read_chapter(after, at).tension() == twist.after
  end = before.next_tie_note(at, twist.pair) else 12
  for other in 0..12 {
    var expected = before.web_at(other).ties
    is_awake = [twist.pair.low, twist.pair.high].all(id => before.web_at(other).people.has(id))
    if at <= other < end and is_awake { expected[twist.pair] = twist.bond }
    expect after.web_at(other).ties == expected
  }
}
