// Changes to ties that are tried out together, and laid over the story without being part of it.
import ./chapter { Stance, is_on_stage, latest_stance }
import ./story { Story, keeps_the_past }
import ./web { Id, Pair, is_one_change }

part proofs/trial

// Where a step is. A pair has at most one in a chapter.
pub data Position { at: Size, pair: Pair }

// With no steps, there's no trial.
pub type Trial { pub readonly steps: Map<Position, Stance> = Map() }

pub fn Trial.new() -> Trial { Trial {} }

spec fn Trial.is_same_but_for(self, before: Trial, position: Position, step: Stance?) -> Bool {
  every other: Position {
    @steps.get(other) == if other == position { step } else { before.steps.get(other) }
  }
}

pub fn Trial.add(edit self, position: Position, stance: Stance) {
  claim @is_same_but_for(old self, position, stance)

  @steps[position] = stance
}

pub fn Trial.drop(edit self, position: Position) {
  claim @is_same_but_for(old self, position, none)

  @steps.swap_remove(position)
}

pub fn Trial.by_chapter(self) -> List<Position> {
  claim is_permutation(result, @steps.keys())
  claim every later in 1..result.size { result[later - 1].at <= result[later].at }

  @steps.keys().sorted_by(position => (position.at, position.pair.low, position.pair.high))
}

// The chapter of the earliest step.
pub fn Trial.start(self) -> Size? {
  claim (result is none) == @steps.is_empty()
  claim if result is some(first) {
    (every position, _ in @steps { first <= position.at })
      and any position, _ in @steps { first == position.at }
  }

  @steps.keys().map(position => position.at).min()
}

pub fn Trial.fits(self, written: Story) -> Bool {
  @steps.all((position, _) => {
    position.at < written.chapters.size
      and written.names.has(position.pair.low)
      and written.names.has(position.pair.high)
  })
}

// Every step is a note, and every other note, entrance, exit, title and name is as it was written.
spec fn Trial.makes(self, written: Story, tried: Story) -> Bool {
  identical(tried.names, written.names)
    and tried.next_id == written.next_id
    and tried.chapters.size == written.chapters.size
    and every at, chapter in written.chapters {
      tried.chapters[at].title == chapter.title
        and identical(tried.chapters[at].stage, chapter.stage)
        and every pair: Pair {
          step = @steps.get(Position { at, pair })
          tried.chapters[at].ties.get(pair)
            == if step is none { chapter.ties.get(pair) } else { step }
        }
    }
}

// The story as tried, which is what the page shows and what Keep saves. A step is noted even where
// it changes nothing, so that an earlier one stops there whatever order they were made in.
pub fn Trial.laid_over(self, written: Story) -> Story {
  require @fits(written)
  claim @makes(written, result)
  claim keeps_the_past(written, result, @start() else written.chapters.size)

  var tried = copy written
  for position, stance in @steps {
    invariant tried.chapters.size == written.chapters.size
      and every at, chapter in written.chapters {
        every pair: Pair {
          is_done = @steps.has(Position { at, pair }) and not _rest.has(Position { at, pair })
          tried.chapters[at].ties.get(pair)
            == if is_done { @steps.get(Position { at, pair }) } else { chapter.ties.get(pair) }
        }
      }

    tried.note_tie_even_if_repeated(position.at, position.pair, stance)
  }

  tried
}

// `before` and `after` are what the page shows on either side of a new step. In every chapter, the
// step changes that one tie and nothing else, and only from its own chapter to the pair's next
// note.
pub proof fn a_step_holds_until_the_next(
  written: Story,
  shorter: Trial,
  longer: Trial,
  before: Story,
  after: Story,
  position: Position,
  stance: Stance,
  at: Size,
) {
  require shorter.makes(written, before) and longer.makes(written, after)
  require longer.is_same_but_for(shorter, position, stance)
  require position.at < written.chapters.size and at < written.chapters.size
  claim if before.web_at(at) returns was {
    if after.web_at(at) returns now {
      end = before.next_tie_note(position.at, position.pair) else written.chapters.size
      is_awake = was.people.has(position.pair.low) and was.people.has(position.pair.high)
      bond = if position.at <= at < end and is_awake {
        stance.bond
      } else {
        was.ties.get(position.pair)
      }

      now.people == was.people and is_one_change(was.ties, now.ties, position.pair, bond)
    }
  }

  prove differ_by_one_note(before, after, position, stance)

  one_note_carries_on(before, after, position, stance, at + 1)
}
