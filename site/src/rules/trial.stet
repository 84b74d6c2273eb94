// Changes to ties that are tried out together, and laid over the story without being part of it.
import ./chapter { Stance, is_on_stage, latest_stance }
import ./story { Story, keeps_the_past }
import ./web { Id, Pair, is_one_change }

part proofs/trial

// Where a step is. A pair has at most one in a chapter.
pub data Place { at: Size, pair: Pair }

// With no steps, there's no trial.
pub type Trial { pub readonly steps: Map<Place, Stance> = Map() }

pub fn Trial.new() -> Trial { Trial {} }

spec fn Trial.is_same_but_for(self, before: Trial, place: Place, step: Stance?) -> Bool {
  every other: Place {
    @steps.get(other) == if other == place { step } else { before.steps.get(other) }
  }
}

pub fn Trial.add(edit self, place: Place, stance: Stance) {
  claim @is_same_but_for(old self, place, stance)

  @steps[place] = stance
}

pub fn Trial.drop(edit self, place: Place) {
  claim @is_same_but_for(old self, place, none)

  @steps.swap_remove(place)
}

pub fn Trial.by_chapter(self) -> List<Place> {
  claim is_permutation(result, @steps.keys())
  claim every later in 1..result.size { result[later - 1].at <= result[later].at }

  @steps.keys().sorted_by(place => (place.at, place.pair.low, place.pair.high))
}

// The chapter of the earliest step.
pub fn Trial.start(self) -> Size? {
  claim (result is none) == @steps.is_empty()
  claim if result is some(first) {
    (every place, _ in @steps { first <= place.at })
      and any place, _ in @steps { first == place.at }
  }

  @steps.keys().map(place => place.at).min()
}

pub fn Trial.fits(self, written: Story) -> Bool {
  @steps.all((place, _) => {
    place.at < written.chapters.size
      and written.names.has(place.pair.low)
      and written.names.has(place.pair.high)
  })
}

// Every step is a note, and every other note, entrance, exit, title and name is as it was written.
spec fn Trial.makes(self, written: Story, tried: Story) -> Bool {
  identical(tried.names, written.names)
    and tried.next_id == written.next_id
    and tried.chapters.size == written.chapters.size
    and every at, chapter in written.chapters {
      tried.chapters[at].title == chapter.title
        and identical(tried.chapters[at].stage, chapter.stage)
        and every pair: Pair {
          step = @steps.get(Place { at, pair })
          tried.chapters[at].ties.get(pair)
            == if step is none { chapter.ties.get(pair) } else { step }
        }
    }
}

// The story as tried, which is what the page shows and what Keep saves. A step is noted even where
// it changes nothing, so that an earlier one stops there whatever order they were made in.
pub fn Trial.laid_over(self, written: Story) -> Story {
  require @fits(written)
  claim @makes(written, result)
  claim keeps_the_past(written, result, @start() else written.chapters.size)

  var tried = copy written
  for place, stance in @steps {
    invariant tried.chapters.size == written.chapters.size
      and every at, chapter in written.chapters {
        every pair: Pair {
          is_done = @steps.has(Place { at, pair }) and not _rest.has(Place { at, pair })
          tried.chapters[at].ties.get(pair)
            == if is_done { @steps.get(Place { at, pair }) } else { chapter.ties.get(pair) }
        }
      }

    tried.note_tie_even_if_repeated(place.at, place.pair, stance)
  }

  tried
}

// `before` and `after` are what the page shows on either side of a new step. In every chapter, the
// step changes that one tie and nothing else, and only from its own chapter to the pair's next
// note.
pub proof fn a_step_holds_until_the_next(
  written: Story,
  shorter: Trial,
  longer: Trial,
  before: Story,
  after: Story,
  place: Place,
  stance: Stance,
  at: Size,
) {
  require shorter.makes(written, before) and longer.makes(written, after)
  require longer.is_same_but_for(shorter, place, stance)
  require place.at < written.chapters.size and at < written.chapters.size
  claim if before.web_at(at) returns was {
    if after.web_at(at) returns now {
      end = before.next_tie_note(place.at, place.pair) else written.chapters.size
      is_awake = was.people.has(place.pair.low) and was.people.has(place.pair.high)
      bond = if place.at <= at < end and is_awake { stance.bond } else { was.ties.get(place.pair) }
      now.people == was.people and is_one_change(was.ties, now.ties, place.pair, bond)
    }
  }

  prove differ_by_one_note(before, after, place, stance)

  one_note_carries_on(before, after, place, stance, at + 1)
}
