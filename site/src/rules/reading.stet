// What each chapter comes to: its tension, its camps, and the ties that turn in it.
import ./camps { Verdict, verdict }
import ./chapter { is_on_stage, latest_stance, ties_after }
import ./story { Story }
import ./triangles { Triangle, uneasy }
import ./web { Bond, Id, Pair, Ties, Web }

// It takes this many quiet chapters in a row to be called slack.
pub const slack_length = 3

// And this many tangled ones with no turn to be called stalled.
pub const stalled_length = 5

// A tie that begins, ends or flips. One that `wakes` stood already, and only shows now because
// both of its people are on stage.
pub data Turn { pair: Pair, before: Bond?, after: Bond?, wakes: Bool = false }

pub data Reading { web: Web, uneasy: Set<Triangle>, verdict: Verdict, turns: List<Turn> }

pub fn Reading.tension(self) -> Size { @uneasy.size }

// The uneasy triangles in which all three are enemies.
pub fn Reading.three_way_feuds(self) -> Int {
  @uneasy.count(triangle => triangle.caught_between(@web.ties) is none)
}

// How many times someone is the friend of two enemies.
pub fn Reading.times_caught(self, id: Id) -> Int {
  @uneasy.count(triangle => triangle.caught_between(@web.ties) == id)
}

// There are ties, but none of them turns and none is under strain.
fn Reading.is_quiet(self) -> Bool {
  not @web.ties.is_empty() and @turns.is_empty() and @verdict != :tangled
}

// The writer's notes begin, end or flip the tie in this chapter, with both of its people on stage.
spec fn changes_on_stage(story: Story, at: Size, pair: Pair) -> Bool {
  at < story.chapters.size
    and is_on_stage(story.chapters[..at + 1], pair.low)
    and is_on_stage(story.chapters[..at + 1], pair.high)
    and latest_stance(story.chapters[..at + 1], pair) != latest_stance(story.chapters[..at], pair)
}

pub fn read_chapter(story: Story, at: Size) -> Reading {
  require at < story.chapters.size
  claim every triangle: Triangle {
    result.uneasy.has(triangle) == triangles.is_uneasy(result.web.ties, triangle)
  }

  claim if result.verdict is :divided(found) { found.fit(result.web.ties) }
  claim result.web == story.web_at(at)
  claim result.verdict == verdict(result.web.ties)
  claim every turn: Turn {
    stood = latest_stance(story.chapters[..at], turn.pair).bond
    result.turns.has(turn) == turn.is_between(story.web_before(at), result.web, stood)
  }

  // No change between two people on stage is missed, wherever they were in the chapter before.
  claim every pair: Pair {
    if changes_on_stage(story, at, pair) {
      result.turns.has(Turn {
        pair,
        before: latest_stance(story.chapters[..at], pair).bond,
        after: latest_stance(story.chapters[..at + 1], pair).bond,
      })
    }
  }

  // A writer is never told that someone is torn and also that the sides are settled.
  claim every _triangle in result.uneasy { result.verdict == :tangled }

  web = story.web_at(at)
  turns = turns_between(story.web_before(at), web, ties_after(story.chapters[..at]))
  reading = Reading { uneasy: uneasy(web.ties), verdict: verdict(web.ties), turns, web }
  prove every triangle in reading.uneasy { reading.verdict == :tangled } by {
    one_uneasy_triangle_tangles(reading.web.ties, triangle)
  }

  reading
}

// Going round a triangle crosses between two camps twice or not at all.
proof fn one_uneasy_triangle_tangles(ties: Ties, triangle: Triangle) {
  require triangles.is_uneasy(ties, triangle)
  claim verdict(ties) == :tangled
}

pub fn read_story(story: Story) -> List<Reading> {
  // The page draws these, and each is the reading of its own chapter.
  claim result.size == story.chapters.size
  claim every at, reading in result { identical(reading, read_chapter(story, at)) }

  List.filled_by(story.chapters.size, at => read_chapter(story, at))
}

// `stood` is what the earlier chapters made of the tie, whether or not it was asleep. A change on
// stage starts from that. Otherwise a tie can only fall asleep or wake.
spec fn Turn.is_between(self, before: Web, after: Web, stood: Bond?) -> Bool {
  is_changed = after.people.has(@pair.low) and after.people.has(@pair.high) and @after != stood
  @before == (if is_changed { stood } else { before.ties.get(@pair) })
    and @after == after.ties.get(@pair)
    and @before != @after
    and @wakes == (@after is not none and @after == stood)
}

fn turns_between(before: Web, after: Web, standing: Ties) -> List<Turn> {
  proved require every pair, _ in before.ties { standing.has(pair) }
  claim every turn: Turn {
    result.has(turn) == turn.is_between(before, after, standing.get(turn.pair))
  }

  pairs = Set.of(standing.keys() + after.ties.keys()).keys()
  var turns = List<Turn>()
  for at, pair in pairs {
    invariant every turn: Turn {
      turns.has(turn)
        == (pairs[..at].has(turn.pair) and turn.is_between(before, after, standing.get(turn.pair)))
    }

    (stood, now) = (standing.get(pair), after.ties.get(pair))
    is_on_stage_together = after.people.has(pair.low) and after.people.has(pair.high)
    was = if is_on_stage_together and now != stood { stood } else { before.ties.get(pair) }
    wakes = now is not none and now == stood
    if was != now { turns.push(Turn { pair, before: was, after: now, wakes }) }
  }

  turns.sorted_by(turn => (turn.pair.low, turn.pair.high))
}

// A run of chapters, with both ends included.
pub data Stretch { first: Size, last: Size }

pub fn Stretch.has(self, at: Size) -> Bool { @first <= at <= @last }

// Every chapter of the stretch is marked, and the ones on either side of it aren't.
spec fn is_whole_run(marks: [Bool], stretch: Stretch) -> Bool {
  stretch.first <= stretch.last < marks.size
    and (every at in stretch.first..stretch.last + 1 { marks[at] })
    and (stretch.first == 0 or not marks[stretch.first - 1])
    and (stretch.last + 1 == marks.size or not marks[stretch.last + 1])
}

// A later chapter has a say in what's slack or stalled, since those are about a run of them.
pub fn slack_stretches(readings: [Reading]) -> List<Stretch> {
  claim every stretch: Stretch {
    is_quiet =
      readings.map(it => it.web.ties.size > 0 and it.turns.size == 0 and it.verdict is not :tangled)
    result.has(stretch) == (is_whole_run(is_quiet, stretch) and stretch.last >= stretch.first + 2)
  }

  quiet = runs(readings.map(reading => reading.is_quiet()))
  quiet.filter(stretch => stretch.last - stretch.first + 1 >= slack_length)
}

pub fn stalled_stretches(readings: [Reading]) -> List<Stretch> {
  claim every stretch: Stretch {
    is_stuck = readings.map(it => it.verdict is :tangled and it.turns.size == 0)
    result.has(stretch) == (is_whole_run(is_stuck, stretch) and stretch.last >= stretch.first + 4)
  }

  stuck = runs(readings.map(reading => reading.verdict == :tangled and reading.turns.is_empty()))
  stuck.filter(stretch => stretch.last - stretch.first + 1 >= stalled_length)
}

// A writer is never told that nothing happens in a chapter where she has changed a tie on stage.
pub proof fn a_change_breaks_a_stretch(
  story: Story,
  readings: List<Reading>,
  at: Size,
  pair: Pair,
) {
  require identical(readings, read_story(story)) and changes_on_stage(story, at, pair)
  claim every stretch in slack_stretches(readings) { not stretch.has(at) }
  claim every stretch in stalled_stretches(readings) { not stretch.has(at) }

  prove readings[at].turns.has(Turn {
    pair,
    before: latest_stance(story.chapters[..at], pair).bond,
    after: latest_stance(story.chapters[..at + 1], pair).bond,
  })
}

pub fn appearances(readings: [Reading], id: Id) -> List<Stretch> {
  claim every stretch: Stretch {
    result.has(stretch) == is_whole_run(readings.map(it => it.web.people.has(id)), stretch)
  }

  runs(readings.map(reading => reading.web.people.has(id)))
}

fn runs(marks: [Bool]) -> List<Stretch> {
  claim every stretch: Stretch { result.has(stretch) == is_whole_run(marks, stretch) }

  var stretches = List<Stretch>()
  for at, is_marked in marks {
    invariant every stretch in stretches { is_whole_run(marks[..at], stretch) }
    invariant every done in 0..at {
      not marks[done] or any stretch in stretches { stretch.has(done) }
    }

    invariant every index in 0..stretches.size - 1 {
      stretches[index].last < stretches[stretches.size - 1].first
    }

    if not is_marked { continue }
    if edit stretches.last() is some(latest) and latest.last + 1 == at {
      latest.last = at
    } else {
      stretches.push(Stretch { first: at, last: at })
    }
  }

  stretches
}

// The chapter since which a triangle has been uneasy without a break.
pub fn uneasy_since(readings: [Reading], at: Size, triangle: Triangle) -> Size {
  claim result <= at and every since in result..at { readings[since].uneasy.has(triangle) }
  claim result == 0 or not readings[result - 1].uneasy.has(triangle)

  last_easy =
    readings[..at].find_last_where(reading => not reading.uneasy.has(triangle)) else return 0
  last_easy + 1
}
