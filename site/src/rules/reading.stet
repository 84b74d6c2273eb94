// What each chapter comes to: its tension, its camps, and the ties that turn in it.
import ./camps { Verdict, verdict }
import ./story { Story }
import ./triangles { Triangle, uneasy }
import ./web { Bond, Id, Pair, Ties, Web }

// It takes this many quiet chapters in a row to be called slack.
pub const slack_length = 3

// A tie that begins, ends or flips.
pub data Turn { pair: Pair, before: Bond?, after: Bond? }

pub data Reading { web: Web, uneasy: Set<Triangle>, verdict: Verdict, turns: List<Turn> }

pub fn Reading.tension(self) -> Size { @uneasy.size }

// The uneasy triangles in which all three are enemies.
pub fn Reading.three_way_feuds(self) -> Int {
  @uneasy.count(triangle => triangle.caught_between(@web.ties) is none)
}

// How many times someone is the friend of two enemies.
pub fn Reading.times_caught(self, id: Id) -> Int {
  @uneasy.count(triangle => triangle.caught_between(@web.ties) == id)
}

// There are ties, but none of them turns and none is under strain.
fn Reading.is_quiet(self) -> Bool {
  not @web.ties.is_empty() and @turns.is_empty() and @verdict != :tangled
}

pub fn read_chapter(story: Story, at: Size) -> Reading {
  require at < story.chapters.size
  claim every triangle: Triangle {
    result.uneasy.has(triangle) == triangles.is_uneasy(result.web.ties, triangle)
  }

  claim if result.verdict is :divided(found) { found.fit(result.web.ties) }
  claim result.web == story.web_at(at)

  // A writer is never told that someone is torn and also that the sides are settled.
  claim every _triangle in result.uneasy { result.verdict == :tangled }

  web = story.web_at(at)
  turns = turns_between(story.web_before(at), web)
  reading = Reading { uneasy: uneasy(web.ties), verdict: verdict(web.ties), turns, web }
  prove every triangle in reading.uneasy { reading.verdict == :tangled } by {
    one_uneasy_triangle_tangles(reading.web.ties, triangle)
  }

  reading
}

// Going round a triangle crosses between two camps twice or not at all.
proof fn one_uneasy_triangle_tangles(ties: Ties, triangle: Triangle) {
  require triangles.is_uneasy(ties, triangle)
  claim verdict(ties) == :tangled
}

pub fn read_story(story: Story) -> List<Reading> {
  List.filled_by(story.chapters.size, at => read_chapter(story, at))
}

fn turns_between(before: Web, after: Web) -> List<Turn> {
  pairs = Set.of(before.ties.keys() + after.ties.keys()).keys()
  turns =
    pairs.map(pair => Turn { pair, before: before.ties.get(pair), after: after.ties.get(pair) })
  turns.filter(turn => turn.before != turn.after).sorted_by(turn => (turn.pair.low, turn.pair.high))
}

// A run of chapters, with both ends included.
pub data Stretch { first: Size, last: Size }

pub fn Stretch.has(self, at: Size) -> Bool { @first <= at <= @last }

pub fn slack_stretches(readings: [Reading]) -> List<Stretch> {
  quiet = stretches_where(readings, reading => reading.is_quiet())
  quiet.filter(stretch => stretch.last - stretch.first + 1 >= slack_length)
}

pub fn appearances(readings: [Reading], id: Id) -> List<Stretch> {
  stretches_where(readings, reading => reading.web.people.has(id))
}

fn stretches_where(readings: [Reading], belongs: fn(Reading) -> Bool) -> List<Stretch> {
  var stretches = List<Stretch>()
  for at, reading in readings {
    if not belongs(reading) { continue }
    if edit stretches.last() is some(latest) and latest.last + 1 == at {
      latest.last = at
    } else {
      stretches.push(Stretch { first: at, last: at })
    }
  }

  stretches
}

// The chapter since which a triangle has been uneasy without a break.
pub fn uneasy_since(readings: [Reading], at: Size, triangle: Triangle) -> Size {
  last_easy =
    readings[..at].find_last_where(reading => not reading.uneasy.has(triangle)) else return 0
  last_easy + 1
}
