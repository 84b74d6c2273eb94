// Bends a tie round the people whom it would otherwise run under. No seating would do without this,
// since even round a ring, fifteen portraits touch the lines between their neighbors.
import ./naming { Names }
import ./novel { Spot, Spots }
import ./web { Pair }

// A larger cast has no room to bend in, so its ties are all straight.
const largest_cast = 15

// Sizes are in pixels, on the board as board.css draws it in a window of 1,360 by 860, under a
// trial's banner. Other windows get the same curves, stretched with the board.
const board = Pixel { x: 890.0, y: 420.0 }

// A tie keeps this far from the middle of someone else's portrait, to clear board.css's `--face`.
const clearance = 38.0

// This much of a short tie has to show between its own two people and their names.
const least_showing = 14.0

// In pixels, from the board's top left corner.
data Pixel { x: F64, y: F64 }

// This is the inner loop of a drag, where `hypot` would be slow.
fn Pixel.distance_to(self, other: Pixel) -> F64 {
  (across, down) = (@x - other.x, @y - other.y)
  (across * across + down * down).sqrt()
}

// A curve's control point, in percent of the board. Unlike a Spot, it may lie beyond the edge.
pub data Control { x: F64, y: F64 }

// A cubic curve, starting at the pair's `low` end.
pub data Bend { first: Control, second: Control }

// These follow `.name` in board.css. A name is as wide as its padding and its letters, up to its
// `max-width`. Its top and bottom are measured from the portrait's middle, and take in both sizes
// of portrait.
const name_padding = 14.0
const letter_width = 8.5
const widest_name = 144.0
const name_top = 20.0
const name_bottom = 52.0

// A portrait, with the name under it.
data Figure { middle: Pixel, name_width: F64 }

fn Figure.of(spot: Spot, name: Str) -> Figure {
  Figure {
    middle: Pixel { x: spot.x * board.x / 100.0, y: spot.y * board.y / 100.0 },
    name_width: min(name_padding + letter_width * F64(name.size), widest_name),
  }
}

// How far inside the clearance a point is.
fn Figure.intrusion(self, point: Pixel) -> F64 { max(0.0, clearance - point.distance_to(@middle)) }

fn Figure.has_name_over(self, point: Pixel) -> Bool {
  (point.x - @middle.x).abs() < @name_width / 2.0 and name_top < point.y - @middle.y < name_bottom
}

fn Figure.hides(self, point: Pixel) -> Bool { @intrusion(point) > 0.0 or @has_name_over(point) }

// How far a curve's control points are pushed to one side of the straight line.
data Push { first: Int, second: Int }

// A gentle bend is better than a sharp one, and an even one than a lopsided one.
fn Push.strain(self) -> Int { @first.abs() + @second.abs() + (@first - @second).abs() }

const sideways = List.filled_by(21, at => (at - 10) * 16)

// The straight line comes first.
const pushes = sideways
  .flat_map(first => sideways.map(second => Push { first, second }))
  .sorted_by(push => push.strain())

// The point that's some share of the way along a line, and some distance to one side of it.
fn beside(from: Pixel, to: Pixel, share: F64, distance: F64) -> Pixel {
  (across, down) = (to.x - from.x, to.y - from.y)
  aside = distance / max(1.0, from.distance_to(to))
  Pixel { x: from.x + across * share - down * aside, y: from.y + down * share + across * aside }
}

// A curve is judged at the ends of this many equal steps.
const steps = 32

// What's wrong with a curve, counted only until it reaches `enough`. Coming near a portrait counts
// for much more than passing under a name.
fn fault(push: Push, from: Figure, to: Figure, others: [Figure], enough: F64) -> F64 {
  var total = F64(push.strain()) / 100.0, showing = 0.0, last = from.middle
  for step in 1..steps {
    if total >= enough { break }
    (share, rest) = (F64(step) / F64(steps), F64(steps - step) / F64(steps))
    distance = 3.0 * share * rest * (rest * F64(push.first) + share * F64(push.second))
    point = beside(from.middle, to.middle, share, distance)
    if not (0.0 <= point.x <= board.x and 0.0 <= point.y <= board.y) { return F64.infinity() }
    for other in others {
      total += other.intrusion(point) + if other.has_name_over(point) { 1.0 } else { 0.0 }
    }

    if not from.hides(point) and not to.hides(point) { showing += point.distance_to(last) }
    last = point
  }

  total + max(0.0, least_showing - showing)
}

// The ties that are bent, of these. Any other is straight.
pub fn bends(ties: [Pair], spots: Spots, names: Names) -> Map<Pair, Bend> {
  var bent = Map<Pair, Bend>()
  if spots.size > largest_cast { return bent }
  figures = Map.of(spots.keys(), id => (id, Figure.of(spots[id], names[id])))
  for pair in ties {
    others = figures.filter((id, _) => not pair.has(id)).values()
    if bend(figures[pair.low], figures[pair.high], others) is some(found) { bent[pair] = found }
  }

  bent
}

fn bend(from: Figure, to: Figure, others: [Figure]) -> Bend? {
  var best = pushes[0], least = F64.infinity()
  for push in pushes {
    found = fault(push, from, to, others, least)
    if found < least { (best, least) = (push, found) }
  }

  if best == pushes[0] { return none }
  Bend {
    first: in_percent(beside(from.middle, to.middle, 1.0 / 3.0, F64(best.first))),
    second: in_percent(beside(from.middle, to.middle, 2.0 / 3.0, F64(best.second))),
  }
}

fn in_percent(point: Pixel) -> Control {
  Control { x: point.x * 100.0 / board.x, y: point.y * 100.0 / board.y }
}
