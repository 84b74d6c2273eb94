// Finds the one tie whose reversal would do most to rearrange the cast.
import ./camps { Seating, seating }
import ./web { Bond, Id, Pair, Ties, Web }

// What a reversal would do to the question of camps.
pub type Effect =
  | untangles
  | tangles
  | moves(List<Id>)  // These characters would change sides.
  | stays_tangled

// `bond` is what the tie is now. `calmed` and `stirred` count the triangles that would stop being
// uneasy, and those that would start.
pub data Reversal { pair: Pair, bond: Bond, calmed: Int, stirred: Int, effect: Effect }

// `equals` counts the other ties that would do just as much.
pub data Linchpin { reversal: Reversal, equals: Int }

// Untangling the cast counts for most. Next comes how many characters would change sides or have a
// triangle turn over, and last how far the tension would move.
fn Reversal.weight(self) -> (Bool, Int, Int) {
  triangles = @calmed + @stirred
  reach = match @effect {
    :moves(movers) => movers.size
    else => if triangles > 0 { triangles + 2 } else { 0 }
  }

  (@effect == :untangles, reach, (@stirred - @calmed).abs())
}

fn Reversal.does_anything(self) -> Bool { @effect != :stays_tangled or @calmed + @stirred > 0 }

// Among equals, it's the tie between the best-connected characters, and then the earliest.
pub fn linchpin(web: Web) -> Linchpin? {
  seats = seating(web.ties)
  pairs = web.ties.keys().sorted_by(pair => {
    (-web.count_ties(pair.low) - web.count_ties(pair.high), pair.low, pair.high)
  })

  reversals = pairs.map(pair => reversal(web, seats, pair)).filter(it => it.does_anything())
  best = try reversals.max_by(it => it.weight())
  Linchpin { reversal: best, equals: reversals.count(it => it.weight() == best.weight()) - 1 }
}

fn reversal(web: Web, seats: Seating?, pair: Pair) -> Reversal {
  bond = web.ties[pair]
  var calmed = 0, stirred = 0
  for third in web.people {
    with_low = web.bond(third, pair.low) else continue
    with_high = web.bond(third, pair.high) else continue
    is_easy = (with_low == with_high) == (bond == :allies)
    if is_easy { stirred += 1 } else { calmed += 1 }
  }

  effect: Effect = match (seats, seating(reversed(web.ties, pair))) {
    (none, none) => :stays_tangled
    (none, some(_)) => :untangles
    (some(_), none) => :tangles
    (some(before), some(after)) => :moves(movers(before, after, pair))
  }

  Reversal { pair, bond, calmed, stirred, effect }
}

fn reversed(take ties: Ties, pair: Pair) -> Ties {
  ties[pair] = ties[pair].opposite()
  ties
}

// The tie is the only link between two groups, and it's the smaller that is said to cross over.
fn movers(before: Seating, after: Seating, pair: Pair) -> List<Id> {
  linked = before.keys().filter(id => before[id].anchor == before[pair.low].anchor).sorted()
  crossing = linked.filter(id => before[id] != after[id])
  staying = linked.filter(id => before[id] == after[id])
  if crossing.size <= staying.size { crossing } else { staying }
}
