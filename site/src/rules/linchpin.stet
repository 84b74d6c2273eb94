// Finds the one tie whose reversal would do most to rearrange the cast.
import ./camps { Seating, seating, verdict }
import ./triangles { Triangle, is_uneasy, uneasy }
import ./web { Bond, Id, Pair, Ties, Web }

part proofs/linchpin

// What a reversal would do to the question of camps.
pub type Effect =
  | untangles
  | tangles
  | moves(List<Id>)  // These characters would change sides.
  | stays_tangled

// `bond` is what the tie is now. `calmed` and `stirred` count the triangles that would stop being
// uneasy, and those that would start.
pub data Reversal { pair: Pair, bond: Bond, calmed: Int, stirred: Int, effect: Effect }

// `equals` counts the other ties that would do just as much.
pub data Linchpin { reversal: Reversal, equals: Int }

// Untangling the cast counts for most. Next comes how many characters would change sides or have a
// triangle turn over, and last how far the tension would move.
fn Reversal.weight(self) -> (Bool, Int, Int) {
  triangles = @calmed + @stirred
  reach = match @effect {
    :moves(movers) => movers.size
    else => if triangles > 0 { triangles + 2 } else { 0 }
  }

  (@effect == :untangles, reach, (@stirred - @calmed).abs())
}

fn Reversal.does_anything(self) -> Bool { @effect != :stays_tangled or @calmed + @stirred > 0 }

// Among equals, it's the tie between the best-connected characters, and then the earliest.
pub fn linchpin(web: Web) -> Linchpin? {
  claim if result is some(found) { found.reversal.is_true_of(web.ties) }

  seats = seating(web.ties)
  pairs = web.ties.keys().sorted_by(pair => {
    (-web.count_ties(pair.low) - web.count_ties(pair.high), pair.low, pair.high)
  })

  reversals = pairs.map(pair => reversal(web, seats, pair)).filter(it => it.does_anything())
  best = try reversals.max_by(it => it.weight())
  Linchpin { reversal: best, equals: reversals.count(it => it.weight() == best.weight()) - 1 }
}

// What's said of a reversal is what the page would find in the web once it had been made.
pub spec fn Reversal.is_true_of(self, before: Ties) -> Bool {
  before.get(@pair) == @bond and {
    after = reversed(before, @pair)
    @calmed == count_uneasy_only_in(before, after)
      and @stirred == count_uneasy_only_in(after, before)
      and @effect.is_true_of(before, after, @pair)
  }
}

spec fn count_uneasy_only_in(these: Ties, those: Ties) -> Int {
  uneasy(these).keys().filter(triangle => not is_uneasy(those, triangle)).size
}

spec fn Effect.is_true_of(self, before: Ties, after: Ties, pair: Pair) -> Bool {
  (was_tangled, is_tangled) = (verdict(before) is :tangled, verdict(after) is :tangled)
  match self {
    :untangles => was_tangled and not is_tangled
    :tangles => not was_tangled and is_tangled
    :stays_tangled => was_tangled and is_tangled
    :moves(people) =>
      not was_tangled and not is_tangled and are_the_fewest_to_move(before, pair, people)
  }
}

// Moving these people across the line suits the reversal of this tie, and upsets no other.
spec fn is_only_link(ties: Ties, link: Pair, people: [Id]) -> Bool {
  every pair, _ in ties { camps.cuts(people, pair) == (pair == link) }
}

spec fn are_the_fewest_to_move(ties: Ties, link: Pair, people: [Id]) -> Bool {
  is_only_link(ties, link, people) and every others: List<Id> {
    if is_only_link(ties, link, others) { people.size <= others.size }
  }
}

fn reversal(web: Web, seats: Seating?, pair: Pair) -> Reversal {
  proved require web.ties.has(pair) and is_seating_of(web.ties, seats)
  claim result.pair == pair and result.is_true_of(web.ties)

  after = reversed(web.ties, pair)
  (calmed, stirred) = count_turned(web, pair)
  proof one_triangle_for_each_third(web.ties, after, pair, web.people.keys())
  proof one_triangle_for_each_third(after, web.ties, pair, web.people.keys())
  Reversal {
    pair,
    bond: web.ties[pair],
    calmed,
    stirred,
    effect: effect(web.ties, after, seats, pair),
  }
}

// Reversing a tie turns over just the triangles that it's a side of.
fn count_turned(web: Web, pair: Pair) -> (Int, Int) {
  proved require web.ties.has(pair)
  claim result.0
    == web.people.keys().filter(third => is_uneasy_with(web.ties, pair, third) == true).size
  claim result.1
    == web.people.keys().filter(third => is_uneasy_with(web.ties, pair, third) == false).size

  bond = web.ties[pair]
  var calmed = 0, stirred = 0
  for third in web.people.keys() {
    with_low = web.bond(third, pair.low) else continue
    with_high = web.bond(third, pair.high) else continue
    is_easy = (with_low == with_high) == (bond == :allies)
    if is_easy { stirred += 1 } else { calmed += 1 }
  }

  (calmed, stirred)
}

fn effect(ties: Ties, turned: Ties, seats: Seating?, pair: Pair) -> Effect {
  proved require differ_only_at(ties, turned, pair) and is_seating_of(ties, seats)
  claim result.is_true_of(ties, turned, pair)

  match (seats, seating(turned)) {
    (none, none) => :stays_tangled
    (none, some(_)) => :untangles
    (some(_), none) => :tangles
    (some(before), some(after)) => :moves(movers(before, after, pair, ties, turned))
  }
}

pub fn reversed(take ties: Ties, pair: Pair) -> Ties {
  require ties.has(pair)
  claim result.has(pair) and result.get(pair) != (old ties).get(pair)
  claim every other: Pair { other == pair or result.get(other) == (old ties).get(other) }

  ties[pair] = ties[pair].opposite()
  ties
}

// The tie is the only link between two groups, and it's the smaller that is said to cross over.
fn movers(before: Seating, after: Seating, pair: Pair, ties: Ties, turned: Ties) -> List<Id> {
  proved require differ_only_at(ties, turned, pair) and camps.anchors_are_linked(before, ties)
  proved require is_honored(before, ties) and is_honored(after, turned)
  claim are_the_fewest_to_move(ties, pair, result)

  (crossing, staying) = (end_of(before, after, pair, true), end_of(before, after, pair, false))
  proof either_end_suits(ties, turned, before, after, pair, crossing, true)
  proof either_end_suits(ties, turned, before, after, pair, staying, false)
  prove every others: List<Id> {
    if is_only_link(ties, pair, others) { min(crossing.size, staying.size) <= others.size }
  } by {
    one_end_has_to_move(ties, before, after, pair, crossing, staying, others)
  }

  if crossing.size <= staying.size { crossing } else { staying }
}

// Those in the tie's piece of the web who change sides with respect to its anchor, or who don't.
fn end_of(before: Seating, after: Seating, pair: Pair, crosses: Bool) -> List<Id> {
  claim is_one_end(before, after, pair, result, crosses) and result.all_distinct(id => id)

  linked = before.keys().filter(id => before[id].anchor == before[pair.low].anchor)
  linked.filter(id => (before[id].is_opposed != after[id].is_opposed) == crosses).sorted()
}
