// Finds the one tie whose reversal would do most to rearrange the cast.
import ./camps { Seating, seating, verdict }
import ./triangles {
  is_strained, is_uneasy, one_triangle_for_each_third, triangle_on, uneasy, uneasy_bond_with,
}
import ./web { Bond, Id, Pair, Ties, Web, is_one_change }

part proofs/linchpin

// What a reversal would do to the question of camps.
pub type Effect =
  | untangles
  | tangles
  | moves(List<Id>)  // These characters would change sides.
  | stays_tangled

// `bond` is what the tie is now. `calmed` and `stirred` count the triangles that would stop being
// uneasy, and those that would start.
pub data Reversal { pair: Pair, bond: Bond, calmed: Int, stirred: Int, effect: Effect }

// `equals` counts the other ties that would do just as much.
pub data Linchpin { reversal: Reversal, equals: Int }

// Untangling the cast counts for most. Next comes how many characters would change sides or have a
// triangle turn over, and last how far the tension would move.
fn Reversal.weight(self) -> (Bool, Int, Int) {
  triangles = @calmed + @stirred
  reach = match @effect {
    :moves(movers) => movers.size
    else => if triangles > 0 { triangles + 2 } else { 0 }
  }

  (@effect == :untangles, reach, (@stirred - @calmed).abs())
}

fn Reversal.does_anything(self) -> Bool { @effect != :stays_tangled or @calmed + @stirred > 0 }

// The ranking as the README words it. It's kept apart from `weight`, which it checks.
spec fn Reversal.outranks(self, other: Reversal) -> Bool {
  if (@effect is :untangles) != (other.effect is :untangles) { return @effect is :untangles }
  if @people_touched() != other.people_touched() {
    return @people_touched() > other.people_touched()
  }

  (@calmed - @stirred).abs() > (other.calmed - other.stirred).abs()
}

// Each triangle that turns over has the tie's own two people, and one more.
spec fn Reversal.people_touched(self) -> Int {
  if @effect is :moves(people) { return people.size }
  if @calmed + @stirred > 0 { 2 + @calmed + @stirred } else { 0 }
}

spec fn Reversal.is_idle(self) -> Bool {
  @effect is :stays_tangled and @calmed == 0 and @stirred == 0
}

spec fn Reversal.is_level_with(self, other: Reversal) -> Bool {
  not @is_idle() and not @outranks(other) and not other.outranks(self)
}

spec fn comes_first(web: Web, one: Pair, other: Pair) -> Bool {
  ones = web.count_ties(one.low) + web.count_ties(one.high)
  others = web.count_ties(other.low) + web.count_ties(other.high)
  ones > others
    or (ones == others
      and (one.low < other.low or (one.low == other.low and one.high <= other.high)))
}

// Among equals, it's the tie between the best-connected characters, and then the earliest.
pub fn linchpin(web: Web) -> Linchpin? {
  claim (result is none) == every it in reversals(web) { it.is_idle() }
  claim if result is some(found) {
    found.reversal.is_true_of(web.ties) and not found.reversal.is_idle()
  }

  claim if result is some(found) {
    every other in reversals(web) {
      not other.outranks(found.reversal)
        and if other.is_level_with(found.reversal) {
          comes_first(web, found.reversal.pair, other.pair)
        }
    }
  }

  claim if result is some(found) {
    found.equals + 1 == reversals(web).count(it => it.is_level_with(found.reversal))
  }

  // A writer is never sent to another tie when there's one that would untangle her cast.
  claim every pair, _ in web.ties {
    if verdict(web.ties) is :tangled and verdict(reversed(web.ties, pair)) is not :tangled {
      result is some(found) and found.reversal.effect is :untangles
    }
  }

  all = reversals(web)
  prove every it in all {
    if verdict(web.ties) is :tangled and verdict(reversed(web.ties, it.pair)) is not :tangled {
      it.effect is :untangles
    }
  }

  lead = try weightiest(all)
  best = all[lead]
  prove best.is_true_of(web.ties)
  prove not best.is_idle()
  prove every other in all { not other.outranks(best) }
  prove every other in all {
    if other.effect is :untangles { best.effect is :untangles }
  }

  prove every at, other in all {
    if other.is_level_with(best) { at >= lead and comes_first(web, best.pair, other.pair) }
  }

  Linchpin { reversal: best, equals: count_level_with(all, best) - 1 }
}

fn count_level_with(all: [Reversal], best: Reversal) -> Int {
  proved require every it in all { it.calmed >= 0 and it.stirred >= 0 }
  proved require best.calmed >= 0 and best.stirred >= 0
  claim result == all.count(it => it.is_level_with(best))

  all.count(it => it.does_anything() and it.weight() == best.weight())
}

// The index of the first that does most, if any does anything.
fn weightiest(all: [Reversal]) -> Size? {
  proved require every it in all { it.calmed >= 0 and it.stirred >= 0 }
  claim (result is none) == every it in all { it.is_idle() }
  claim if result is some(best) { is_first_of_the_best(all, best) }

  var best: Size? = none
  for at, it in all {
    invariant (best is none) == every done in 0..at { all[done].is_idle() }

    // A later tie takes the lead only by doing more, so the first of equals keeps it.
    invariant if best is some(lead) { is_first_of_the_best(all[..at], lead) }

    if not it.does_anything() { continue }
    if best is some(lead) and it.weight() <= all[lead].weight() { continue }
    best = at
  }

  best
}

spec fn is_first_of_the_best(all: [Reversal], best: Size) -> Bool {
  best < all.size and not all[best].is_idle() and every at, other in all {
    not other.outranks(all[best]) and (at >= best or not other.is_level_with(all[best]))
  }
}

// One for each tie, with the best-connected pairs first.
fn reversals(web: Web) -> List<Reversal> {
  claim result.size == web.ties.size and every pair, _ in web.ties {
    any it in result { it.pair == pair }
  }

  claim every it in result {
    it.is_true_of(web.ties) and it.calmed >= 0 and it.stirred >= 0
  }

  claim every later in 0..result.size {
    every earlier in 0..later { comes_first(web, result[earlier].pair, result[later].pair) }
  }

  seats = seating(web.ties)
  pairs = web.ties.keys().sorted_by(pair => {
    (-web.count_ties(pair.low) - web.count_ties(pair.high), pair.low, pair.high)
  })

  pairs.map(pair => reversal(web, seats, pair))
}

// What's said of a reversal is what the page would find in the web once it had been made.
pub spec fn Reversal.is_true_of(self, before: Ties) -> Bool {
  before.get(@pair) == @bond and {
    after = reversed(before, @pair)
    @calmed == count_uneasy_only_in(before, after)
      and @stirred == count_uneasy_only_in(after, before)
      and @effect.is_true_of(before, after, @pair)
  }
}

spec fn count_uneasy_only_in(these: Ties, those: Ties) -> Int {
  uneasy(these).keys().filter(triangle => not is_uneasy(those, triangle)).size
}

spec fn Effect.is_true_of(self, before: Ties, after: Ties, pair: Pair) -> Bool {
  (was_tangled, is_tangled) = (verdict(before) is :tangled, verdict(after) is :tangled)
  match self {
    :untangles => was_tangled and not is_tangled
    :tangles => not was_tangled and is_tangled
    :stays_tangled => was_tangled and is_tangled
    :moves(people) =>
      not was_tangled and not is_tangled and are_the_fewest_to_move(before, pair, people)
  }
}

// Moving these people across the line suits the reversal of this tie, and upsets no other.
spec fn is_only_link(ties: Ties, link: Pair, people: [Id]) -> Bool {
  every pair, _ in ties { camps.cuts(people, pair) == (pair == link) }
}

spec fn are_the_fewest_to_move(ties: Ties, link: Pair, people: [Id]) -> Bool {
  is_only_link(ties, link, people) and every others: List<Id> {
    if is_only_link(ties, link, others) { people.size <= others.size }
  }
}

fn reversal(web: Web, seats: Seating?, pair: Pair) -> Reversal {
  proved require web.ties.has(pair) and is_seating_of(web.ties, seats)
  claim result.pair == pair and result.is_true_of(web.ties)
  claim result.calmed >= 0 and result.stirred >= 0

  after = reversed(web.ties, pair)
  (calmed, stirred) = count_turned(web, pair)
  proof a_reversal_turns_its_triangles(web, web.ties, after, pair)
  proof a_reversal_turns_its_triangles(web, after, web.ties, pair)
  Reversal {
    pair,
    bond: web.ties[pair],
    calmed,
    stirred,
    effect: effect(web.ties, after, seats, pair),
  }
}

// Reversing a tie turns over just the triangles that it's a side of.
fn count_turned(web: Web, pair: Pair) -> (Int, Int) {
  proved require web.ties.has(pair)
  claim result.0
    == web.people.keys().filter(third => is_uneasy_with(web.ties, pair, third) == true).size
  claim result.1
    == web.people.keys().filter(third => is_uneasy_with(web.ties, pair, third) == false).size

  bond = web.ties[pair]
  var calmed = 0, stirred = 0
  for third in web.people.keys() {
    straining = uneasy_bond_with(web.ties, pair, third) else continue
    if straining == bond { calmed += 1 } else { stirred += 1 }
  }

  (calmed, stirred)
}

fn effect(ties: Ties, turned: Ties, seats: Seating?, pair: Pair) -> Effect {
  proved require is_reversal(ties, turned, pair) and is_seating_of(ties, seats)
  claim result.is_true_of(ties, turned, pair)

  match (seats, seating(turned)) {
    (none, none) => :stays_tangled
    (none, some(_)) => :untangles
    (some(_), none) => :tangles
    (some(before), some(after)) => :moves(movers(before, after, pair, ties, turned))
  }
}

spec fn is_reversal(before: Ties, after: Ties, pair: Pair) -> Bool {
  before.has(pair) and is_one_change(before, after, pair, before[pair].opposite())
}

fn reversed(take ties: Ties, pair: Pair) -> Ties {
  require ties.has(pair)
  claim is_reversal(old ties, result, pair)

  ties[pair] = ties[pair].opposite()
  ties
}

// The tie is the only link between two groups, and it's the smaller that is said to cross over.
fn movers(before: Seating, after: Seating, pair: Pair, ties: Ties, turned: Ties) -> List<Id> {
  proved require is_reversal(ties, turned, pair) and camps.anchors_are_linked(before, ties)
  proved require is_honored(before, ties) and is_honored(after, turned)
  claim are_the_fewest_to_move(ties, pair, result)

  (crossing, staying) = (end_of(before, after, pair, true), end_of(before, after, pair, false))
  proof either_end_suits(ties, turned, before, after, pair, crossing, true)

  // Moving the other end instead would do as well.
  proof either_end_suits(ties, turned, before, after, pair, staying, false)
  prove every others: List<Id> {
    if is_only_link(ties, pair, others) { min(crossing.size, staying.size) <= others.size }
  } by {
    prove camps.cut_alike(crossing, others, ties)
    one_end_has_to_move(before, after, pair, crossing, staying, others)
  }

  if crossing.size <= staying.size { crossing } else { staying }
}

// Those in the tie's piece of the web who change sides with respect to its anchor, or who don't.
fn end_of(before: Seating, after: Seating, pair: Pair, crosses: Bool) -> List<Id> {
  claim is_one_end(before, after, pair, result, crosses) and result.all_distinct(id => id)

  linked = before.keys().filter(id => before[id].anchor == before[pair.low].anchor)
  linked.filter(id => (before[id].is_opposed != after[id].is_opposed) == crosses).sorted()
}
