// Finds the single changes to a tie that would raise a chapter's tension, and ranks them.
import ./triangles { Triangle, is_uneasy, uneasy }
import ./web { Bond, Id, Pair, Ties, Web }

// The pair's tie goes from `was` to `bond`, and the tension from `before` to `after`. `thirds` are
// the other corners of the triangles that this makes uneasy.
pub data Twist { pair: Pair, was: Bond?, bond: Bond, before: Int, after: Int, thirds: List<Id> }

// `after` has this bond between the pair, or none, and every other tie as it was.
pub spec fn is_one_change(before: Ties, after: Ties, pair: Pair, bond: Bond?) -> Bool {
  after.get(pair) == bond
    and every other: Pair { other == pair or after.get(other) == before.get(other) }
}

// What's said of a twist is what the page would find in the web once it had been made.
pub spec fn Twist.is_true_of(self, web: Web) -> Bool {
  web.people.has(@pair.low)
    and web.people.has(@pair.high)
    and @was == web.ties.get(@pair)
    and @was != @bond
    and @before == uneasy(web.ties).size
    and @after > @before
    and every changed: Ties {
      if is_one_change(web.ties, changed, @pair, @bond) { @after == uneasy(changed).size }
    }
}

// The order as the ticket words it. It's kept apart from the sort's key, which it checks.
spec fn Twist.goes_before(self, other: Twist, web: Web) -> Bool {
  (rise, other_rise) = (@after - @before, other.after - other.before)
  if rise != other_rise { return rise > other_rise }
  ties = web.count_ties(@pair.low) + web.count_ties(@pair.high)
  other_ties = web.count_ties(other.pair.low) + web.count_ties(other.pair.high)
  if ties != other_ties { return ties > other_ties }
  if @pair.low != other.pair.low { return @pair.low < other.pair.low }
  if @pair.high != other.pair.high { return @pair.high < other.pair.high }
  @bond == :allies and other.bond == :enemies
}

// The best comes first. It's shown only one chapter's web, so no later chapter can affect it.
pub fn twists(web: Web) -> List<Twist> {
  claim every twist in result { twist.is_true_of(web) }
  claim every later in 0..result.size {
    every earlier in 0..later { result[earlier].goes_before(result[later], web) }
  }

  people = web.roll()
  tension = uneasy(web.ties).size
  var found = List<Twist>()
  for low in people {
    for high in people {
      if low >= high { continue }
      for bond in Bond.all {
        if twist(web.ties, people, tension, Pair { low, high }, bond) is some(it) { found.push(it) }
      }
    }
  }

  counts = Map.of(people, id => (id, web.count_ties(id)))
  found.sorted_by(it => {
    ties = counts[it.pair.low] + counts[it.pair.high]
    (it.before - it.after, -ties, it.pair.low, it.pair.high, it.bond == :enemies)
  })
}

// A change to a tie touches only the triangles that it's a side of.
fn twist(ties: Ties, people: [Id], before: Size, pair: Pair, bond: Bond) -> Twist? {
  was = ties.get(pair)
  if was == bond { return none }
  thirds = people.filter(third => is_strained(ties, pair, bond, third))
  calmed = if was is some(old_bond) {
    people.count(third => is_strained(ties, pair, old_bond, third))
  } else {
    0
  }

  if thirds.size <= calmed { return none }
  Twist { pair, was, bond, before, after: before + thirds.size - calmed, thirds }
}

// Whether these three would be an uneasy triangle, if the pair had this bond.
fn is_strained(ties: Ties, pair: Pair, bond: Bond, third: Id) -> Bool {
  if pair.has(third) { return false }
  with_low = ties.get(Pair.of(third, pair.low)) else return false
  with_high = ties.get(Pair.of(third, pair.high)) else return false
  (with_low == with_high) != (bond == :allies)
}

// Who would be the ally of two enemies, in the triangle with this third. Nobody is when all three
// would be at odds.
pub fn Twist.caught_with(self, web: Web, third: Id) -> Id? {
  is_friend_of_low = web.bond(third, @pair.low) == :allies
  match @bond {
    :allies => if is_friend_of_low { @pair.low } else { @pair.high }
    :enemies => if is_friend_of_low { third } else { none }
  }
}

// Whoever is caught between in the triangles that it makes uneasy, in the order that they were
// added.
pub fn Twist.caught(self, web: Web) -> List<Id> {
  web.roll().filter(id => @thirds.any(third => @caught_with(web, third) == id))
}
