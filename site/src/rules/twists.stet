// Finds the single changes to a tie that would raise a chapter's tension, and ranks them.
import ./triangles {
  Triangle, is_side_of, is_strained, is_uneasy, one_triangle_for_each_third, third_corner,
  triangle_on, uneasy, uneasy_bond_with,
}
import ./web { Bond, Id, Pair, Ties, Web, is_one_change }

part proofs/twists

// The pair's tie goes from `was` to `bond`, and the tension from `before` to `after`. `thirds` are
// the other corners of the triangles that this makes uneasy.
pub data Twist { pair: Pair, was: Bond?, bond: Bond, before: Int, after: Int, thirds: List<Id> }

// What's said of a twist is what the page would find in the web once it had been made.
spec fn Twist.is_true_of(self, web: Web, changed: Ties) -> Bool {
  web.people.has(@pair.low)
    and web.people.has(@pair.high)
    and @was == web.ties.get(@pair)
    and @was != @bond
    and @before == uneasy(web.ties).size
    and @after == uneasy(changed).size
    and @after > @before
    and every third: Id {
      triangle = triangle_on(@pair, third)
      @thirds.has(third)
        == (not @pair.has(third)
          and is_uneasy(changed, triangle)
          and not is_uneasy(web.ties, triangle))
    }
}

// The order as the README words it. It's kept apart from the sort's key, which it checks.
spec fn Twist.goes_before(self, other: Twist, web: Web) -> Bool {
  (rise, other_rise) = (@after - @before, other.after - other.before)
  if rise != other_rise { return rise > other_rise }
  ties = web.count_ties(@pair.low) + web.count_ties(@pair.high)
  other_ties = web.count_ties(other.pair.low) + web.count_ties(other.pair.high)
  if ties != other_ties { return ties > other_ties }
  if @pair.low != other.pair.low { return @pair.low < other.pair.low }
  if @pair.high != other.pair.high { return @pair.high < other.pair.high }
  @bond == :allies and other.bond == :enemies
}

// The best comes first. It's shown only one chapter's web, so no later chapter can affect it.
pub fn twists(web: Web) -> List<Twist> {
  claim every it in result { it.is_worked_out_from(web) }
  claim every change: Candidate {
    if change.is_a_twist_in(web) { change.is_among(result) }
  }

  claim every later in 0..result.size {
    every earlier in 0..later { result[earlier].goes_before(result[later], web) }
  }

  people = web.roll()
  tension = uneasy(web.ties).size
  all = candidates(people)
  var found = List<Twist>()
  for at, change in all {
    invariant every it in found {
      it.is_worked_out_from(web) and all[..at].has(Candidate { pair: it.pair, bond: it.bond })
    }

    invariant every done in all[..at] {
      if done.is_a_twist_in(web) { done.is_among(found) }
    }

    invariant found.all_distinct(it => (it.pair, it.bond))

    if twist(web, people, tension, change.pair, change.bond) is some(it) { found.push(it) }
  }

  ranked(web, found)
}

fn ranked(web: Web, found: [Twist]) -> List<Twist> {
  proved require found.all_distinct(it => (it.pair, it.bond))
  proved require every it in found { web.people.has(it.pair.low) and web.people.has(it.pair.high) }
  claim is_permutation(result, found)
  claim every later in 0..result.size {
    every earlier in 0..later { result[earlier].goes_before(result[later], web) }
  }

  counts = Map.of(web.roll(), id => (id, web.count_ties(id)))
  found.sorted_by(it => {
    ties = counts[it.pair.low] + counts[it.pair.high]
    (it.before - it.after, -ties, it.pair.low, it.pair.high, it.bond == :enemies)
  })
}

// `changed` is the web after any one change to a tie between two people on stage, even ending it.
// If that raises the tension, it's among the twists, and it does no more than the first.
pub proof fn no_change_does_more(web: Web, found: List<Twist>, changed: Ties, pair: Pair) {
  require identical(found, twists(web)) and web.people.has(pair.low) and web.people.has(pair.high)
  require is_one_change(web.ties, changed, pair, changed.get(pair))
  claim if uneasy(changed).size > uneasy(web.ties).size {
    (any it in found { it.pair == pair and it.bond == changed.get(pair) })
      and uneasy(changed).size <= found[0].after
  }

  tension_moves_by_rise(web, changed, pair, changed.get(pair))
  if changed.get(pair) is some(bond) {
    prove if rise(web, pair, bond) > 0 { Candidate { pair, bond }.is_among(found) }
  }
}

pub proof fn a_twist_does_what_it_says(web: Web, it: Twist, changed: Ties) {
  require twists(web).has(it) and is_one_change(web.ties, changed, it.pair, it.bond)
  claim it.is_true_of(web, changed)

  tension_moves_by_rise(web, changed, it.pair, it.bond)
}

data Candidate { pair: Pair, bond: Bond }

fn candidates(people: [Id]) -> List<Candidate> {
  claim every it: Candidate {
    result.has(it) == (people.has(it.pair.low) and people.has(it.pair.high))
  }

  claim result.all_distinct(it => it)

  var all = Set<Candidate>()
  for done, low in people {
    for index, high in people {
      invariant every it: Candidate {
        all.has(it)
          == ((people[..done].has(it.pair.low) and people.has(it.pair.high))
            or (it.pair.low == low and people[..index].has(it.pair.high)))
      }

      if low >= high { continue }
      all.add(Candidate { pair: Pair { low, high }, bond: :allies })
      all.add(Candidate { pair: Pair { low, high }, bond: :enemies })
    }
  }

  all.keys()
}

// A change to a tie touches only the triangles that it's a side of.
fn twist(web: Web, people: [Id], before: Size, pair: Pair, bond: Bond) -> Twist? {
  proved require identical(people, web.roll()) and before == uneasy(web.ties).size
  proved require web.people.has(pair.low) and web.people.has(pair.high)
  claim (result is none) == (rise(web, pair, bond) <= 0)
  claim if result is some(it) {
    it.pair == pair and it.bond == bond and it.is_worked_out_from(web)
  }

  was = web.ties.get(pair)
  if was == bond { return none }
  var thirds = List<Id>(), calmed = 0
  for at, third in people {
    invariant thirds == people[..at].filter(id => is_strained(web.ties, pair, bond, id))
    invariant calmed == people[..at].count(id => is_strained(web.ties, pair, was, id))

    straining = uneasy_bond_with(web.ties, pair, third) else continue
    if straining == bond { thirds.push(third) } else if straining == was { calmed += 1 }
  }

  if thirds.size <= calmed { return none }
  Twist { pair, was, bond, before, after: before + thirds.size - calmed, thirds }
}

// Who would be the ally of two enemies, in the triangle with this third. Nobody is when all three
// would be at odds.
pub fn Twist.caught_with(self, web: Web, third: Id) -> Id? {
  is_friend_of_low = web.bond(third, @pair.low) == :allies
  match @bond {
    :allies => if is_friend_of_low { @pair.low } else { @pair.high }
    :enemies => if is_friend_of_low { third } else { none }
  }
}

// Whoever is caught between in the triangles that it makes uneasy, in the order that they were
// added.
pub fn Twist.caught(self, web: Web) -> List<Id> {
  web.roll().filter(id => @thirds.any(third => @caught_with(web, third) == id))
}

// `caught` is just those whom the page would find caught between in the newly uneasy triangles.
pub proof fn the_caught_are_named(web: Web, it: Twist, changed: Ties, id: Id) {
  require it.is_true_of(web, changed) and is_one_change(web.ties, changed, it.pair, it.bond)
  claim it.caught(web).has(id) == any triangle: Triangle {
    is_uneasy(changed, triangle)
      and not is_uneasy(web.ties, triangle)
      and triangle.caught_between(changed) == id
  }

  prove every third in it.thirds {
    it.caught_with(web, third) == triangle_on(it.pair, third).caught_between(changed)
  }

  prove every triangle: Triangle {
    if is_uneasy(changed, triangle) and not is_uneasy(web.ties, triangle) {
      third = third_corner(triangle, it.pair)
      it.thirds.has(third) and triangle_on(it.pair, third) == triangle
    }
  }
}
