// Tests whether a cast divides into two camps.
import ./web { Bond, Id, Pair, Ties, Web }

// Everyone who has a tie is in one of these, and nobody else is.
pub data Camps { first: Set<Id>, second: Set<Id> }

// The first camp and the second, each in the order that its members were added.
pub fn Camps.sides(self) -> List<List<Id>> { [@first.keys().sorted(), @second.keys().sorted()] }

pub fn Camps.unaligned(self, web: Web) -> List<Id> {
  web.roll().filter(id => not @first.has(id) and not @second.has(id))
}

pub type Verdict =
  | at_peace  // There's no feud, so there's nothing to take sides over.
  | divided(Camps)
  | tangled  // There's no way to draw the line.

// The rule as the brief words it: every alliance lies within a camp, and every feud runs between.
pub spec fn Camps.fit(self, ties: Ties) -> Bool {
  every pair, bond in ties {
    both_first = @first.has(pair.low) and @first.has(pair.high)
    both_second = @second.has(pair.low) and @second.has(pair.high)
    across = (@first.has(pair.low) and @second.has(pair.high))
      or (@second.has(pair.low) and @first.has(pair.high))
    if bond == :allies { both_first or both_second } else { across }
  }
}

// Whether a line drawn round these characters cuts every feud and no alliance.
pub spec fn is_clean_line(ties: Ties, inside: Set<Id>) -> Bool {
  every pair, bond in ties {
    (inside.has(pair.low) == inside.has(pair.high)) == (bond == :allies)
  }
}

spec fn has_a_tie(ties: Ties, id: Id) -> Bool {
  any pair, _ in ties { pair.low == id or pair.high == id }
}

pub fn verdict(ties: Ties) -> Verdict {
  claim if result is :divided(camps) { camps.fit(ties) }

  // Nobody is put in both camps, and a cast is never called tangled when it could be divided.
  claim if result is :divided(camps) {
    every id in camps.first { not camps.second.has(id) }
  }

  // Someone with no tie is in neither.
  claim if result is :divided(camps) {
    every id: Id {
      if camps.first.has(id) or camps.second.has(id) { has_a_tie(ties, id) }
    }
  }

  claim if result is :tangled {
    every inside: Set<Id> { not is_clean_line(ties, inside) }
  }

  claim if seating(ties) returns seats { (result is :tangled) == (seats is none) }
  claim (result is :at_peace) == every _, bond in ties { bond == :allies }

  prove if (every _, bond in ties { bond == :allies }) { is_clean_line(ties, Set<Id>()) }
  if ties.all((_, bond) => bond == :allies) { return :at_peace }
  seats = seating(ties) else return :tangled
  :divided(Camps { first: side(seats, false), second: side(seats, true) })
}

fn side(seats: Seating, is_opposed: Bool) -> Set<Id> {
  claim every id: Id {
    result.has(id) == (seats.has(id) and seats[id].is_opposed == is_opposed)
  }

  Set.of(seats.filter((_, seat) => seat.is_opposed == is_opposed).keys())
}

// Characters who are joined by any chain of ties share an anchor, who is the earliest of them.
// Each is either on the anchor's side or opposed to it.
pub data Seat { anchor: Id, is_opposed: Bool }
pub type Seating = Map<Id, Seat>

pub spec fn honors(seats: Seating, pair: Pair, bond: Bond) -> Bool {
  one = seats.get(pair.low) else return false
  other = seats.get(pair.high) else return false
  one.anchor == other.anchor and (one.is_opposed == other.is_opposed) == (bond == :allies)
}

// No seat is a guess: every clean line puts each character where the seating does.
spec fn is_forced(seats: Seating, ties: Ties) -> Bool {
  every inside: Set<Id> {
    if is_clean_line(ties, inside) {
      every id, seat in seats {
        (inside.has(id) != inside.has(seat.anchor)) == seat.is_opposed
      }
    }
  }
}

// Only those who are joined by ties share an anchor. So if two lines cut just the same ties, then
// within each piece of the web they're the same line.
pub spec fn anchors_are_linked(seats: Seating, ties: Ties) -> Bool {
  every one: List<Id> {
    every other: List<Id> {
      if cut_alike(one, other, ties) { agree_by_piece(one, other, seats) }
    }
  }
}

pub spec fn cut_alike(one: [Id], other: [Id], ties: Ties) -> Bool {
  every pair, _ in ties { cuts(one, pair) == cuts(other, pair) }
}

pub spec fn agree_by_piece(one: [Id], other: [Id], seats: Seating) -> Bool {
  every id, seat in seats {
    (one.has(id) == other.has(id)) == (one.has(seat.anchor) == other.has(seat.anchor))
  }
}

pub spec fn cuts(inside: [Id], pair: Pair) -> Bool { inside.has(pair.low) != inside.has(pair.high) }

// Seats everyone who has a tie, or gives none if the ties contradict each other.
pub fn seating(ties: Ties) -> Seating? {
  claim if result is some(seats) {
    anchors_are_linked(seats, ties) and every pair, bond in ties { honors(seats, pair, bond) }
  }

  claim if result is some(seats) {
    every id, _ in seats { has_a_tie(ties, id) }
  }

  claim if result is none {
    every inside: Set<Id> { not is_clean_line(ties, inside) }
  }

  var seats = Map<Id, Seat>()
  for pair, bond in ties {
    invariant is_forced(seats, ties)
    invariant anchors_are_linked(seats, ties)
    invariant every id, _ in seats { has_a_tie(ties, id) }
    invariant every done, its_bond in ties { _rest.has(done) or honors(seats, done, its_bond) }

    one = copy seats.get_or_insert(pair.low, Seat { anchor: pair.low, is_opposed: false })
    other = copy seats.get_or_insert(pair.high, Seat { anchor: pair.high, is_opposed: false })
    is_honored = (one.is_opposed == other.is_opposed) == (bond == :allies)
    if one.anchor != other.anchor {
      join(edit seats, Pair.of(one.anchor, other.anchor), not is_honored)
    } else if not is_honored {
      return none
    }
  }

  seats
}

// Moves the later anchor's group to the earlier anchor, with its two sides swapped if need be.
fn join(edit seats: Seating, anchors: Pair, swaps_sides: Bool) {
  claim every id: Id { seats.has(id) == (old seats).has(id) }
  claim every id, seat in old seats {
    moved = Seat { anchor: anchors.low, is_opposed: seat.is_opposed != swaps_sides }
    seats.get(id) == if seat.anchor == anchors.high { moved } else { seat }
  }

  for _, edit seat in seats {
    if seat.anchor == anchors.high {
      seat = Seat { anchor: anchors.low, is_opposed: seat.is_opposed != swaps_sides }
    }
  }
}

// How many pieces the web is in. No tie joins two pieces, so each could swap its sides.
pub fn count_pieces(seats: Seating) -> Size { Set.of(seats.values().map(seat => seat.anchor)).size }
