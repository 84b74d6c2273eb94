// Who is on stage in one chapter, and how they stand with each other.
import json { Json }

// A character's number, which stays the same when the character is renamed.
pub type Id = Int

pub type Bond = allies | enemies
pub Bond is Json

pub fn Bond.opposite(self) -> Bond {
  claim result != self

  if self == :allies { :enemies } else { :allies }
}

// Two different characters. The order is fixed, so a tie is always mutual and has one spelling.
pub data Pair { low: Id, high: Id } where low < high
pub Pair is Json

pub fn Pair.of(one: Id, other: Id) -> Pair {
  require one != other
  claim (result.low, result.high) == (one, other) or (result.low, result.high) == (other, one)

  Pair { low: min(one, other), high: max(one, other) }
}

pub fn Pair.has(self, id: Id) -> Bool { @low == id or @high == id }

pub type Ties = Map<Pair, Bond>

// `after` has this bond between the pair, or none, and every other tie as it was.
pub spec fn is_one_change(before: Ties, after: Ties, pair: Pair, bond: Bond?) -> Bool {
  after.get(pair) == bond
    and every other: Pair { other == pair or after.get(other) == before.get(other) }
}

pub type Web { pub readonly people: Set<Id>, pub readonly ties: Ties }
  claim every pair, _ in @ties { @people.has(pair.low) and @people.has(pair.high) }

// A tie sleeps while either character is off stage.
pub fn Web.new(take people: Set<Id>, ties: Ties) -> Web {
  awake = ties.filter((pair, _) => people.has(pair.low) and people.has(pair.high))
  Web { people, ties: awake }
}

pub fn Web.bond(self, one: Id, other: Id) -> Bond? {
  claim every pair: Pair {
    if (pair.low, pair.high) == (one, other) or (pair.low, pair.high) == (other, one) {
      result == @ties.get(pair)
    }
  }

  if one == other { none } else { @ties.get(Pair.of(one, other)) }
}

// The characters who have this bond with someone, in the order that they were created.
pub fn Web.partners(self, id: Id, bond: Bond) -> List<Id> {
  @roll().filter(other => @bond(id, other) == bond)
}

pub fn Web.count_ties(self, id: Id) -> Int { @ties.count((pair, _) => pair.has(id)) }

// Everyone on stage, in the order that they were created.
pub fn Web.roll(self) -> List<Id> {
  claim result.size == @people.size and every id: Id { result.has(id) == @people.has(id) }

  @people.keys().sorted()
}
