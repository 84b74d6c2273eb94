// Finds the uneasy triangles: three characters, all tied, with one or three feuds among them.
import ./web { Bond, Id, Pair, Ties, Web, is_one_change }

part proofs/triangles

pub data Triangle { a: Id, b: Id, c: Id } where a < b < c

pub fn Triangle.corners(self) -> List<Id> { [@a, @b, @c] }

pub fn Triangle.sides(self) -> List<Pair> {
  [Pair { low: @a, high: @b }, Pair { low: @b, high: @c }, Pair { low: @a, high: @c }]
}

// The rule as the brief words it. It's kept apart from `uneasy_bond`, which it checks.
pub spec fn is_uneasy(ties: Ties, triangle: Triangle) -> Bool {
  first = ties.get(Pair { low: triangle.a, high: triangle.b }) else return false
  second = ties.get(Pair { low: triangle.b, high: triangle.c }) else return false
  third = ties.get(Pair { low: triangle.a, high: triangle.c }) else return false
  hostile = hostility(first) + hostility(second) + hostility(third)
  hostile == 1 or hostile == 3
}

spec fn hostility(bond: Bond) -> Int {
  if bond == :enemies { 1 } else { 0 }
}

// The bond that would make a triangle uneasy, given its other two sides. A friend's friend and an
// enemy's enemy ought to be friends, and anyone else an enemy. All the running code goes by this.
fn uneasy_bond(first: Bond, second: Bond) -> Bond {
  if first == second { :enemies } else { :allies }
}

// The pair's bond that would make their triangle with `third` uneasy. It's none unless that's
// someone else, who is tied to both.
pub fn uneasy_bond_with(ties: Ties, pair: Pair, third: Id) -> Bond? {
  if pair.has(third) { return none }
  uneasy_bond(try ties.get(Pair.of(third, pair.low)), try ties.get(Pair.of(third, pair.high)))
}

// Whether these three would be found uneasy, if the pair had this bond. Proofs count with this, and
// `one_triangle_for_each_third` holds it to `is_uneasy`.
pub spec fn is_strained(ties: Ties, pair: Pair, bond: Bond?, third: Id) -> Bool {
  bond is not none and uneasy_bond_with(ties, pair, third) == bond
}

pub fn uneasy(ties: Ties) -> Set<Triangle> {
  claim every triangle: Triangle { result.has(triangle) == is_uneasy(ties, triangle) }

  var found = Set<Triangle>()
  for first, _ in ties {
    invariant every triangle: Triangle {
      is_done = not _rest.has(Pair { low: triangle.a, high: triangle.b })
      found.has(triangle) == (is_done and is_uneasy(ties, triangle))
    }

    found.add_all(starting_with(ties, first))
  }

  found
}

// The uneasy triangles whose first two corners are this pair.
fn starting_with(ties: Ties, first: Pair) -> Set<Triangle> {
  require ties.has(first)
  claim every triangle: Triangle {
    starts_here = triangle.a == first.low and triangle.b == first.high
    result.has(triangle) == (starts_here and is_uneasy(ties, triangle))
  }

  var found = Set<Triangle>()
  for second, second_bond in ties {
    invariant every triangle: Triangle {
      starts_here = triangle.a == first.low and triangle.b == first.high
      is_done = not _rest.has(Pair { low: triangle.b, high: triangle.c })
      found.has(triangle) == (starts_here and is_done and is_uneasy(ties, triangle))
    }

    if second.low != first.high { continue }
    third_bond = ties.get(Pair { low: first.low, high: second.high }) else continue
    if third_bond == uneasy_bond(ties[first], second_bond) {
      found.add(Triangle { a: first.low, b: first.high, c: second.high })
    }
  }

  found
}

// Who is caught between the other two: an ally of both, while they feud. Nobody is when all three
// are enemies.
pub fn Triangle.caught_between(self, ties: Ties) -> Id? {
  claim if result is some(id) {
    @corners().has(id) and every side in @sides() {
      ties.get(side) == if side.has(id) { Bond.allies } else { Bond.enemies }
    }
  }

  claim if is_uneasy(ties, self) and result is none {
    every side in @sides() { ties.get(side) == Bond.enemies }
  }

  match (ties.get(Pair.of(@a, @b)), ties.get(Pair.of(@b, @c)), ties.get(Pair.of(@a, @c))) {
    (some(:allies), some(:enemies), some(:allies)) => @a
    (some(:allies), some(:allies), some(:enemies)) => @b
    (some(:enemies), some(:allies), some(:allies)) => @c
    else => none
  }
}

// The triangle of a pair and a third person. It means nothing if that's one of the pair.
pub spec fn triangle_on(pair: Pair, third: Id) -> Triangle {
  if third < pair.low { return Triangle { a: third, b: pair.low, c: pair.high } }
  if pair.low < third < pair.high { return Triangle { a: pair.low, b: third, c: pair.high } }
  if pair.high < third { return Triangle { a: pair.low, b: pair.high, c: third } }
  Triangle { a: 0, b: 1, c: 2 }
}

pub spec fn third_corner(triangle: Triangle, pair: Pair) -> Id {
  if not pair.has(triangle.a) {
    triangle.a
  } else if not pair.has(triangle.b) {
    triangle.b
  } else {
    triangle.c
  }
}

pub spec fn is_side_of(pair: Pair, triangle: Triangle) -> Bool {
  (pair.low == triangle.a or pair.low == triangle.b)
    and (pair.high == triangle.b or pair.high == triangle.c)
}
