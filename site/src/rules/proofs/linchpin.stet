// The lemmas behind the linchpin's claims.
part of linchpin

// This is none if the three aren't a triangle.
spec fn is_uneasy_with(ties: Ties, pair: Pair, third: Id) -> Bool? {
  if pair.has(third) { return none }
  triangle = triangle_on(pair, third)
  if ties.has(Pair.of(third, pair.low)) and ties.has(Pair.of(third, pair.high)) {
    is_uneasy(ties, triangle)
  } else {
    none
  }
}

// The triangles that are uneasy only in `these` are just the ones that the reversed tie is a side
// of. Either of the two may be the web's own ties.
proof fn a_reversal_turns_its_triangles(web: Web, these: Ties, those: Ties, pair: Pair) {
  require is_one_change(web.ties, these, pair, these.get(pair)) and is_reversal(these, those, pair)
  claim count_uneasy_only_in(these, those)
    == web.people.keys().filter(third => is_uneasy_with(these, pair, third) == true).size
  claim count_uneasy_only_in(these, those)
    == web.people.keys().filter(third => is_uneasy_with(those, pair, third) == false).size

  turned = uneasy(these).keys().filter(triangle => not is_uneasy(those, triangle))
  one_triangle_for_each_third(web, web.people.keys(), these, pair, these.get(pair), turned)
  strained_thirds_are_uneasy(web, web.people.keys(), these, those, pair)
}

proof fn strained_thirds_are_uneasy(web: Web, people: [Id], these: Ties, those: Ties, pair: Pair) {
  require is_one_change(web.ties, these, pair, these.get(pair)) and is_reversal(these, those, pair)

  spec strained = people.count(third => is_strained(web.ties, pair, these.get(pair), third))
  claim strained == people.filter(third => is_uneasy_with(these, pair, third) == true).size
  claim strained == people.filter(third => is_uneasy_with(those, pair, third) == false).size

  prove every third in people {
    is_strained(web.ties, pair, these.get(pair), third)
      == (is_uneasy_with(these, pair, third) == true)
  }

  prove every third in people {
    (is_uneasy_with(these, pair, third) == true) == (is_uneasy_with(those, pair, third) == false)
  }
}

spec fn is_seating_of(ties: Ties, seats: Seating?) -> Bool {
  (seating(ties) returns _) and identical(seating(ties), seats)
}

spec fn is_honored(seats: Seating, ties: Ties) -> Bool {
  every pair, bond in ties { camps.honors(seats, pair, bond) }
}

spec fn is_one_end(
  before: Seating,
  after: Seating,
  pair: Pair,
  people: [Id],
  crosses: Bool,
) -> Bool {
  every id: Id {
    people.has(id)
      == (before.has(id)
        and before.get(id)?.anchor == before.get(pair.low)?.anchor
        and (before.get(id)?.is_opposed != after.get(id)?.is_opposed) == crosses)
  }
}

proof fn either_end_suits(
  ties: Ties,
  turned: Ties,
  before: Seating,
  after: Seating,
  link: Pair,
  people: [Id],
  crosses: Bool,
) {
  require is_reversal(ties, turned, link) and is_honored(before, ties) and is_honored(after, turned)
  require is_one_end(before, after, link, people, crosses)
  claim is_only_link(ties, link, people)
}

// Any group whose only link is this tie has the whole of one of its ends in it.
proof fn one_end_has_to_move(
  before: Seating,
  after: Seating,
  link: Pair,
  crossing: List<Id>,
  staying: List<Id>,
  others: List<Id>,
) {
  require camps.agree_by_piece(crossing, others, before) and before.has(link.low)
  require is_one_end(before, after, link, crossing, true) and crossing.all_distinct(id => id)
  require is_one_end(before, after, link, staying, false) and staying.all_distinct(id => id)
  require (every id in crossing { before.has(id) }) and every id in staying { before.has(id) }
  claim min(crossing.size, staying.size) <= others.size

  anchor = before[link.low].anchor

  if crossing.has(anchor) == others.has(anchor) {
    pigeonhole(crossing, id => id, others)
  } else {
    pigeonhole(staying, id => id, others)
  }
}
