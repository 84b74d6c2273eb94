import ./sketches { Person, generated, ties_of }

fn camps(first: [Id], second: [Id]) -> Verdict {
  :divided(Camps { first: Set.of(first), second: Set.of(second) })
}

test "a cast with no feud isn't called two camps" {
  expect verdict(ties_of(each("", "1+2", "1+2 3+4"))) == :at_peace
}

test "an enemy's enemy is in the same camp, and the earliest character's camp is first" {
  expect verdict(ties_of("3-4 4+5 1-2 2-3")) == camps([1, 3], [2, 4, 5])
}

test "a loop with an odd number of feuds has no camps, even with no triangle in it" {
  expect verdict(ties_of(each("1-2 2-3 1-3", "1+2 2+3 3+4 1-4", "1-2 2-3 3-4 4-5 1-5"))) == :tangled
}

test "one tangled corner spoils the camps for everyone" {
  expect verdict(ties_of("1-2 3+4 4+5 3-5")) == :tangled
}

test "any tie joins two pieces of the web" {
  expect seating(ties_of("4+5 1+2 2+3 3-4 6-7")).map(seats => count_pieces(seats)) == 2
}

test "the verdict agrees with trying every split" (picks: List<(Person, Person, Bond)>) {
  ties = generated(picks)
  can_split = List.filled_by(64, split => split).any(split => {
    ties.all(
      (pair, bond) => ((split >> pair.low) & 1 == (split >> pair.high) & 1) == (bond == :allies)
    )
  })

  expect (verdict(ties) != :tangled) == can_split
  if verdict(ties) is :divided(found) {
    expect found.first.union(found.second)
      == Set.of(ties.keys().flat_map(pair => [pair.low, pair.high]))
  }
}
