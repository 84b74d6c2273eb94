import ./camps { verdict }
import ./sketches { EveryPair, Person, crowded, generated, ties_of, web_of }
import ./web { Bond }

test "the shortest of two knots is found, without the tail that leads to it" {
  web = web_of(ties_of("0+1 1+2 2+3 3+4 1-4 5-6 6-7 7-8 8-9 5-9"))
  expect shortest_knot(web)?.sorted() == [1, 2, 3, 4]
}

test "a knot is found just when the cast is tangled, and is a true one" (
  picks: List<(Person, Person, Bond)>,
) {
  web = web_of(generated(picks))
  expect (shortest_knot(web) is not none) == (verdict(web.ties) == :tangled)
  knot = shortest_knot(web) else return
  bonds = List.filled_by(knot.size, at => web.bond(knot[at], knot[(at + 1) % knot.size]))
  expect Set.of(knot).size == knot.size and not bonds.has(none)
  expect bonds.count(bond => bond == :enemies) % 2 == 1
}

test "no fewer people than a knot's are tangled among themselves" (bonds: EveryPair) {
  ties = crowded(bonds)
  tangled_sizes = List
    .filled_by(64, bits => [0, 1, 2, 3, 4, 5].filter(id => (bits >> id) & 1 == 1))
    .filter(
      few => verdict(ties.filter((pair, _) => few.has(pair.low) and few.has(pair.high))) == :tangled
    )
    .map(few => few.size)
  expect shortest_knot(web_of(ties)).map(knot => knot.size) == tangled_sizes.min()
}
