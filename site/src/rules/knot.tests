import ./camps { verdict }
import ./sketches { Person, generated, ties_of, web_of }
import ./web { Bond }

test "the shortest of two knots is found, without the tail that leads to it" {
  web = web_of(ties_of("0+1 1+2 2+3 3+4 1-4 5-6 6-7 7-8 8-9 5-9"))
  expect shortest_knot(web)?.sorted() == [1, 2, 3, 4]
}

test "a knot is found just when the cast is tangled, and is a true one" (
  picks: List<(Person, Person, Bond)>,
) {
  web = web_of(generated(picks))
  expect (shortest_knot(web) is not none) == (verdict(web.ties) == :tangled)
  knot = shortest_knot(web) else return
  bonds = List.filled_by(knot.size, at => web.bond(knot[at], knot[(at + 1) % knot.size]))
  expect Set.of(knot).size == knot.size and not bonds.has(none)
  expect bonds.count(bond => bond == :enemies) % 2 == 1
}
