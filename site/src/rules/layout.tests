import ./sketches { Person, generated, ties_of, web_of }
import ./web { Bond }

test "twenty characters who are added one by one each have room" {
  var taken = List<Spot>()
  for _ in 0..20 {
    spot = free_spot(taken)
    expect taken.all(other => spot.distance_to(other) >= 13.0)
    taken.push(spot)
  }
}

test "two camps face each other across the board" {
  web = web_of(ties_of("1+3 3+5 2+4 1-2"))
  spots = by_loyalty(web, camps.verdict(web.ties))
  expect [1, 3, 5].all(id => spots[id].x < 45.0) and [2, 4].all(id => spots[id].x > 55.0)
}

test "everyone on stage has a seat of their own" (picks: List<(Person, Person, Bond)>) {
  web = Web(Set.of([0, 1, 2, 3, 4, 5]), generated(picks))
  spots = by_loyalty(web, camps.verdict(web.ties))
  expect spots.keys().sorted() == web.roll()
  expect spots.all(
    (id, spot) => spots.all((other, its) => id == other or spot.distance_to(its) > 18.0)
  )
}
