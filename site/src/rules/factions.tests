import ./sketches { Person, generated, ties_of, web_of }
import ./web { Bond }

test "three groups that all feud are three factions" {
  expect factions(web_of(ties_of("1+2 3+4 5+6 1-3 3-5 1-5"))) == [[1, 2], [3, 4], [5, 6]]
}

test "someone who is torn goes with the firmer alliance" {
  web = web_of(ties_of("1+2 2+3 1-3 2+4 3+4"))
  expect factions(web) == [[1], [2, 3, 4]]
  expect crossings(web, factions(web)) == [Pair.of(1, 2)]
}

test "a shared enemy makes an alliance firmer, and a disagreement makes it weaker" {
  expect factions(web_of(ties_of("1+2 2+3 1-3"))) == [[1, 2], [3]]
  expect factions(web_of(ties_of("1+2 2+3 1-3 2-4 3-4"))) == [[1], [2, 3], [4]]
  expect factions(web_of(ties_of("1+2 2+3 1-3 1+4 2-4"))) == [[1, 4], [2, 3]]
}

test "no faction has a feud in it, and only a feud keeps two allied ones apart" (
  picks: List<(Person, Person, Bond)>,
) {
  web = web_of(generated(picks))
  groups = factions(web)
  expect groups.flatten().sorted() == web.roll()
  expect groups.all(members => not has_feud(web, members, members))
  for pair in crossings(web, groups) {
    expect has_feud(web, groups[group_of(groups, pair.low)], groups[group_of(groups, pair.high)])
  }
}
