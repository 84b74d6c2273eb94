// The lemma by which the linchpin and the twists count people in place of triangles.
part of triangles

// `sided` is the uneasy triangles that the pair is a side of, once it has been given this bond.
pub proof fn one_triangle_for_each_third(
  web: Web,
  people: [Id],
  changed: Ties,
  pair: Pair,
  bond: Bond?,
  sided: [Triangle],
) {
  require people.all_distinct(id => id) and every id in web.people { people.has(id) }
  require is_one_change(web.ties, changed, pair, bond) and sided.all_distinct(it => it)
  require every it: Triangle {
    sided.has(it) == (is_side_of(pair, it) and is_uneasy(changed, it))
  }

  claim sided.size == people.count(third => is_strained(web.ties, pair, bond, third))

  thirds = people.filter(third => is_strained(web.ties, pair, bond, third))

  // Each triangle has its own third, so there are at least as many thirds.
  prove every triangle in sided {
    third = third_corner(triangle, pair)
    triangle_on(pair, third) == triangle
      and is_strained(web.ties, pair, bond, third)
      and web.people.has(third)
  }

  pigeonhole(sided, triangle => third_corner(triangle, pair), thirds)

  // And each third has its own triangle.
  prove every third in thirds {
    triangle = triangle_on(pair, third)
    third_corner(triangle, pair) == third
      and is_uneasy(changed, triangle)
      and is_side_of(pair, triangle)
  }

  pigeonhole(thirds, third => triangle_on(pair, third), sided)
}
