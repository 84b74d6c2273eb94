// The lemmas behind the twists' claims. They show that counting one tie's own triangles gives the
// change in the whole web's tension.
part of twists

spec fn count_strained(web: Web, pair: Pair, bond: Bond?) -> Int {
  web.roll().count(third => is_strained(web.ties, pair, bond, third))
}

spec fn rise(web: Web, pair: Pair, bond: Bond?) -> Int {
  count_strained(web, pair, bond) - count_strained(web, pair, web.ties.get(pair))
}

spec fn Twist.is_worked_out_from(self, web: Web) -> Bool {
  web.people.has(@pair.low)
    and web.people.has(@pair.high)
    and @was == web.ties.get(@pair)
    and @was != @bond
    and @before == uneasy(web.ties).size
    and @after == @before + rise(web, @pair, @bond)
    and @after > @before
    and every third: Id {
      @thirds.has(third) == is_strained(web.ties, @pair, @bond, third)
    }
}

spec fn Candidate.is_a_twist_in(self, web: Web) -> Bool {
  web.people.has(@pair.low) and web.people.has(@pair.high) and rise(web, @pair, @bond) > 0
}

spec fn Candidate.is_among(self, found: [Twist]) -> Bool {
  any it in found { it.pair == @pair and it.bond == @bond }
}

proof fn tension_moves_by_rise(web: Web, changed: Ties, pair: Pair, bond: Bond?) {
  require is_one_change(web.ties, changed, pair, bond)
  claim uneasy(changed).size == uneasy(web.ties).size + rise(web, pair, bond)

  (before, after) = (uneasy(web.ties).keys(), uneasy(changed).keys())
  was_sided = before.filter(it => is_side_of(pair, it))
  now_sided = after.filter(it => is_side_of(pair, it))
  one_triangle_for_each_third(web, web.roll(), web.ties, pair, web.ties.get(pair), was_sided)
  one_triangle_for_each_third(web, web.roll(), changed, pair, bond, now_sided)
  others_stand(before, after, pair)
  others_stand(after, before, pair)
  on_or_off(before, pair)
  on_or_off(after, pair)
}

proof fn on_or_off(all: [Triangle], pair: Pair) {
  claim all.size
    == all.count(it => is_side_of(pair, it)) + all.count(it => not is_side_of(pair, it))
}

proof fn others_stand(these: [Triangle], those: [Triangle], pair: Pair) {
  require these.all_distinct(it => it)
  require every it in these { is_side_of(pair, it) or those.has(it) }
  claim these.count(it => not is_side_of(pair, it)) <= those.count(it => not is_side_of(pair, it))

  pigeonhole(
    these.filter(it => not is_side_of(pair, it)),
    it => it,
    those.filter(it => not is_side_of(pair, it)),
  )
}
