// The lemmas behind the factions' claims.
part of factions

spec fn are_factions(groups: [List<Id>], web: Web) -> Bool {
  share_out(groups, web)
    and every members in groups { is_peaceful(members, web) and is_held_together(members, web) }
}

spec fn are_the_same_people(these: [Id], those: [Id]) -> Bool {
  (every id in these { those.has(id) }) and every id in those { these.has(id) }
}

spec fn have_the_same_members(groups: [List<Id>], in_order: [List<Id>]) -> Bool {
  in_order.size == groups.size
    and every at in 0..groups.size { are_the_same_people(groups[at], in_order[at]) }
}

proof fn order_keeps_factions(groups: [List<Id>], in_order: [List<Id>], web: Web) {
  require are_factions(groups, web) and have_the_same_members(groups, in_order)
  require every members in in_order { members.size > 0 and members.all_distinct(id => id) }
  claim are_factions(in_order, web)

  prove every at in 0..groups.size { is_held_together(in_order[at], web) } by {
    // Being held together depends only on who the members are.
    order_holds_together(groups[at], in_order[at], web)
  }
}

proof fn order_holds_together(members: [Id], in_order: [Id], web: Web) {
  require is_held_together(members, web) and are_the_same_people(members, in_order)
  claim is_held_together(in_order, web)

  prove every inside: Set<Id> {
    if cuts_no_alliance(inside, in_order, web) { cuts_no_alliance(inside, members, web) }
  }

  prove every inside: Set<Id> {
    if are_on_one_side(inside, members) { are_on_one_side(inside, in_order) }
  }
}

proof fn order_settles_nothing(pair: Pair, groups: [List<Id>], in_order: [List<Id>], web: Web) {
  require is_settled(pair, groups, web) and have_the_same_members(groups, in_order)
  claim is_settled(pair, in_order, web)

  prove every one in 0..groups.size {
    every other in 0..groups.size {
      if are_at_odds(groups[one], groups[other], web) {
        are_at_odds(in_order[one], in_order[other], web)
      }
    }
  }
}
