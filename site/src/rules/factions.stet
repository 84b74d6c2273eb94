// A cast that won't divide into two camps still has factions: groups that alliances hold together,
// with no feud inside. There can be several ways to form them, so the firmest alliances go first.
import ./web { Id, Pair, Web }

part proofs/factions

// Everyone on stage is in exactly one group, once, and nobody else is in any.
spec fn share_out(groups: [List<Id>], web: Web) -> Bool {
  (every id in web.people {
    any members in groups { members.has(id) }
  })
    and (every members in groups {
      members.size > 0
        and members.all_distinct(id => id)
        and every id in members { web.people.has(id) }
    })
    and every later in 0..groups.size {
      every earlier in 0..later {
        every id in groups[earlier] { not groups[later].has(id) }
      }
    }
}

spec fn is_peaceful(members: [Id], web: Web) -> Bool {
  every pair, bond in web.ties {
    bond == :allies or not members.has(pair.low) or not members.has(pair.high)
  }
}

// No line can part these people without cutting an alliance between two of them.
spec fn is_held_together(members: [Id], web: Web) -> Bool {
  every inside: Set<Id> {
    if cuts_no_alliance(inside, members, web) { are_on_one_side(inside, members) }
  }
}

spec fn are_on_one_side(inside: Set<Id>, members: [Id]) -> Bool {
  (every id in members { inside.has(id) }) or every id in members { not inside.has(id) }
}

spec fn cuts_no_alliance(inside: Set<Id>, members: [Id], web: Web) -> Bool {
  every pair, bond in web.ties {
    if bond == :allies and members.has(pair.low) and members.has(pair.high) {
      inside.has(pair.low) == inside.has(pair.high)
    }
  }
}

// These two are in one group, or else there's a feud between their groups.
spec fn is_settled(pair: Pair, groups: [List<Id>], web: Web) -> Bool {
  every ours in groups {
    every theirs in groups {
      if ours.has(pair.low) and theirs.has(pair.high) {
        ours.has(pair.high) or are_at_odds(ours, theirs, web)
      }
    }
  }
}

spec fn are_at_odds(ours: [Id], theirs: [Id], web: Web) -> Bool {
  any one in ours {
    any other in theirs { web.bond(one, other) == :enemies }
  }
}

// Everyone on stage is in exactly one, perhaps alone. The earliest characters come first.
pub fn factions(web: Web) -> List<List<Id>> {
  claim share_out(result, web)
  claim every members in result { is_peaceful(members, web) }
  claim every members in result { is_held_together(members, web) }

  // Only a feud keeps two allies apart, so leaving everyone alone wouldn't do.
  claim every pair, bond in web.ties { bond == :enemies or is_settled(pair, result, web) }

  var groups = web.roll().map(id => List.filled(1, id))
  alliances = web.ties.filter((_, bond) => bond == :allies).keys()
  firmest_first = alliances.sorted_by(it => (-firmness(web, it), it.low, it.high))
  for at, pair in firmest_first {
    invariant are_factions(groups, web)
    invariant every done in firmest_first[..at] { is_settled(done, groups, web) }

    unite(edit groups, web, pair)
  }

  prove every pair, bond in web.ties { bond == :enemies or firmest_first.has(pair) }
  each_sorted(groups, web)
}

fn each_sorted(groups: [List<Id>], web: Web) -> List<List<Id>> {
  proved require are_factions(groups, web)
  claim are_factions(result, web)
  claim every pair, _ in web.ties {
    if is_settled(pair, groups, web) { is_settled(pair, result, web) }
  }

  in_order = groups.map(members => members.sorted())
  proof order_keeps_factions(groups, in_order, web)
  prove every pair, _ in web.ties {
    if is_settled(pair, groups, web) { is_settled(pair, in_order, web) }
  } by {
    order_settles_nothing(pair, groups, in_order, web)
  }

  in_order
}

// Joins the groups of two allies, unless there's a feud between them.
fn unite(edit groups: List<List<Id>>, web: Web, allies: Pair) {
  proved require are_factions(groups, web) and web.ties.get(allies) == :allies
  claim are_factions(groups, web) and is_settled(allies, groups, web)
  claim every pair, _ in web.ties {
    if is_settled(pair, old groups, web) { is_settled(pair, groups, web) }
  }

  (one, other) = (group_of(groups, allies.low), group_of(groups, allies.high))
  if one == other or has_feud(web, groups[one], groups[other]) { return }
  joining = groups.remove(max(one, other))
  groups[min(one, other)].extend(joining)
}

// The alliances that reach from one faction into another.
pub fn crossings(web: Web, groups: [List<Id>]) -> List<Pair> {
  claim every pair: Pair {
    result.has(pair)
      == (web.ties.get(pair) == :allies
        and not any members in groups { members.has(pair.low) and members.has(pair.high) })
  }

  crossing = web.ties.filter((pair, bond) => bond == :allies and reaches_across(groups, pair))
  crossing.keys().sorted_by(pair => (pair.low, pair.high))
}

fn reaches_across(groups: [List<Id>], pair: Pair) -> Bool {
  not groups.any(members => members.has(pair.low) and members.has(pair.high))
}

// An alliance is firmer for each character whom the two agree about, and weaker for each other one
// whom they both know.
fn firmness(web: Web, pair: Pair) -> Int {
  web.roll().sum(third => match (web.bond(third, pair.low), web.bond(third, pair.high)) {
    (some(one), some(other)) => if one == other { 1 } else { -1 }
    else => 0
  })
}

fn group_of(groups: [List<Id>], id: Id) -> Size {
  groups.find_where(members => members.has(id)) else panic("everyone on stage is in a group")
}

fn has_feud(web: Web, ours: [Id], theirs: [Id]) -> Bool {
  claim result == are_at_odds(ours, theirs, web)

  ours.any(one => theirs.any(other => web.bond(one, other) == :enemies))
}
