// A cast that won't divide into two camps still has factions: groups that alliances hold together,
// with no feud inside. There can be several ways to form them, so the firmest alliances go first.
import ./web { Id, Pair, Web }

// Everyone on stage is in exactly one, perhaps alone. The earliest characters come first.
pub fn factions(web: Web) -> List<List<Id>> {
  var groups = web.roll().map(id => List.filled(1, id))
  alliances = web.ties.filter((_, bond) => bond == :allies).keys()
  for pair in alliances.sorted_by(it => (-firmness(web, it), it.low, it.high)) {
    (one, other) = (group_of(groups, pair.low), group_of(groups, pair.high))
    if one == other or has_feud(web, groups[one], groups[other]) { continue }
    joining = groups.remove(max(one, other))
    groups[min(one, other)].extend(joining)
  }

  groups.map(members => members.sorted())
}

// The alliances that reach from one faction into another.
pub fn crossings(web: Web, groups: [List<Id>]) -> List<Pair> {
  crossing = web.ties.filter((pair, bond) => {
    bond == :allies and group_of(groups, pair.low) != group_of(groups, pair.high)
  })

  crossing.keys().sorted_by(pair => (pair.low, pair.high))
}

// An alliance is firmer for each character whom the two agree about, and weaker for each other one
// whom they both know.
fn firmness(web: Web, pair: Pair) -> Int {
  web.roll().sum(third => match (web.bond(third, pair.low), web.bond(third, pair.high)) {
    (some(one), some(other)) => if one == other { 1 } else { -1 }
    else => 0
  })
}

fn group_of(groups: [List<Id>], id: Id) -> Size {
  groups.find_where(members => members.has(id)) else panic("everyone on stage is in a group")
}

fn has_feud(web: Web, ours: [Id], theirs: [Id]) -> Bool {
  ours.any(one => theirs.any(other => web.bond(one, other) == :enemies))
}
