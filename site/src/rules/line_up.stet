// What's said of a chapter's camps or factions, on the page and in the notes alike.
import ./camps { Camps, Verdict }
import ./factions
import ./naming { Names }
import ./web { Id, Web }
import ./wording { camp_name, faction_name, listed }

// A longer list of alliances than this is only counted.
const most_named = 6

pub data Group { heading: Text, members: List<Id> }
pub data LineUp { groups: List<Group> = [], remarks: List<Text> = [] }

pub fn line_up(names: Names, web: Web, verdict: Verdict) -> LineUp {
  match verdict {
    :divided(found) => of_camps(names, web, found)
    :at_peace if web.ties.is_empty() => LineUp {}
    :at_peace | :tangled => of_factions(names, web)
  }
}

fn of_camps(names: Names, web: Web, found: Camps) -> LineUp {
  unaligned = found.unaligned(web)
  pieces = camps.count_pieces(camps.seating(web.ties) else panic("camps come from a seating"))
  var remarks = List<Text>()
  if not unaligned.is_empty() { remarks.push("In neither camp: {listed(names, unaligned)}.") }
  if pieces > 1 {
    remarks.push(
      "The web is in {pieces} pieces with no tie between them, so each could line up either way."
    )
  }

  groups = found.sides().map(members => Group { heading: camp_name(names, web, members), members })
  LineUp { groups, remarks }
}

fn of_factions(names: Names, web: Web) -> LineUp {
  found = factions.factions(web)
  loners = found.filter(members => members.size == 1).flatten()
  crossings = factions.crossings(web, found).map(pair => wording.couple(names, pair))
  var remarks = List<Text>()
  if not loners.is_empty() { remarks.push("In no faction: {listed(names, loners)}.") }
  if crossings.size > most_named {
    remarks.push("{crossings.size} alliances run across the lines.")
  } else if not crossings.is_empty() {
    remarks.push("Allied across the lines: {crossings.join("; ")}.")
  }

  joined = found.filter(members => members.size > 1)
  groups = joined.map(members => Group { heading: faction_name(names, web, members), members })
  LineUp { groups, remarks }
}
