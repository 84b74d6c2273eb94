// Decides where portraits go on the board.
import ./camps { Verdict }
import ./factions { factions }
import ./novel { Spot, Spots }
import ./web { Id, Web }

// The spot on a spiral from the middle that has the most room, up to as much as anyone needs.
pub fn free_spot(taken: [Spot]) -> Spot {
  enough_room = 30.0
  spiral = List.filled_by(240, step => {
    (radius, angle) = (18.0 + F64(step) * 0.15, F64(step) * golden_angle - 2.2)
    Spot.near(50.0 + radius * angle.cos(), 48.0 + radius * angle.sin())
  })

  var best = spiral[0], most_room = -1.0
  for spot in spiral {
    var room = enough_room
    for other in taken { room = min(room, spot.distance_to(other)) }
    if room > most_room { (best, most_room) = (spot, room) }
  }

  best
}

// Turning by this much at each step never lines three points up with the middle.
const golden_angle = 2.399963

// If seats would be closer than this, every second one steps in from the ring.
const least_degrees_apart = 18.0

// Seats the cast round a ring, with each camp or faction together and a gap between them. A ring
// keeps the ties clear of other people's portraits.
pub fn by_loyalty(web: Web, verdict: Verdict) -> Spots {
  groups = loyal_groups(web, verdict)
  first = groups.first() else return Map()
  gap = if groups.size > 1 { 0.9 } else { 0.0 }
  step = 360.0 / (F64(web.people.size) + gap * F64(groups.size))

  // The first group is centered on the left, and the rest follow clockwise.
  var degrees = 180.0 - step * F64(first.size - 1) / 2.0, spots = Map<Id, Spot>()
  for place, members in groups {
    // That runs up the left side and down the right, so this puts both camps' earliest at the top.
    for id in if place == 0 { members.reversed() } else { members } {
      angle = degrees.to_radians()
      radius = if step < least_degrees_apart and spots.size % 2 == 1 { 26.0 } else { 39.0 }
      spots[id] = Spot.near(50.0 + radius * angle.cos(), 48.5 + radius * angle.sin())
      degrees += step
    }

    degrees += step * gap
  }

  spots
}

fn loyal_groups(web: Web, verdict: Verdict) -> List<List<Id>> {
  :divided(found) = verdict else return factions(web)
  unaligned = found.unaligned(web)
  groups = [found.first.keys().sorted(), found.second.keys().sorted(), unaligned]
  groups.filter(members => not members.is_empty())
}
