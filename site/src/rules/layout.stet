// Decides where portraits go on the board.
import ./camps { Verdict }
import ./factions { factions }
import ./novel { Novel, Spot, Spots }
import ./web { Id, Web }

// Gives a spot to each character who has none, in the order that they were added.
pub fn with_spots_for_everyone(take novel: Novel) -> Novel {
  claim identical(result, Novel { ..novel, spots: result.spots })
  claim every id, _ in novel.story.names { result.spots.has(id) }
  claim every id, spot in novel.spots { identical(result.spots.get(id), some(spot)) }

  var spots = copy novel.spots
  for id in novel.story.names.keys().sorted() {
    if not spots.has(id) { spots[id] = free_spot(spots.values()) }
  }

  Novel { ..novel, spots }
}

// Where a new character goes. The first ten stand round a ring, spread out as they come, so that no
// three are in a line.
pub fn free_spot(taken: [Spot]) -> Spot {
  ring = [0, 3, 7, 5, 9, 2, 6, 1, 8, 4].map(seat => on_ring(F64(seat) * 36.0 - 108.0, 37.0))
  ring.first_where(spot => room_at(spot, taken) >= 20.0) else roomiest_spot(taken)
}

// Nobody stands on the spiral's first steps, where the ties that run across the ring all meet.
const middle_steps = 16

fn roomiest_spot(taken: [Spot]) -> Spot {
  // Turning by the golden angle at each step covers the board evenly.
  spiral = List.filled_by(240, step => on_ring(F64(step) * 137.508, 3.6 * F64(step).sqrt()))
  var best = spiral[middle_steps]
  for spot in spiral[middle_steps..] {
    if room_at(spot, taken) > room_at(best, taken) { best = spot }
  }

  best
}

fn room_at(spot: Spot, taken: [Spot]) -> F64 {
  var room = F64.infinity()
  for other in taken { room = min(room, spot.distance_to(other)) }
  room
}

// Degrees run clockwise from the right.
fn on_ring(degrees: F64, radius: F64) -> Spot {
  angle = degrees.to_radians()
  Spot.near(50.0 + radius * angle.cos(), 48.5 + radius * angle.sin())
}

// If seats would be closer than this, every second one steps in from the ring.
const least_degrees_apart = 18.0

// Seats the cast round a ring, with each camp or faction together and a gap between them. A tie
// that would still touch someone else's portrait is left to bends.stet.
pub fn by_loyalty(web: Web, verdict: Verdict) -> Spots {
  groups = loyal_groups(web, verdict)
  first = groups.first() else return Map()
  gap = if groups.size > 1 { 0.9 } else { 0.0 }
  step = 360.0 / (F64(web.people.size) + gap * F64(groups.size))

  // The first group is centered on the left, and the rest follow clockwise.
  var degrees = 180.0 - step * F64(first.size - 1) / 2.0, spots = Map<Id, Spot>()
  for index, members in groups {
    // That runs up the left side and down the right, so this puts both camps' earliest at the top.
    for id in if index == 0 { members.reversed() } else { members } {
      radius = if step < least_degrees_apart and spots.size % 2 == 1 { 26.0 } else { 39.0 }
      spots[id] = on_ring(degrees, radius)
      degrees += step
    }

    degrees += step * gap
  }

  spots
}

fn loyal_groups(web: Web, verdict: Verdict) -> List<List<Id>> {
  :divided(found) = verdict else return factions(web)
  groups = found.sides() + [found.unaligned(web)]
  groups.filter(members => not members.is_empty())
}
