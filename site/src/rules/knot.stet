// A cast can be tangled with no uneasy triangle in it. The cause is then a longer loop of ties that
// has an odd number of feuds, which this file calls a knot.
import ./web { Id, Web }

// Someone who has been reached, and whether an odd number of feuds lay on the way.
type Stop = (Id, Bool)

// The characters round a shortest knot, each tied to the next and the last to the first.
pub fn shortest_knot(web: Web) -> List<Id>? {
  web.roll().filter_map(start => knot_through(web, start)).min_by(knot => knot.size)
}

// A breadth-first search for a way back to the start that crosses an odd number of feuds.
fn knot_through(web: Web, start: Id) -> List<Id>? {
  everyone = web.roll()
  var ways = Map<Stop, List<Id>>(), visited = 0
  ways[(start, false)] = []
  while visited < ways.size {
    (id, is_odd) = copy ways.key_at(visited)
    way = ways.value_at(visited) + [id]
    for next in everyone {
      bond = web.bond(id, next) else continue
      stop = (next, is_odd != (bond == :enemies))
      if stop == (start, true) { return way }
      if not ways.has(stop) { ways[stop] = way }
    }

    visited += 1
  }

  none
}
