// Decides where portraits go on the board.
import ./novel { Spot }

// The spot on a spiral from the middle that has the most room, up to as much as anyone needs.
pub fn free_spot(taken: [Spot]) -> Spot {
  enough_room = 30.0
  spiral = List.filled_by(240, step => {
    (radius, angle) = (18.0 + F64(step) * 0.15, F64(step) * golden_angle - 2.2)
    Spot.near(50.0 + radius * angle.cos(), 48.0 + radius * angle.sin())
  })

  var best = spiral[0], most_room = -1.0
  for spot in spiral {
    var room = enough_room
    for other in taken { room = min(room, spot.distance_to(other)) }
    if room > most_room { (best, most_room) = (spot, room) }
  }

  best
}

// Turning by this much at each step never lines three points up with the middle.
const golden_angle = 2.399963
