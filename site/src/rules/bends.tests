import random
import ./camps
import ./layout
import ./sample
import ./web { Bond, Id, Web }

fn every_pair(ids: [Id]) -> List<Pair> {
  ids.flat_map(high => ids.filter(low => low < high).map(low => Pair { low, high }))
}

// In pixels, on a board of this height that's as wide as in a window of 1,360.
fn drawn_at(x: F64, y: F64, height: F64) -> Pixel { Pixel { x: x * 8.95, y: y * height / 100.0 } }

// Points along a tie, as a browser would draw it.
fn course(from: Spot, to: Spot, curve: Bend?, height: F64) -> List<Pixel> {
  List.filled_by(201, step => {
    (t, s) = (F64(step) / 200.0, 1.0 - F64(step) / 200.0)
    bend = curve else return drawn_at(s * from.x + t * to.x, s * from.y + t * to.y, height)
    (a, b, c, d) = (s * s * s, 3.0 * s * s * t, 3.0 * s * t * t, t * t * t)
    drawn_at(
      a * from.x + b * bend.first.x + c * bend.second.x + d * to.x,
      a * from.y + b * bend.first.y + c * bend.second.y + d * to.y,
      height,
    )
  })
}

// The ties that touch someone else's portrait or its rim, or are all but hidden. A name is taken to
// be 8 pixels a letter.
fn unclear_ties(spots: Spots, names: Names, height: F64) -> List<Pair> {
  ties = every_pair(spots.keys())
  bent = bends(ties, spots, names)
  (radius, top) = if spots.size > 14 { (20.0, 19.0) } else { (28.0, 30.0) }
  ties.filter(pair => {
    var touches = false, showing = 0.0
    points = course(spots[pair.low], spots[pair.high], bent.get(pair), height)
    for at in 1..points.size {
      var is_covered = false
      for id, spot in spots {
        middle = drawn_at(spot.x, spot.y, height)
        (across, down) = (points[at].x - middle.x, points[at].y - middle.y)
        is_under_face = across.hypot(down) < radius + 1.0
        if is_under_face and not pair.has(id) { touches = true }
        half = min(6.5 + 4.0 * F64(names[id].size), 72.0)
        if is_under_face or (across.abs() < half and top < down < top + 21.0) { is_covered = true }
      }

      if not is_covered { showing += points[at].distance_to(points[at - 1]) }
    }

    touches or showing < 12.0
  })
}

fn drawn_names(ids: [Id], edit dice: random.Rng) -> Names {
  var names = Names()
  for id in ids { names[id] = "n".repeat(2 + dice.below(18)) }
  names
}

test "up to fifteen have clear ties, whoever has been added or deleted, with or without a banner" {
  set_time_limit(3m)
  var dice = random.new(each(0..12))
  var spots = if dice.below(2) == 0 { Spots() } else { sample.salt_ledger().spots }
  for id in 8..30 {
    while spots.size == 15 or (spots.size > 4 and dice.below(4) == 0) {
      spots.swap_remove(spots.key_at(dice.below(spots.size)))
    }

    spots[id] = layout.free_spot(spots.values())
    if spots.size < 11 or id % 3 != 0 { continue }
    expect unclear_ties(spots, drawn_names(spots.keys(), edit dice), [419.0, 451.0][id % 2]) == []
  }
}

test "so do up to fifteen who are grouped by loyalty, in any number of groups" {
  set_time_limit(3m)
  (size, groups) = (each(10, 12, 14, 15), each(1, 2, 3, 5))
  var dice = random.new(size * groups), ties = Map<Pair, Bond>()
  ids = List.filled_by(size, id => Id(id))
  for pair in every_pair(ids) {
    ties[pair] = if (pair.high - pair.low) % groups == 0 { :allies } else { :enemies }
  }

  spots = layout.by_loyalty(Web(Set.of(ids), ties), camps.verdict(ties))
  expect unclear_ties(spots, drawn_names(ids, edit dice), 451.0) == []
}

test "a tie with nobody in its way is straight, as all of the sample's are" {
  novel = sample.salt_ledger()
  for at in 0..12 {
    expect bends(novel.story.web_at(at).ties.keys(), novel.spots, novel.story.names).is_empty()
  }
}

test "people on one spot, or at the very edge, still get a curve that can be drawn" (
  anywhere: List<Spot>,
) {
  cast = anywhere.first_items(3)
  ids = List.filled_by(2 * cast.size, id => Id(id))
  spots = Map.of(ids, id => (id, cast[id / 2]))
  for _, bend in bends(every_pair(ids), spots, Map.of(ids, id => (id, Text("Ada")))) {
    expect [bend.first, bend.second].all(point => point.x.is_finite() and point.y.is_finite())
  }
}
