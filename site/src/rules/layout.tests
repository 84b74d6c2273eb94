test "twenty characters who are added one by one each have room" {
  var taken = List<Spot>()
  for _ in 0..20 {
    spot = free_spot(taken)
    expect taken.all(other => spot.distance_to(other) >= 13.0)
    taken.push(spot)
  }
}
