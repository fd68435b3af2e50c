// If two channels met on the map, the picture would show a link that the rules don't have.
test "no route runs into another, or through a pond that isn't its own" {
  for id, curve in curves {
    for step in 6..=14 {
      at = curve.point(F32(step) / 20)
      for other in 0..id {
        for k in 0..=20 { expect (curves[other].point(F32(k) / 20) - at).length() > 5 }
      }

      for pond in places.ponds.filter(pond => not routes[id].touches(pond)) {
        expect (basin_of(pond).center - at).length() > basin_of(pond).radius * 1.5 + 2.5
      }
    }
  }
}
