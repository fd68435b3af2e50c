// The water is drawn wherever the ground is under it. So the picture only shows the links that the
// rules have if each channel's highest point is at its bed.
test "each channel is drawn at the height that it was cut to, within two centimetres" {
  basins = places.ponds.map(shapes.basin_of)
  ditch = Ditch {
    curve: shapes.curves[each(0..places.route_count)],
    bed: F32(each(0, 60, 120, 150, 180)) / 100,
  }

  var highest: F32 = -9
  for step in 0..=100 {
    at = ditch.curve.point(F32(step) / 100)
    highest = max(highest, ditch.carve(at, natural_height(at, basins), 0.5))
  }

  expect abs(highest - ditch.bed) < 0.02
}

test "each wall stands where the land on both sides is above the highest flood" {
  basins = places.ponds.map(shapes.basin_of)
  curve = shapes.curves[each(0..places.route_count)]
  expect natural_height(curve.point(shapes.sill_along, F32(each(-4, 4))), basins) > 1.95
}
