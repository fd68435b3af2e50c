import ../draw/relief

const year_seconds = F32(year_days / days_a_second)

test "through a year, eels keep to the water, and none reaches a pond that has no channel" {
  set_time_limit(120s)
  var world = World(1)
  basins = places.ponds.map(shapes.basin_of)
  for _ in 0..12 {
    world.advance(year_seconds / 12)
    expect world.waterways.at(:moon).eels == 0
    for eel in world.stock.swimming {
      if eel.course is :in_channel(_) { continue }
      expect relief.natural_height(eel.at, basins) < F32(world.level()) / 100
    }
  }

  expect world.stock.gone_to_sea > 300
}

test "left alone, the wetland keeps thousands of eels through a drought" {
  set_time_limit(120s)
  var world = World(2)
  world.advance(year_seconds * 7 + 1)
  expect world.past_years[0].arrived == 720
  expect world.past_years.all(year => year.spawners >= yearbook.enough_spawners)
  expect 2000 < world.stock.swimming.size < 4500
}
