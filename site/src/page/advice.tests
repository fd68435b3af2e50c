import shading { vec2 }
import ../rules/places { route_between }

test "each route can be picked by its middle, and each pond by its center" {
  for id in 0..route_count {
    expect target_at(curves[id].point(0.5)) is some(:route(found, _)) and found == id
  }

  for pond in places.ponds { expect target_at(basin_of(pond).center) == :pond(pond) }
  expect target_at(vec2(98, 118)) is none
}

test "the advice gives a route's heights, and a job's cost or the reason against it" {
  world = World.for_class()
  (walled, land) = (route_between(:spring, :heron), route_between(:moon, :heron))
  expect about_route(world, walled) == "Bed at 30 cm, wall up to 90 cm, open now."
  expect about_job(world, land, :cut(40), "Click")
    == "Click to cut it to 40 cm, which leaves 65 loads of stone."
  expect about_job(world, land, :wall(40), "Click") == "There's no channel here yet. Cut one first."
  expect about_pond(world, :moon)
    == "It has 0 eels, and food for 320. No exit is open, so food is short."
}

test "a sill that's level with the water counts as open" {
  year = Year { start: 0, high: 150, low: 40 }
  expect when_open(40, year) == "It stays open through this year's dry."
  expect when_open(each(41, 150), year) == "It's open in the flood, and closed at low water."
  expect when_open(151, year) == "Even this year's flood won't reach it."
}
