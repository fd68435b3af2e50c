fn met_in_six_years(edit world: World) -> Set<Challenge> {
  var met = Set<Challenge>()
  for _ in 0..6 * 120 {
    world.advance(1)
    for challenge in Challenge.all {
      if challenge.is_met(world) { met.add(challenge) }
    }
  }

  met
}

test "no challenge is met by just watching" {
  set_time_limit(120s)
  var world = World.for_class()
  expect met_in_six_years(edit world).size == 0
}

test "every challenge can be met with the stone that there is" {
  set_time_limit(120s)
  var world = World.for_class()
  world.work(route_between(:spring, :heron), :remove(:wall))
  for id in [6, 9, 11, 14, 17, 21, 23] { world.work(id, :cut(10)) }
  for id in [0, 1, 4, 6, 14, 19] { world.work(id, :trap(47)) }
  world.advance(30)
  world.work(route_between(:lagoon, :sea), :wall(200))
  world.advance(130)
  expect Challenge.detour.is_met(world)

  world.work(route_between(:lagoon, :sea), :remove(:wall))
  met = met_in_six_years(edit world)
  expect Challenge.all.filter(challenge => not met.has(challenge)) == []
}
