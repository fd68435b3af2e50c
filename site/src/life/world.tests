import ../draw/relief
import ../rules/eel { Course, Eel }
import ../rules/places { creek_mouths, lava_link, moon_link, routes, six_creeks }

const year_seconds = F32(year_days / days_a_second)
const every_route: List<RouteId> = List.filled_by(places.route_count, id => id)

// The same wetland, with another yearbook. These two are for judging challenges, and not for
// playing on, since the yearbook no longer agrees with the stock.
pub fn with_past_years(world: World, years: [Tally]) -> World {
  World { ..world, past_years: years }
}

pub fn with_spawners(world: World, spawners: Int) -> World {
  World { ..world, this_year: Tally { ..world.this_year, spawners } }
}

// A wetland that has no eels and no works.
pub fn on_day(days: Size) -> World {
  steps = (days * steps_a_second).ceil_div(days_a_second)
  seconds = F64(steps) / steps_a_second
  var world = World {
    waterways: Waterways(Works(), 0, []),
    days,
    steps,
    seconds,
    rng: random.new(1),
  }

  world.survey()
  world
}

// The eels aren't counted until the next day begins.
pub fn with_more_eels(take world: World, eels: [Eel]) -> World {
  for eel in eels { world.stock.admit(eel) }
  world
}

// Compares all but the time that has passed since the last step.
pub fn are_alike(a: World, b: World) -> Bool {
  var luck_of_a = copy a.rng, luck_of_b = copy b.rng
  (a.works, a.waterways, a.traffic) == (b.works, b.waterways, b.traffic)
    and a.stock.census() == b.stock.census()
    and (a.stock.swimming, a.stock.traps) == (b.stock.swimming, b.stock.traps)
    and (a.days, a.steps, a.this_year, a.past_years) == (b.days, b.steps, b.this_year, b.past_years)
    and a.challenges_met == b.challenges_met
    and luck_of_a.bytes(32) == luck_of_b.bytes(32)
}

// A wetland in the Dry, with nothing in it but these eels.
pub fn with_eels(eels: [Eel]) -> World {
  var world = with_more_eels(on_day(330), eels)
  world.survey()
  world
}

test "through a year, eels keep to the water, and none reaches a pond that has no channel" {
  set_time_limit(120s)
  var world = World(1)
  basins = places.ponds.map(shapes.basin_of)
  for _ in 0..12 {
    world.advance(year_seconds / 12)
    expect world.waterways.at(:moon).eels == 0
    for eel in world.stock.swimming {
      if eel.course is :in_channel(_) { continue }
      expect relief.natural_height(eel.at, basins) < F32(world.level()) / 100
    }
  }

  expect world.stock.gone_to_sea > 300
}

test "eels keep to the water as it falls to its lowest, in a drought" {
  set_time_limit(120s)
  var world = World(1)
  basins = places.ponds.map(shapes.basin_of)
  world.work(moon_link, :cut(20))
  world.advance(year_seconds * 3.5)
  for _ in 0..6 {
    world.advance(year_seconds / 12 - 0.1)
    for eel in world.stock.swimming.filter(eel => eel.course is :in_pond(_)) {
      expect relief.natural_height(eel.at, basins) < F32(world.level()) / 100
    }
  }

  expect world.level() == 15 and world.waterways.at(:moon).eels > 100
}

test "fewer young come in the year after few silver eels got out, and only in that year" {
  set_time_limit(120s)
  var world = World(1)
  world.advance(year_seconds)
  for mouth in creek_mouths { world.work(mouth, :wall(190)) }
  world.advance(year_seconds)
  for mouth in creek_mouths { world.work(mouth, :remove(:wall)) }
  world.advance(year_seconds * 2 + 1)

  spawners = world.past_years[1].spawners
  expect 0 < spawners < 300
  expect world.past_years.map(year => year.arrived) == [720, 720, 120 + 2 * spawners, 720]
}

test "no more young come in once the wetland is full" {
  var world = on_day(89)
  for _ in 0..4990 { world.stock.admit(Eel { length: 600 }) }
  world.advance(16)
  expect world.this_year.arrived == 10
}

// Lava Pool is cut off in the Dry, and Frog Marsh isn't. A well fed eel gains 0.75 mm a day.
test "eels grow at a quarter of the pace in a pond that's cut off, and at half in a double crowd" {
  (pond, count, expected) =
    each((Place.frog, 100, 15.0), (Place.lava, 100, 3.75), (Place.frog, 600, 7.5))
  var world = with_eels(List.filled(count, Eel { length: 600, course: :in_pond(pond) }))
  while world.days < 350 { world.advance(0.125) }
  stayers = world.stock.swimming.filter(eel => eel.course == :in_pond(pond))
  growth = F64(stayers.sum(eel => eel.length - 600)) / F64(stayers.size)
  expect expected * 0.85 < growth < expected * 1.15
}

test "left alone, the wetland keeps thousands of eels through a drought" {
  set_time_limit(120s)
  var world = World(2)
  world.advance(year_seconds * 7 + 1)
  expect world.past_years[0].arrived == 720
  expect world.past_years.all(year => year.spawners >= yearbook.enough_spawners)
  expect 2000 < world.stock.swimming.size < 4500
}

// The sixth year of a wetland that has a trap of this weave in each of these creeks.
fn fished_with(weave: trap.Weave, creeks: [RouteId]) -> Tally {
  var world = World(3)
  for id in creeks { world.work(id, :trap(weave)) }
  world.advance(year_seconds * 6 + 1)
  world.past_years[5]
}

test "coarse traps go on feeding the camp, while fine ones everywhere empty the wetland" {
  set_time_limit(120s)
  careful = fished_with(47, six_creeks)
  greedy = fished_with(5, every_route.filter(id => routes[id].creek is not none))
  expect careful.young_taken == 0 and careful.spawners >= yearbook.enough_spawners
  expect greedy.young_taken > 0 and greedy.spawners < 30
  expect careful.grams > 4 * greedy.grams
}

test "no eel passes a wall that the water never tops" {
  var world = World(1)
  for id in creek_mouths { world.work(id, :wall(180)) }
  world.advance(year_seconds - 1)
  expect world.stock.gone_to_sea == 0 and world.this_year.arrived == 0
}

test "a new channel lets eels into an empty pond" {
  var world = World(1)
  world.work(moon_link, :cut(100))
  world.advance(year_seconds)
  expect world.waterways.at(:moon).eels > 50
}

test "a trap needs a channel, and goes when that's filled in" {
  var world = World(1)
  id = moon_link
  expect world.work(id, :trap(30)) fails works.Refusal.no_channel
  for job in [Job.cut(50), :trap(30), :remove(:channel)] { world.work(id, job) }
  expect jobs.pieces_on(id, world.works, world.stock).is_empty()
}

test "on every day of a year, a trap is set at the lagoon's mouth and Moon Pond's channel is cut" {
  set_time_limit(120s)
  var world = World.for_class()
  while world.days < 360 + 90 {
    var worked = copy world
    worked.work(lagoon_mouth, :trap(30))
    expect worked.stock.traps.get(lagoon_mouth)?.weave == 30
    worked.work(moon_link, :cut(40))
    expect worked.works.channels[moon_link].bed == 40 and worked.works.stone_left == 65
    world.advance(0.3)
  }
}

test "the trails lead to the sea in the rains and inland in the flood, and begin afresh each year" {
  var world = World(1)
  world.advance(year_seconds - 1)
  rains = world.traffic.during(:rains)[lagoon_mouth]
  flood = world.traffic.during(:flood)[lagoon_mouth]
  expect rains.down > 100 and rains.up == 0 and flood.up > 3 * flood.down
  expect world.traffic.during(:dry)[lava_link] == traffic.Crossings {}

  world.advance(1.2)
  expect world.traffic.during(:rains)[lagoon_mouth].down == 0
    and world.traffic.during(:flood)[lagoon_mouth] == flood
}

// The eel is setting out along a route, which has been cut as deep as it can be.
fn with_one_eel(eel: Eel, route: RouteId, toward: Place) -> World {
  course = Course.in_channel(Passage { route, toward, progress: 0 })
  at = shapes.curves[route].point(if toward == routes[route].to { 0 } else { 1 })
  var world = with_eels([Eel { ..eel, course, at }])
  world.work(route, :cut(0))
  world
}

test "on every route and either way, a trap takes an eel as thick as its gaps, and no thinner one" {
  route = each(every_route)
  toward = each(routes[route].from, routes[route].to)
  length: eel.Length = each(699, 700)
  var world = with_one_eel(Eel { length, full_length: length }, route, toward)
  world.work(route, :trap(35))
  world.advance(8)
  crossings = world.traffic.during(:dry)[route]
  expect world.stock.census().caught == Int(length == 700)
  if length == 699 { expect crossings.down + crossings.up == 1 }
}

test "at every mouth, only a silver eel that goes to sea is counted as a spawner" {
  mouth = each(every_route.filter(id => routes[id].to == :sea))
  length: eel.Length = each(100, 899, 900)
  var world = with_one_eel(Eel { length, full_length: 900 }, mouth, :sea)
  world.advance(8)
  expect world.stock.gone_to_sea == 1 and world.this_year.spawners == Int(length == 900)
  expect world.this_year.spawners_by_lagoon == Int(length == 900 and routes[mouth].from == :lagoon)
}

test "young eels that walls turn back to sea in the flood aren't counted as spawners" {
  var world = World(1)
  while world.days < 120 { world.advance(0.125) }
  for mouth in creek_mouths { world.work(mouth, :wall(200)) }
  before = copy world
  world.advance(10)

  // A few late silver eels are already over the sill, and they do count.
  remaining = Set.of(world.stock.swimming.map(eel => eel.tag))
  leavers = before.stock.swimming.filter(eel => not remaining.has(eel.tag))
  expect leavers.count(eel => eel.stage() == :young) > 20
  expect world.this_year.spawners - before.this_year.spawners
    == leavers.count(eel => eel.stage() == :silver)
}

test "a trap in a channel that a student cut feeds the camp" {
  var world = World(1)
  for job in [Job.cut(20), :trap(30)] { world.work(route_between(:sedge, :sea), job) }
  world.advance(year_seconds / 4)
  expect world.this_year.taken > 10
}
