import random
import ../rules/eel { Eel }
import ../rules/places {
  Place, RouteId, creek_mouths, lagoon_mouth, lava_link, links_for_a_dry, moon_link, route_between,
  six_creeks, swan_mouth,
}
import ../rules/trap { Weave }
import ./world { on_day, with_eels, with_past_years, with_spawners }

// How many of the world's seconds pass in a frame, at 60 frames a second.
const frame_on_play: F32 = 1.0 / 60.0
const frame_on_fast: F32 = 6.0 / 60.0

// Whatever is met after a frame has to be ticked, and no tick may go.
fn play_frame(edit world: World, seconds: F32) {
  ticked = copy world.challenges_met
  world.advance(seconds)
  for challenge in Challenge.all {
    if challenge.is_met(world) or ticked.has(challenge) {
      expect world.challenges_met.has(challenge)
    }
  }
}

// Days are counted from 0, so a year's Dry is its days 270 to 359.
fn play_until(edit world: World, days: Int) {
  while world.days < days { play_frame(edit world, frame_on_fast) }
}

fn cut_all(edit world: World, ids: [RouteId], bed: water.Height) {
  for id in ids { world.work(id, :cut(bed)) }
}

test "watching on Fast until year 31 meets no challenge, though several years give over 300 kg" {
  set_time_limit(4m)
  var world = World.for_class()
  play_until(edit world, 30 * 360)
  expect world.challenges_met == []
  expect world.past_years.count(year => year.kilograms() > 300) >= 3
}

// Here a frame takes from 7 to 250 ms, and the years include two droughts.
test "at any pace and frame rate, watching meets no challenge, nor would a quarter more catch" {
  set_time_limit(8m)
  frame = each(frame_on_play, frame_on_fast)
  var rng = random.new(each(0..3))
  var world = World.for_class()
  while world.year_number() < 14 {
    play_frame(edit world, frame * F32(rng.between(7, 250)) * 60 / 1000)
  }

  expect world.challenges_met == []

  var luckier = List<Tally>()
  for year in world.past_years {
    luckier.push(Tally { ..year, grams: year.grams * 5 / 4 })
    expect Challenge.all.filter(challenge => challenge.is_met(with_past_years(world, luckier)))
      == []
  }
}

fn trapped_in_six_creeks(weave: Weave) -> World {
  var world = World.for_class()
  for id in six_creeks { world.work(id, :trap(weave)) }
  world
}

test "coarse traps in six creeks make a good catch in year 2, which counts when that ends" {
  set_time_limit(120s)
  var world = trapped_in_six_creeks(45)
  while world.year_number() < 2 {
    expect not Challenge.good_catch.is_met(world)
    world.advance(frame_on_fast)
  }

  expect Challenge.good_catch.is_met(world)
  expect world.past_years.map(year => (year.kilograms(), year.young_taken)) == [(430, 0), (728, 0)]
}

test "fine traps in six creeks take more, but with young, so it isn't a good catch" {
  set_time_limit(120s)
  var world = trapped_in_six_creeks(5)
  play_until(edit world, 2 * 360)
  expect world.challenges_met == []
  expect world.past_years.count(year => year.kilograms() > 700 and year.young_taken >= 200) == 2
}

fn is_good_catch(grams: Int, young_taken: Int) -> Bool {
  Challenge.good_catch.is_met(with_past_years(World(1), [Tally { grams, young_taken }]))
}

test is_good_catch {
  600_000, 0 => true
  599_999, 0 => false
  599_000, 0 => false
  600_000, 1 => false
}

const lasting_year = Tally { grams: 450_000, young_taken: 0, spawners: 300 }

fn is_lasting(years: [Tally]) -> Bool { Challenge.lasting.is_met(with_past_years(World(1), years)) }

test "three years last only if each has 450 kg, no young and 300 silver eels" {
  var years = List.filled(3, lasting_year)
  expect is_lasting(years) and not is_lasting(years[..2])
  expect is_lasting([Tally {}, lasting_year, lasting_year, lasting_year])
  expect not is_lasting([lasting_year, lasting_year, Tally {}, lasting_year])

  years[each(0..3)] = each(
    Tally { ..lasting_year, grams: 449_999 },
    Tally { ..lasting_year, young_taken: 1 },
    Tally { ..lasting_year, spawners: 299 },
  )
  expect not is_lasting(years)
}

test "Moon Pond counts once its hundredth eel is in it, and one in another pond doesn't" {
  var eels = List.filled(99, Eel { length: 600, course: :in_pond(:moon) })
  eels.push(Eel { length: 600, course: :in_pond(:heron) })
  expect not Challenge.new_pond.is_met(with_eels(eels))
  eels.push(Eel { length: 600, course: :in_pond(:moon) })
  expect Challenge.new_pond.is_met(with_eels(eels))
}

// A wetland on the first day of the Flood, after walls have stood on these routes since it began.
fn walled_through_rains(ids: [RouteId]) -> World {
  var world = World(1)
  for id in ids { world.work(id, :wall(200)) }
  while world.season() == :rains {
    expect not Challenge.detour.is_met(world)
    world.advance(frame_on_fast)
  }

  world
}

test "a detour needs the lagoon walled off, and 200 silver eels out" {
  expect not Challenge.detour.is_met(walled_through_rains([]))
  expect not Challenge.detour.is_met(walled_through_rains(creek_mouths))

  world = walled_through_rains([lagoon_mouth])
  expect Challenge.detour.is_met(world)
  expect Challenge.detour.is_met(with_spawners(world, 200))
  expect not Challenge.detour.is_met(with_spawners(world, 199))
}

// Swan Reach opens too late for 200 to get out by it, and the lagoon's wall comes down in the
// Flood.
test "silver eels that leave by the lagoon after the Rains don't count toward a detour" {
  set_time_limit(120s)
  var world = World.for_class()
  play_until(edit world, 350)
  for id in creek_mouths { world.work(id, :wall(200)) }
  play_until(edit world, 360 + 78)
  world.work(swan_mouth, :remove(:wall))
  play_until(edit world, 360 + 90)
  world.work(lagoon_mouth, :remove(:wall))
  play_until(edit world, 360 + 180)

  by_swan =
    [water.Season.rains, :flood].sum(season => world.traffic.during(season)[swan_mouth].down)
  expect by_swan < 200 <= world.this_year.spawners
  expect world.challenges_met == []
}

// The Rains of year 2 are days 360 to 449. Their water passes 190 cm, and never reaches 200.
test "a detour is met just when a wall stood above the water all through the Rains" {
  set_time_limit(4m)
  (built, removed) = (each(359, 361, 363), each(445, 449, 450))
  (top, day_without) = (each(190, 200), each(0, 400))
  var world = World.for_class(), was_walled_throughout = true
  while world.days < 460 {
    is_wanted = built <= world.days < removed and world.days != day_without
    world.work(lagoon_mouth, if is_wanted { :wall(top) } else { :remove(:wall) })
    world.advance(frame_on_fast)
    if 360 <= world.days < 450 and (not is_wanted or world.level() >= top) {
      was_walled_throughout = false
    }
  }

  expect Challenge.detour.is_met(world) == was_walled_throughout
}

// Walls keep new eels out of the lagoon, so that by year 8 it has no silver ones left.
test "a detour isn't met while the lagoon is open to the sea, even if no eel leaves by it" {
  set_time_limit(120s)
  var world = World.for_class()
  world.work(route_between(:reed, :lagoon), :remove(:channel))
  for pond in [Place.swamp, :sedge] { world.work(route_between(pond, :lagoon), :wall(200)) }
  for year in 0..8 {
    play_until(edit world, year * 360 + 90)
    world.work(lagoon_mouth, :wall(200))
    play_until(edit world, year * 360 + 200)
    world.work(lagoon_mouth, :remove(:wall))
  }

  expect world.traffic.during(:rains)[lagoon_mouth].down == 0 and world.this_year.spawners > 200
  expect not world.challenges_met.has(:detour)
}

// Cut deep, these give every pond an exit that's open even in a drought.
const links_for_a_drought: List<RouteId> = [
  route_between(:swamp, :swan),
  route_between(:sedge, :lagoon),
  lava_link,
  route_between(:frog, :swamp),
  route_between(:spring, :heron),
  moon_link,
  route_between(:duck, :swan),
]

// Every pond has an exit at this height or lower, and Moon Pond has none lower. The walls at the
// mouths keep eels out, which makes the years quick.
fn linked_down_to(bed: water.Height) -> World {
  var world = on_day(0)
  cut_all(edit world, links_for_a_drought, 10)
  world.work(moon_link, :cut(bed))
  for mouth in creek_mouths { world.work(mouth, :wall(200)) }
  world
}

fn whole_drys(world: World) -> List<Challenge> {
  [Challenge.all_linked, :drought].filter(challenge => challenge.is_met(world))
}

fn links_met(bed: water.Height, days: Size) -> List<Challenge> {
  var world = linked_down_to(bed)
  play_until(edit world, days)
  whole_drys(world)
}

// Low water is 45 cm in year 1, and 15 cm in the drought of year 4.
test links_met {
  45, 360           => [:all_linked]
  46, 360           => []
  45, 0             => []
  45, 359           => []
  15, 360           => [:all_linked]
  15, 4 * 360       => [:all_linked, :drought]
  16, 4 * 360       => [:all_linked]
  15, 3 * 360 + 359 => [:all_linked]
}

test "links cut on the Ebb's last day count as the year ends, with or without a way to the sea" {
  set_time_limit(120s)
  var world = World.for_class()
  play_until(edit world, 269)
  cut_all(edit world, links_for_a_dry, 40)
  expect world.works.stone_left == 44

  is_walled = each(false, true)
  if is_walled { world.work(lagoon_mouth, :wall(50)) }
  play_until(edit world, 359)
  expect world.waterways.at(:sea).exits.is_empty() == is_walled
  expect whole_drys(world) == []
  play_until(edit world, 360)
  expect whole_drys(world) == [:all_linked]
}

test "links cut on the Dry's second day, or its last, only count for the year after" {
  set_time_limit(120s)
  var world = World.for_class()
  play_until(edit world, each(271, 359))
  cut_all(edit world, links_for_a_dry, 40)
  play_until(edit world, 719)
  expect whole_drys(world) == []
  play_until(edit world, 720)
  expect whole_drys(world) == [:all_linked]
}

test "a wall that cuts a pond off for a day spoils the Dry, and one within a pause doesn't" {
  set_time_limit(120s)
  var world = World.for_class()
  cut_all(edit world, links_for_a_dry, 40)
  play_until(edit world, 280)
  world.work(moon_link, :wall(120))

  // The page's frames go on while it's paused, and take none of the world's time.
  is_paused = each(false, true)
  if is_paused { play_frame(edit world, 0) } else { play_until(edit world, 281) }
  world.work(moon_link, :remove(:wall))
  play_until(edit world, 360)
  expect whole_drys(world) == if is_paused { [:all_linked] } else { [] }
}

test "a drought's links count if they're cut on the Ebb's last day, and not on the year's" {
  set_time_limit(120s)
  deep_links = [
    route_between(:sedge, :lagoon),
    lava_link,
    route_between(:frog, :swamp),
    route_between(:spring, :swamp),
    moon_link,
    route_between(:duck, :swan),
  ]

  day = each(269, 359)
  var world = World.for_class()
  play_until(edit world, 3 * 360 + day)
  cut_all(edit world, deep_links, 10)
  expect world.works.stone_left == 34
  play_until(edit world, 4 * 360)
  expect whole_drys(world) == if day == 269 { [:all_linked, :drought] } else { [] }
}

test "a pond may change its exit in the Dry, so long as it always has one" {
  var world = linked_down_to(10)
  play_until(edit world, 300)
  world.work(route_between(:moon, :spring), :cut(40))
  world.advance(1)
  world.work(moon_link, :remove(:channel))
  play_until(edit world, 360)
  expect Challenge.all_linked.is_met(world)
}

test "a wall that goes up just before the year's last step still spoils the Dry" {
  var world = linked_down_to(10)
  world.advance(119.95)
  world.work(moon_link, :wall(120))
  world.advance(frame_on_fast)
  expect world.days == 360 and not Challenge.all_linked.is_met(world)
}

// This goes by the heights alone, apart from the world's own code.
fn is_any_pond_cut_off(world: World, days: Size) -> Bool {
  level = water.Year.numbered(days / 360).level_on(days % 360)
  var linked = Set<Place>()
  for id, channel in world.works.channels {
    if channel.bed is some(bed) and bed <= level and (channel.wall else 0) <= level {
      for place in [places.routes[id].from, places.routes[id].to] { linked.add(place) }
    }
  }

  places.ponds.any(pond => not linked.has(pond))
}

// Every pond is linked, but once a year a wall stands on a link for a few frames, often as the Dry
// begins or ends.
test "whenever a wall comes and goes, a Dry counts just if no pond was cut off at any moment of it" {
  set_time_limit(8m)
  var world = linked_down_to(10), rng = random.new(each(0..40)), spoiled_years = Set<Int>()
  for year in 0..12 {
    wall_day = F64(year * 360 + [270, 360, rng.between(200, 360)][rng.below(3)]) - rng.float()
    (link, top) =
      (links_for_a_drought[rng.below(links_for_a_drought.size)], rng.between(2, 20) * 10)
    var frames_left = [1, 1, 2, 5, 40][rng.below(5)]
    while frames_left > 0 {
      days_to_wait = wall_day - world.seconds * 3
      if days_to_wait <= 0 {
        world.work(link, :wall(top))
        frames_left -= 1
      }

      // A frame is paused, or short, or as long as one on Fast can be.
      seconds = F32(if days_to_wait > 5 { 1500 } else { [0, 20, 100, 300][rng.below(4)] }) / 1000
      first_day = world.days
      world.advance(seconds)
      for day in first_day..=world.days {
        if seconds > 0 and day % 360 >= 270 and is_any_pond_cut_off(world, day) {
          spoiled_years.add(day / 360)
        }
      }

      kept =
        List.filled_by(world.days / 360, number => number).filter(n => not spoiled_years.has(n))
      expect Challenge.all_linked.is_met(world) == not kept.is_empty()
      expect Challenge.drought.is_met(world) == (kept.has(3) or kept.has(10))
    }

    world.work(link, :remove(:wall))
  }
}

test "every challenge can be met with the stone that there is" {
  set_time_limit(120s)
  var world = World.for_class()
  world.work(route_between(:spring, :heron), :remove(:wall))
  cut_all(edit world, links_for_a_drought, 10)
  for id in six_creeks { world.work(id, :trap(47)) }
  world.advance(30)
  world.work(lagoon_mouth, :wall(200))
  world.advance(130)
  expect Challenge.detour.is_met(world)

  world.work(lagoon_mouth, :remove(:wall))
  play_until(edit world, world.days + 6 * 360)
  expect Challenge.all.filter(challenge => not world.challenges_met.has(challenge)) == []
}
