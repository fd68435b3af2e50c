import random
import ../rules/eel { Eel }
import ../rules/places { lagoon_mouth, moon_link, route_between, route_count, trapped_creek }
import ../rules/works { Channel }
import ./audit { any_job }
import ./soundness { is_sound }
import ./world { are_alike }

data Group { world: World, last: LastJob? = none }

fn Group.new() -> Group { Group { world: World.for_class() } }

fn Group.work(edit self, id: RouteId, job: Job) { work(edit @world, edit @last, id, job) }
fn Group.undo(edit self) -> RouteId? { take_back(edit @world, edit @last) }

fn catch_in(world: World, id: RouteId) -> List<Eel> { world.stock.traps.get(id)?.held else [] }
fn tags_in(world: World, id: RouteId) -> List<Int> { catch_in(world, id).map(eel => eel.tag) }

test "a wall that was buried comes back with its stone, and the job before can't be undone" {
  var group = Group()
  for job in [Job.cut(40), :wall(120), :cut(130)] { group.work(moon_link, job) }
  expect group.world.works.stone_left == 74
  expect [group.undo(), group.undo()] == [some(moon_link), none]
  expect group.world.works.channels[moon_link] == Channel { bed: 40, wall: 120 }
  expect group.world.works.stone_left == 57
}

test "a job that's refused, or changes nothing, isn't the last job" {
  var group = Group()
  group.work(moon_link, :cut(40))
  (id, job) = each(
    (route_between(:lava, :frog), Job.trap(40)),
    (moon_link, Job.cut(40)),
    (trapped_creek, Job.trap(45)),
    (trapped_creek, Job.remove(:wall)),
    (route_between(:spring, :heron), Job.wall(90)),
  )
  group.work(id, job) catch _ {}
  expect group.undo() == moon_link and are_alike(group.world, World.for_class())
}

test "a trap that's removed or rewoven is put back with its eels, in their order" {
  var group = Group()
  group.work(trapped_creek, each(Job.remove(:trap), Job.trap(50), Job.remove(:channel)))
  expect catch_in(group.world, trapped_creek).size < 3

  // This frame is too short for a step.
  group.world.advance(each(0, 0.01))
  expect group.undo() == trapped_creek and are_alike(group.world, World.for_class())
  expect catch_in(group.world, trapped_creek).size == 3
}

test "whatever slips are made and undone before time moves, the years go as they would have" {
  set_time_limit(8m)
  var group = Group(), careful = World.for_class(), rng = random.new(each(0..3)), slips = 0
  while careful.year_number() < 3 {
    (id, job) = (rng.below(if rng.chance(0.5) { 5 } else { route_count }), any_job(edit rng))
    group.last = none
    group.work(id, job) catch _ {}
    if rng.chance(0.7) and group.undo() is not none {
      slips += 1
    } else {
      careful.work(id, job) catch _ {}
    }

    seconds = F32(rng.between(0, 1500)) / 1000
    group.world.advance(seconds)
    careful.advance(seconds)
    expect are_alike(group.world, careful)
  }

  expect slips > 50
}

test "a trap's eels are put back from wherever they've swum, unless they've left or been caught" {
  var group = Group()
  freed = tags_in(group.world, trapped_creek)
  (seconds, is_mouth_trapped, returned) = each((1.0, false, 3), (20.0, false, 0), (20.0, true, 0))
  if is_mouth_trapped { group.work(lagoon_mouth, :trap(20)) }
  group.work(trapped_creek, :remove(:trap))
  group.world.advance(F32(seconds))
  before = copy group.world
  expect group.undo() == trapped_creek and is_sound(group.world)
  expect tags_in(group.world, trapped_creek) == freed[..returned]
  expect catch_in(group.world, lagoon_mouth) == catch_in(before, lagoon_mouth)
}

test "undoing a wall leaves the trap beside it with all that it has caught since" {
  var group = Group()
  group.work(trapped_creek, :wall(20))
  earlier = tags_in(group.world, trapped_creek)
  group.world.advance(1)
  held = catch_in(group.world, trapped_creek)
  expect held.any(eel => not earlier.has(eel.tag))
  expect group.undo() == trapped_creek and catch_in(group.world, trapped_creek) == held
}

type Outcome = kept | slipped_out | returned | returned_from_pond | out_of_reach

// The tags that the trap should have after a late undo, worked out from the README's words.
fn expected_catch(then: World, now: World, id: RouteId, edit seen: Set<Outcome>) -> List<Int> {
  weave = then.stock.traps.get(id)?.weave else return []
  var tags = List<Int>()
  for eel in catch_in(now, id) {
    if eel.length >= weave * 20 { tags.push(eel.tag) }
    seen.add(if tags.has(eel.tag) { :kept } else { :slipped_out })
  }

  for tag in tags_in(then, id).filter(tag => not tags.has(tag)) {
    match now.stock.swimming.first_where(eel => eel.tag == tag) {
      none => seen.add(:out_of_reach)
      some(_) if tags.size == 24 => {}
      some(eel) => {
        tags.push(tag)
        seen.add(if eel.course is :in_pond(_) { :returned_from_pond } else { :returned })
      }
    }
  }

  tags
}

fn lengths_by_tag(world: World) -> List<(Int, Int)> {
  eels = world.stock.swimming + world.stock.traps.values().flat_map(trap => trap.held)
  eels.map(eel => (eel.tag, Int(eel.length))).sorted()
}

test "however late a job is undone, only its route changes, and the wetland can still be saved" {
  set_time_limit(8m)
  var group = Group(), rng = random.new(1), seen = Set<Outcome>()
  while group.world.year_number() < 12 {
    id = rng.below(if rng.chance(0.8) { 5 } else { route_count })
    job = if rng.chance(0.5) { Job.trap(rng.between(5, 50)) } else { any_job(edit rng) }
    then = copy group.world
    group.last = none
    group.work(id, job) catch _ {}
    group.world.advance(F32(rng.between(125, if rng.chance(0.9) { 2000 } else { 9000 })) / 1000)
    now = copy group.world
    if rng.chance(0.3) or group.undo() is none { continue }

    world = group.world
    expect world.works == then.works and is_sound(world)
    expect tags_in(world, id) == expected_catch(then, now, id, edit seen)
    expect lengths_by_tag(world) == lengths_by_tag(now)
    for other in 0..route_count {
      expect world.stock.traps.get(other)?.weave == then.stock.traps.get(other)?.weave
      expect other == id or catch_in(world, other) == catch_in(now, other)
    }

    expect (world.seconds, world.days, world.traffic) == (now.seconds, now.days, now.traffic)
    expect (world.this_year, world.past_years) == (now.this_year, now.past_years)
    expect world.challenges_met == now.challenges_met
  }

  expect Outcome.all.filter(outcome => not seen.has(outcome)) == []
}

test "a Rains that a job has spoiled stays spoiled, even if it was for less than a step" {
  var group = Group()
  group.work(lagoon_mouth, :wall(200))
  while group.world.days < 370 { group.world.advance(1) }
  group.work(lagoon_mouth, :remove(:wall))
  seconds: F32 = each(0, 0.01, 1.5)
  group.world.advance(seconds)
  expect group.undo() == lagoon_mouth
  group.world.advance(1)
  expect group.world.this_year.was_lagoon_open_in_rains == (seconds > 0)
}

test "a challenge that a job led to stays ticked, years later" {
  var group = Group()
  group.work(moon_link, :cut(40))
  group.world.advance(240)
  expect group.undo() == moon_link and group.world.works == World.for_class().works
  expect group.world.challenges_met == [:new_pond] and group.world.year_number() == 2
}

test "a job that builds nothing, partway through a day of the Flood, changes no year's catch" {
  set_time_limit(4m)
  var group = Group()
  group.world.advance(each(26.875, 28.25))
  (id, job) = each(
    (trapped_creek, Job.trap(45)),
    (route_between(:reed, :lagoon), Job.cut(70)),
    (route_between(:spring, :heron), Job.wall(90)),
  )
  group.work(id, job)
  expect group.last is none

  while group.world.year_number() < 3 { group.world.advance(1) }
  expect group.world.past_years.map(year => (year.kilograms(), year.taken))
    == [(139, 74), (248, 123), (169, 88)]
}
