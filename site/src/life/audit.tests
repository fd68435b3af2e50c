// Follows every eel by its tag through each step of the world, while a student builds at random.
// The rules of movement and the counts are worked out here again, apart from the world's own code.
import random { Rng }
import ../rules/eel { Course, Eel, Passage }
import ../rules/places { Place, RouteId, route_count, routes }
import ./jobs { Job }
import ./shapes { sill_along, trap_along }
import ./traffic { Crossings }
import ./world { World }
import ./yearbook { Tally }

type Event =
  | set_out
  | arrived
  | turned_back
  | slipped_through
  | passed_full_trap
  | caught
  | spawned
  | left_young

// What the world's trails and yearbook ought to say, and the kinds of thing that have been seen.
data Audit {
  crossings: List<Crossings> = List.filled(route_count, Crossings {}),
  years: List<Tally> = [Tally {}],
  seen: Set<Event> = Set(),
}

fn is_passable(world: World, id: RouteId) -> Bool {
  channel = world.works.channels[id]
  channel.bed is some(bed) and bed <= world.level() and (channel.wall else 0) <= world.level()
}

fn is_dry_with_pond_cut_off(world: World) -> Bool {
  open = List.filled_by(route_count, id => id).filter(id => is_passable(world, id))
  world.days % 360 >= 270 and places.ponds.any(pond => not open.any(id => routes[id].touches(pond)))
}

fn note_water(world: World, edit tally: Tally) {
  if world.days % 360 < 90 and is_passable(world, places.lagoon_mouth) {
    tally.was_lagoon_open_in_rains = true
  }

  if is_dry_with_pond_cut_off(world) { tally.was_pond_cut_off_in_dry = true }
}

fn is_downward(passage: Passage) -> Bool { passage.toward == routes[passage.route].to }

fn is_short_of(passage: Passage, mark: F32) -> Bool {
  passage.progress < (if is_downward(passage) { mark } else { 1 - mark })
}

// No eel covers this much of a route in one step.
const stride: F32 = 0.14

fn is_near_end(passage: Passage) -> Bool { passage.progress > 1 - stride }

fn Audit.expect_setting_out(edit self, from: Place, passage: Passage, world: World) {
  route = routes[passage.route]
  expect [from, passage.toward] == [route.from, route.to]
    or [passage.toward, from] == [route.from, route.to]
  expect is_passable(world, passage.route) and passage.progress < stride
  @seen.add(:set_out)
}

fn Audit.expect_swimming_on(edit self, eel: Eel, was: Passage, now: Passage, world: World) {
  expect was.progress <= now.progress < was.progress + stride
  if is_short_of(was, sill_along) {
    expect is_passable(world, was.route)
    edit crossings = @crossings[was.route]
    if not is_short_of(now, sill_along) {
      if is_downward(was) { crossings.down += 1 } else { crossings.up += 1 }
    }
  }

  if is_short_of(was, trap_along) and not is_short_of(now, trap_along) {
    basket = world.stock.traps.get(was.route) else return
    is_thin = eel.length < basket.weave * 20
    expect is_thin or basket.held.size == 24
    @seen.add(if is_thin { :slipped_through } else { :passed_full_trap })
  }
}

fn Audit.expect_move(edit self, earlier: Eel, eel: Eel, world: World) {
  match (earlier.course, eel.course) {
    (:in_pond(was), :in_pond(now)) => expect was == now
    (:in_pond(was), :in_channel(now)) => @expect_setting_out(was, now, world)
    (:in_channel(was), :in_pond(now)) => {
      expect is_near_end(was) and now == was.toward and now != :sea
      @seen.add(:arrived)
    }
    (:in_channel(was), :in_channel(now)) => {
      if now.route == was.route and now.toward == was.toward {
        @expect_swimming_on(eel, was, now, world)
      } else if is_near_end(was) {
        @expect_setting_out(was.toward, now, world)
      } else {
        expect now.route == was.route and not is_passable(world, was.route)
        expect is_short_of(was, sill_along) and (was.progress + now.progress - 1).abs() < 0.01
        @seen.add(:turned_back)
      }
    }
  }
}

fn passage_of(eel: Eel) -> Passage {
  :in_channel(passage) = eel.course else panic("the eel was in a pond")
  passage
}

// `unseen` has each eel that was swimming before the step, by its tag, until it's accounted for.
fn Audit.expect_step(edit self, before: World, world: World) {
  is_new_day = world.days != before.days
  if is_new_day and world.days % 90 == 0 { @crossings.fill(Crossings {}) }
  note_water(before, edit @years[before.days / 360])
  if is_new_day and world.days % 360 == 0 { @years.push(Tally {}) }
  var tally = @years.pop() else panic("there's always a year")
  note_water(world, edit tally)

  var unseen: List<Eel?> = List.filled(world.stock.entered, none)
  for eel in before.stock.swimming { unseen[eel.tag] = eel }
  for eel in world.stock.swimming {
    if unseen[eel.tag].take() is some(earlier) {
      may_grow = is_new_day and earlier.course is :in_pond(_)
      expect eel.length - earlier.length <= Int(may_grow)
      @expect_move(earlier, eel, world)
    } else {
      expect eel.tag >= before.stock.entered and eel.length < 500 and world.season() == :flood
      @expect_setting_out(:sea, passage_of(eel), world)
      tally.arrived += 1
    }
  }

  is_lifting = is_new_day and world.days % 10 == 9
  for id, basket in world.stock.traps {
    held = (before.stock.traps.get(id) else panic("the trap is new")).held
    if is_lifting { carry_home(held, edit tally) }
    for eel in basket.held[(if is_lifting { 0 } else { held.size })..] {
      was = passage_of(unseen[eel.tag].take() else panic("the eel wasn't swimming"))
      expect was.route == id
        and is_short_of(was, trap_along)
        and not is_short_of(passage_of(eel), trap_along)
      @seen.add(:caught)
    }
  }

  leavers = unseen.filter_map(eel => eel)
  expect world.stock.gone_to_sea == before.stock.gone_to_sea + leavers.size
  for eel in leavers { @expect_leaving(eel, edit tally) }

  @years.push(tally)
  expect world.past_years + [world.this_year] == @years
  expect world.traffic.during(world.season()) == @crossings
}

// A frame that's too short for a step moves no eel.
fn Audit.expect_no_step(edit self, before: World, world: World) {
  note_water(before, edit @years[before.days / 360])
  expect world.stock.swimming == before.stock.swimming and world.stock.traps == before.stock.traps
  expect world.past_years + [world.this_year] == @years and world.traffic == before.traffic
}

fn carry_home(eels: [Eel], edit tally: Tally) {
  for eel in eels {
    tally.taken += 1
    tally.young_taken += Int(eel.length < 500)
    tally.grams += 2000 * Int(eel.length).pow(3) / 1000.pow(3)
  }
}

fn Audit.expect_leaving(edit self, eel: Eel, edit tally: Tally) {
  was = passage_of(eel)
  expect was.toward == :sea and is_near_end(was)
  is_silver = eel.length == eel.full_length
  tally.spawners += Int(is_silver)
  tally.spawners_by_lagoon += Int(is_silver and routes[was.route].from == :lagoon)
  @seen.add(if is_silver { :spawned } else { :left_young })
}

pub fn any_job(edit rng: Rng) -> Job {
  match rng.below(7) {
    0 | 1 => :cut(rng.between(0, 18) * 10)
    2 => :wall(rng.between(1, 20) * 10)
    3 => :trap(rng.between(5, 50))
    4 => :remove(:trap)
    5 => :remove(:wall)
    else => :remove(:channel)
  }
}

test "whatever is built, in four kinds of year, each eel keeps to the rules and is counted right" {
  set_time_limit(8m)
  seed = each(0..3)
  var world = World(seed), rng = random.new(seed), audit = Audit {}
  while world.year_number() < 4 {
    if rng.chance(0.3) {
      // The first four routes are the mouths, where most happens. A job that's refused is skipped.
      id = rng.below(if rng.chance(0.5) { 4 } else { route_count })
      world.work(id, any_job(edit rng)) catch _ {}
    }

    before = copy world
    world.advance(if rng.chance(0.8) { 0.125 } else { F32(rng.between(7, 125)) / 1000 })
    if world.steps == before.steps {
      audit.expect_no_step(before, world)
    } else {
      audit.expect_step(before, world)
    }
  }

  expect Event.all.filter(event => not audit.seen.has(event)) == []
}
