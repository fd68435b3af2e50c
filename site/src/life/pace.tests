// The pace and the frame rate have no say in what happens.
import random { Rng }
import ../rules/eel { Eel }
import ../rules/places { creek_mouths, lagoon_mouth, moon_link, route_between }
import ./challenges { Challenge }
import ./world { World, are_alike, on_day, with_more_eels }

pub type Frames = play_at_60 | fast_at_60 | play_at_30 | uneven_with_pauses | fast_at_4

pub fn Frames.next(self, edit rng: Rng) -> F32 {
  match self {
    :play_at_60 => 1.0 / 60.0
    :fast_at_60 => 6.0 / 60.0
    :play_at_30 => 1.0 / 30.0
    :uneven_with_pauses => if rng.chance(0.1) { 0 } else { F32(rng.between(7, 250)) / 1000 }
    :fast_at_4 => 1.5
  }
}

pub fn with_plan(take world: World) -> World {
  world.work(lagoon_mouth, :trap(45))
  world.work(moon_link, :cut(40))
  world
}

test "at any pace and frame rate, a plan gives the same four years, down to each eel" {
  set_time_limit(4m)
  var expected = with_plan(World.for_class())
  expected.advance(4 * 120 - 15.5)
  expect expected.past_years.size == 4 and expected.challenges_met == [:new_pond]

  for frames in Frames.all {
    var world = with_plan(World.for_class()), rng = random.new(1)
    while world.year_number() < 4 { world.advance(frames.next(edit rng)) }
    expect world.past_years == expected.past_years
    expect world.challenges_met == expected.challenges_met

    // The last frame may have run some steps into year 5.
    var later = copy expected
    later.advance(F32(world.steps - expected.steps) / 8)
    expect (frames, are_alike(world, later)) == (frames, true)
  }
}

test "a year takes two minutes, in frames of any length" {
  frame: F32 = each(0.015625, 0.1875, 1.5)
  var world = on_day(0), seconds: F32 = 0
  for mouth in creek_mouths { world.work(mouth, :wall(200)) }
  while world.year_number() < 1 {
    world.advance(frame)
    seconds += frame
  }

  expect seconds == 120
}

// The hundred silver eels are all there for one day's count, and then begin to leave for the sea.
test "a challenge whose moment passes within one frame is still ticked" {
  var world = on_day(359)
  world.work(moon_link, :cut(0))
  world.work(route_between(:heron, :swan), :cut(0))
  world = with_more_eels(world, List.filled(100, Eel {
    length: 900,
    full_length: 900,
    course: :in_pond(:moon),
  }))

  expect world.challenges_met == []
  world.advance(1.5)
  expect not Challenge.new_pond.is_met(world) and world.challenges_met.has(:new_pond)
}

test "a lagoon that's open for less than a step of the Rains still spoils a detour" {
  var world = on_day(89)
  world.work(lagoon_mouth, :wall(200))
  world.advance(0.125)
  world.work(lagoon_mouth, :remove(:wall))
  seconds: F32 = each(0, 0.01, 1.5)
  world.advance(seconds)
  expect world.this_year.was_lagoon_open_in_rains == (seconds > 0)
}
