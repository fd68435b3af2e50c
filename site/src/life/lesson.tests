import codec
import random
import sha256
import ../rules/places { route_count }
import ./audit { any_job }
import ./forgery { Forgery, rewritten }
import ./pace { Frames, with_plan }
import ./world { are_alike }

fn brought_back(world: World) -> World {
  (Lesson.from_bytes(Lesson { world }.to_bytes()) else panic("a good copy was refused")).world
}

test "a lesson comes back with its name, and with all of its world" {
  var world = with_plan(World.for_class())
  world.advance(170.06)
  saved = Lesson { world, group: "(Māra  2!)", has_done_job: true }.to_bytes()
  back = Lesson.from_bytes(saved) else panic("a good copy was refused")
  expect back.group == "(Māra  2!)" and back.has_done_job
  expect are_alike(back.world, world) and back.world.seconds == world.seconds
  expect back.to_bytes() == saved
}

// A rule that's too strict would lose a group its wetland, so this saves wherever play can go.
test "whatever is built, a wetland that's brought back is accepted, and goes on as it would have" {
  set_time_limit(8m)
  seed = each(0..3)
  var world = World.for_class(), reloaded = World.for_class(), rng = random.new(seed)
  while world.year_number() < 5 {
    if rng.chance(0.5) {
      (id, job) = (rng.below(if rng.chance(0.5) { 4 } else { route_count }), any_job(edit rng))
      world.work(id, job) catch _ {}
      reloaded.work(id, job) catch _ {}
    }

    reloaded = brought_back(reloaded)
    seconds = F32(rng.between(0, 1500)) / 1000
    world.advance(seconds)
    reloaded.advance(seconds)
    expect are_alike(reloaded, world)
  }
}

test "a reload in each year changes nothing in the yearbook or the ticks" {
  set_time_limit(4m)
  start = World.for_class()
  var expected = with_plan(start), world = with_plan(brought_back(start)), rng = random.new(1)
  while expected.year_number() < 4 { expected.advance(Frames.play_at_60.next(edit rng)) }
  for year in 0..4 {
    while world.days < year * 360 + 100 + year * 70 { world.advance(1.5) }
    world = brought_back(world)
  }

  while world.year_number() < 4 { world.advance(1.5) }
  expect world.past_years == expected.past_years and world.challenges_met == expected.challenges_met
}

pub fn starting_copy() -> List<u8> { Lesson().to_bytes() }

// The digests are of copies that the page wrote before it had Undo.
test "a copy from before Undo opens, and goes on as it did then" {
  set_time_limit(2m)
  expect codec.hex(sha256.sha256(starting_copy()))
    == "a22212914b07a5f2fa4e728f8d7533c0d4fe0370af29db1b1afa7d0dd5844d4e"
  var world = with_plan(brought_back(World.for_class()))
  world.advance(170)
  expect codec.hex(sha256.sha256(Lesson { world, group: "Swans", has_done_job: true }.to_bytes()))
    == "b7eb8a795feade836490f9c152f99e9448310748c1375c35aafbb3079dcc4c46"
}

test "a copy that's altered to break a rule is refused, and one that's only rewritten isn't" {
  set_time_limit(2m)
  saved = starting_copy()
  expect rewritten(saved) == saved
  expect Forgery.all.filter(forgery => Lesson.from_bytes(forgery.of(saved)) is not none) == []
}

test "a copy that's cut short anywhere, or has more after it, is refused" {
  set_time_limit(2m)
  saved = starting_copy()
  for size in 0..saved.size by 997 { expect Lesson.from_bytes(saved[..size]) is none }
  for lost in 1..200 { expect Lesson.from_bytes(saved[..saved.size - lost]) is none }
  expect Lesson.from_bytes(saved + [0]) is none
}

// The eels take up most of a copy, so half of the damage goes to what comes before and after them.
test "a copy with a damaged byte is refused, or else plays on and can be saved again" {
  set_time_limit(8m)
  saved = starting_copy()
  var rng = random.new(1), accepted = 0
  for _ in 0..1500 {
    at = if rng.chance(0.5) { rng.below(saved.size) } else { rng.between(-700, 700) }
    var damaged = copy saved
    damaged[at.floor_mod(saved.size)] = u8(rng.below(256))
    var world = (Lesson.from_bytes(damaged) else continue).world
    accepted += 1
    world.advance(1.5)
    expect are_alike(brought_back(world), world)
  }

  expect 100 < accepted < 1000
}

test file_name_for {
  "Blue Herons", 3              => "Blue-Herons-year-3.eels"
  "(Blue Herons!)", 3           => "Blue-Herons-year-3.eels"
  "Māra 2", 3                   => "Māra-2-year-3.eels"
  "Ma\u{304}ra 2", 3            => "Ma\u{304}ra-2-year-3.eels"
  "नीली मछली", 1                => "नीली-मछली-year-1.eels"
  "??", 3                       => "wetland-year-3.eels"
  "", 3                         => "wetland-year-3.eels"
  "❤\u{fe0f} ../a_b -- c.", 100 => "a-b-c-year-100.eels"
}
