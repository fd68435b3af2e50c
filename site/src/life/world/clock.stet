// The world's clock, which shares time out into equal steps.
part of world

pub const days_a_second = 3

// Every step is the same length, so that the frames have no say in what happens. In a longer one,
// an eel could pass two landmarks at once.
const steps_a_second = 8
pub const step_seconds: F32 = 1 / F32(steps_a_second)

pub fn World.advance(edit self, seconds: F32) {
  // How many steps have been taken depends only on the time that has passed in all.
  claim identical(@seconds, old @seconds + F64(seconds))
    and @steps == max(old @steps, steps_in(@seconds))

  // A frame notes the water, unless it's paused, and then does nothing but take those steps.
  spec timeless = World { ..old self, seconds: 0 }
  spec start = if seconds > 0 { watched(timeless) } else { timeless }
  claim after_steps(start, @steps - start.steps) is some(end)
    and identical(end, World { ..self, seconds: 0 })

  // Time changes no route's works, so a job can be undone however long ago it was done.
  claim every id: RouteId { @has_same_works(old self, id) }
  claim if @steps == old @steps { identical(@stock, old @stock) }

  // The clock is put aside, so that no step can depend on where the frames fall.
  now = replace(edit @seconds, 0) + seconds

  // A frame may be too short for a step, but what has been built still stood for that moment.
  if seconds > 0 { @watch_water() }
  while @steps < steps_in(now) {
    invariant start.steps <= @steps <= max(start.steps, steps_in(now))
      and identical(@seconds, F64(0))
    invariant after_steps(start, @steps - start.steps) is some(so_far) and identical(so_far, self)

    @step()
  }

  @seconds = now
}

fn stepped(take world: World) -> World? {
  world.step()
  world
}

fn watched(take world: World) -> World {
  world.watch_water()
  world
}

spec fn after_steps(world: World, count: Int) -> World? {
  if count <= 0 { world } else { stepped(try after_steps(world, count - 1)) }
}

// Two frames leave the world just as one would that had all of their steps.
pub proof fn frames_add_up(world: World, first: Int, second: Int) {
  require first >= 0, second >= 0
  claim if after_steps(watched(world), first) is some(between) {
    identical(after_steps(watched(between), second), after_steps(watched(world), first + second))
  }

  if second > 0 { frames_add_up(world, first, second - 1) }
}

// The picture is up to a step behind, so that the eels glide from one step to the next. This is the
// share of the last step that it has yet to show.
pub fn World.lag(self) -> F32 { F32(F64(@steps + 1) - @seconds * steps_a_second) }

pub fn steps_in(seconds: F64) -> Int { (seconds * steps_a_second).floor().to_int_clamped() }
pub fn days_in(steps: Size) -> Int { steps * days_a_second / steps_a_second }

fn World.step(edit self) {
  // The year remembers that the lagoon was open to the sea in its Rains, at either end of a step.
  spec was_open = old @this_year.was_lagoon_open_in_rains or (old self).is_lagoon_open_in_rains()
  claim @this_year.was_lagoon_open_in_rains
    == ((was_open and @is_in_same_year(old self)) or @is_lagoon_open_in_rains())

  // It also remembers a pond that was cut off in its Dry, at either end of a step. The year that
  // ends takes that to the yearbook, and the next starts afresh.
  spec was_spoiled = old @this_year.was_pond_cut_off_in_dry or (old self).is_pond_cut_off_in_dry()
  spec last_page = Tally { ..old @this_year, was_pond_cut_off_in_dry: was_spoiled }
  claim if @is_in_same_year(old self) {
    @this_year.was_pond_cut_off_in_dry == (was_spoiled or @is_pond_cut_off_in_dry())
      and identical(@past_years, old @past_years)
  } else {
    not @this_year.was_pond_cut_off_in_dry and identical(@past_years, old @past_years + [last_page])
  }

  // A challenge is ticked at the step that meets it, and stays ticked.
  claim every challenge: Challenge {
    @challenges_met.has(challenge)
      == ((old @challenges_met).has(challenge) or challenge.is_met(self))
  }

  claim every id: RouteId { @has_same_works(old self, id) }

  // Nothing is left for the next frame to note.
  claim identical(watched(self), self)

  // A step can span two days, and the water differs between them.
  @watch_water()
  @steps += 1
  if @days < days_in(@steps) { @begin_day() }
  prove every id: RouteId { @has_same_works(old self, id) }
  @watch_water()

  // The last eel takes the index of one that leaves, so the later ones are dealt with first.
  for meeting in reverse @swim() {
    invariant every id: RouteId { @has_same_works(old self, id) }

    @settle(meeting)
  }

  @tick_off_challenges()
}
