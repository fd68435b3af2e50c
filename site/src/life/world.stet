// The living wetland. Eels swim at every step, and grow and make up their minds once a day.

import bytes { Bytes }
import random { Rng }
import ../rules/eel { Passage }
import ../rules/places { Place, RouteId, lagoon_mouth, route_between }
import ../rules/stock { Stock }
import ../rules/trap
import ../rules/water { Day, Height, Season, Year, year_days }
import ../rules/works { Works }
import ./challenges { Challenge }
import ./instinct { habit_of }
import ./jobs { Job }
import ./newcomers
import ./shapes
import ./swimming { Landmark }
import ./traffic { Traffic }
import ./waterways { Waterways }
import ./yearbook { Tally }

pub const days_a_second = 3

// Every step is the same length, so that the frames have no say in what happens. In a longer one,
// an eel could pass two landmarks at once.
const steps_a_second = 8
pub const step_seconds: F32 = 1 / F32(steps_a_second)

// The young arrive over this many days at the start of the flood, unless the wetland is full.
const arrival_days = 45
pub const most_swimming = 5000

// The baskets are emptied this often.
pub const lifting_days = 10

// `seconds` is how long the world has run, at its usual pace, and `steps` counts the whole steps in
// that time. `challenges_met` is in the order that they were met, and none is ever taken off it.
pub type World {
  pub readonly works: Works = Works(),
  pub readonly stock: Stock = Stock(),
  pub readonly waterways: Waterways,
  pub readonly traffic: Traffic = Traffic(),
  pub readonly days: Size = 0,
  pub readonly steps: Size = 0,
  pub readonly seconds: F64 = 0,
  pub readonly this_year: Tally = Tally {},
  pub readonly past_years: List<Tally> = [],
  pub readonly challenges_met: List<Challenge> = [],
  rng: Rng,
}
  // The yearbook has every eel that was carried to the camp, and no more spawners than went to sea.
  claim @past_years.sum(year => year.taken) + @this_year.taken == @stock.at_camp
  claim @past_years.sum(year => year.spawners) + @this_year.spawners <= @stock.gone_to_sea
  // It has a page for each year that has ended.
  claim @past_years.size == @days / year_days
  // A trap never stands on dry land.
  claim every id, _ in @stock.traps { @works.channels[id].bed is not none }

// Reading one tests the claims above, and those of its parts. soundness.stet has the other rules.
pub World is Bytes

// A wetland that nobody has worked on, with eels of all ages in the ponds that a creek leads to.
pub fn World.new(seed: Int) -> World {
  var world = World { waterways: Waterways(Works(), 0, []), rng: random.new(seed) }
  for pond in places.ponds {
    if not world.works.has_way_out(pond, water.max_height) { continue }
    for _ in 0..pond.room * 9 / 10 {
      world.stock.admit(newcomers.resident_of(pond, edit world.rng))
    }
  }

  world.survey()
  world
}

// The wetland that a class begins with. It has one of each kind of work to learn from, and the
// first run to the sea is under way.
pub fn World.for_class() -> World {
  var world = World(1)
  {
    world.work(route_between(:reed, :lagoon), :cut(70))
    world.work(route_between(:spring, :heron), :wall(90))
    world.work(route_between(:swamp, :lagoon), :trap(45))
  } catch _ {
    panic("the example works were refused")
  }

  world.advance(15.5)
  world
}

pub fn World.work(edit self, id: RouteId, job: Job) {
  // A job that the heights and the stone allow is never refused, and any other is.
  claim succeeds == job.is_allowed(id, old @works)

  // A job that's refused changes nothing, and no job takes an eel to the camp or the sea.
  claim if fails { identical(self, old self) }
  claim @stock.at_camp == old @stock.at_camp and @stock.gone_to_sea == old @stock.gone_to_sea

  // Nor does a job that changes no bed, wall or trap change anything else, whenever it's done.
  claim if @has_same_works(old self, id) { identical(self, old self) }

  // The yearbook only hears of a job once time passes, so one that's undone in a pause is
  // forgotten.
  claim identical(@this_year, old @this_year) and identical(@past_years, old @past_years)

  // No job touches the clock, the trails or the luck that's to come.
  claim @is_same_but_for_ticks(World {
    ..old self,
    works: @works,
    stock: @stock,
    waterways: @waterways,
  })

  // A job changes no channel but its own, and leaves that at the height that was chosen.
  claim every other: RouteId {
    other == id or identical(@works.channels[other], (old @works).channels[other])
  }

  claim every other: RouteId { other == id or @has_same_works(old self, other) }

  claim if succeeds and job is :cut(bed) { @works.channels[id].bed == bed }
  claim if succeeds and job is :wall(top) { @works.channels[id].wall == top }

  // Nor is any other job quietly left undone.
  claim if succeeds and job is :trap(weave) { @stock.traps.get(id)?.weave == weave }
  claim if job is :remove(:trap) { not @stock.traps.has(id) }
  claim if job is :remove(:wall) { @works.channels[id].wall is none }
  claim if job is :remove(:channel) { @works.channels[id].bed == places.routes[id].creek }

  // The eels sense any change at once.
  claim identical(self, old self) or @waterways.is_open(id) == @works.is_open(id, @level())

  before = copy self
  job.carry_out(id, edit @works, edit @stock)
  if @has_same_works(before, id) {
    // A survey would count the ponds' eels again partway through the day, and so change their luck.
    self = before
  } else {
    @survey()
    @tick_off_challenges()
  }
}

// Takes back the one job that has been done on this route since the world was as in `before`.
pub fn World.undo(edit self, id: RouteId, before: World) {
  require @is_one_job_after(before, id)

  // The route's bed, wall and weave are as they were, and so is the stone.
  claim identical(@works.channels[id], before.works.channels[id])
    and @stock.traps.get(id)?.weave == before.stock.traps.get(id)?.weave
    and @works.stone_left == before.works.stone_left

  // No other route's works change.
  claim every other: RouteId { other == id or @has_same_works(old self, other) }

  // Time never turns back. The clock, the yearbook with its spoiled seasons, the trails and the
  // ticks all stay, and no eel comes back from the camp or the sea.
  claim identical(self, World { ..old self, works: @works, stock: @stock, waterways: @waterways })
  claim @stock.at_camp == old @stock.at_camp and @stock.gone_to_sea == old @stock.gone_to_sea

  @works = before.works
  if @steps == before.steps {
    // The order of the eels and the day's counts decide what each does next, so they go back too.
    (@stock, @waterways) = (before.stock, before.waterways)
  } else {
    @stock.put_trap_back(id, before.stock.traps.get(id))
    @survey()
  }
}

pub fn World.has_same_works(self, other: World, id: RouteId) -> Bool {
  claim result
    == (@works.channels[id].bed == other.works.channels[id].bed
      and @works.channels[id].wall == other.works.channels[id].wall
      and @stock.traps.get(id)?.weave == other.stock.traps.get(id)?.weave)

  @works.channels[id] == other.works.channels[id]
    and @stock.traps.get(id)?.weave == other.stock.traps.get(id)?.weave
}

// No other route's works have changed since `before`, and no eel has left unless a step was taken.
pub fn World.is_one_job_after(self, before: World, id: RouteId) -> Bool {
  claim result
    == ((every other: RouteId { other == id or @has_same_works(before, other) })
      and @steps >= before.steps
      and (@steps > before.steps
        or (@stock.at_camp == before.stock.at_camp
          and @stock.gone_to_sea == before.stock.gone_to_sea)))

  for other in 0..places.route_count {
    if other != id and not @has_same_works(before, other) { return false }
  }

  (now, then) = (@stock, before.stock)
  @steps > before.steps
    or (@steps, now.at_camp, now.gone_to_sea) == (before.steps, then.at_camp, then.gone_to_sea)
}

pub spec fn World.is_same_but_for_ticks(self, other: World) -> Bool {
  identical(self, World { ..other, challenges_met: @challenges_met })
}

pub fn World.day(self) -> Day { @days % year_days }
pub fn World.season(self) -> Season { water.season_of(@day()) }
pub fn World.year_number(self) -> Size { @days / year_days }
pub fn World.year(self) -> Year { Year.numbered(@year_number()) }
pub fn World.level(self) -> Height { @year().level_on(@day()) }

// The marks come true in the world itself. Take any later day of the same year, after the Rains and
// with nothing built meanwhile: an unmarked pond has a way out, and on the last a marked one
// hasn't.
pub proof fn marks_foretell(today: World, later: World, pond: Place) {
  require later.days / year_days == today.days / year_days and identical(later.works, today.works)
  require pond != :sea and later.days % year_days >= water.season_days

  spec is_marked = today.works.marked_in(today.year()).has(pond)
  spec has_way_out = later.works.has_way_out(pond, later.level())
  claim is_marked or has_way_out
  claim if is_marked and later.days % year_days == year_days - 1 { not has_way_out }
}

pub fn World.has_seen(self, season: Season) -> Bool { @days >= Int(season) * water.season_days }

pub fn World.advance(edit self, seconds: F32) {
  // How many steps have been taken depends only on the time that has passed in all.
  claim identical(@seconds, old @seconds + F64(seconds))
    and @steps == max(old @steps, steps_in(@seconds))

  // A frame notes the water, unless it's paused, and then does nothing but take those steps.
  spec timeless = World { ..old self, seconds: 0 }
  spec start = if seconds > 0 { watched(timeless) } else { timeless }
  claim after_steps(start, @steps - start.steps) is some(end)
    and identical(end, World { ..self, seconds: 0 })

  // Time changes no route's works, so a job can be undone however long ago it was done.
  claim every id: RouteId { @has_same_works(old self, id) }
  claim if @steps == old @steps { identical(@stock, old @stock) }

  // The clock is put aside, so that no step can depend on where the frames fall.
  now = replace(edit @seconds, 0) + seconds

  // A frame may be too short for a step, but what has been built still stood for that moment.
  if seconds > 0 { @watch_water() }
  while @steps < steps_in(now) {
    invariant start.steps <= @steps <= max(start.steps, steps_in(now))
      and identical(@seconds, F64(0))
    invariant after_steps(start, @steps - start.steps) is some(so_far) and identical(so_far, self)

    @step()
  }

  @seconds = now
}

fn stepped(take world: World) -> World? {
  world.step()
  world
}

fn watched(take world: World) -> World {
  world.watch_water()
  world
}

spec fn after_steps(world: World, count: Int) -> World? {
  if count <= 0 { world } else { stepped(try after_steps(world, count - 1)) }
}

// Two frames leave the world just as one would that had all of their steps.
pub proof fn frames_add_up(world: World, first: Int, second: Int) {
  require first >= 0, second >= 0
  claim if after_steps(watched(world), first) is some(between) {
    identical(after_steps(watched(between), second), after_steps(watched(world), first + second))
  }

  if second > 0 { frames_add_up(world, first, second - 1) }
}

// The picture is up to a step behind, so that the eels glide from one step to the next. This is the
// share of the last step that it has yet to show.
pub fn World.lag(self) -> F32 { F32(F64(@steps + 1) - @seconds * steps_a_second) }

pub fn steps_in(seconds: F64) -> Int { (seconds * steps_a_second).floor().to_int_clamped() }
pub fn days_in(steps: Size) -> Int { steps * days_a_second / steps_a_second }

fn World.step(edit self) {
  // The year remembers that the lagoon was open to the sea in its Rains, at either end of a step.
  spec was_open = old @this_year.was_lagoon_open_in_rains or (old self).is_lagoon_open_in_rains()
  claim @this_year.was_lagoon_open_in_rains
    == ((was_open and @days / 360 == old @days / 360) or @is_lagoon_open_in_rains())

  // It also remembers a pond that was cut off in its Dry, at either end of a step. The year that
  // ends takes that to the yearbook, and the next starts afresh.
  spec was_spoiled = old @this_year.was_pond_cut_off_in_dry or (old self).is_pond_cut_off_in_dry()
  spec last_page = Tally { ..old @this_year, was_pond_cut_off_in_dry: was_spoiled }
  claim if @days / 360 == old @days / 360 {
    @this_year.was_pond_cut_off_in_dry == (was_spoiled or @is_pond_cut_off_in_dry())
      and identical(@past_years, old @past_years)
  } else {
    not @this_year.was_pond_cut_off_in_dry and identical(@past_years, old @past_years + [last_page])
  }

  // A challenge is ticked at the step that meets it, and stays ticked.
  claim every challenge: Challenge {
    @challenges_met.has(challenge)
      == ((old @challenges_met).has(challenge) or challenge.is_met(self))
  }

  claim every id: RouteId { @has_same_works(old self, id) }

  // Nothing is left for the next frame to note.
  claim identical(watched(self), self)

  // A step can span two days, and the water differs between them.
  @watch_water()
  @steps += 1
  if @days < days_in(@steps) { @begin_day() }
  prove every id: RouteId { @has_same_works(old self, id) }
  @watch_water()

  // The last eel takes the index of one that leaves, so the later ones are dealt with first.
  for meeting in reverse @swim() {
    invariant every id: RouteId { @has_same_works(old self, id) }

    @settle(meeting)
  }

  @tick_off_challenges()
}

fn World.tick_off_challenges(edit self) {
  claim (old @challenges_met).is_prefix_of(@challenges_met)
  claim every challenge: Challenge {
    @challenges_met.has(challenge)
      == ((old @challenges_met).has(challenge) or challenge.is_met(old self))
  }

  for challenge in Challenge.all {
    if not @challenges_met.has(challenge) and challenge.is_met(self) {
      @challenges_met.push(challenge)
    }
  }
}

spec fn World.is_lagoon_open_in_rains(self) -> Bool {
  @days % 360 < 90 and @works.is_open(lagoon_mouth, @level())
}

spec fn World.is_pond_cut_off_in_dry(self) -> Bool {
  @days % 360 >= 270 and any pond: Place { pond != :sea and not @works.has_way_out(pond, @level()) }
}

fn World.watch_water(edit self) {
  claim @this_year.was_lagoon_open_in_rains
    == (old @this_year.was_lagoon_open_in_rains or (old self).is_lagoon_open_in_rains())
  claim @this_year.was_pond_cut_off_in_dry
    == (old @this_year.was_pond_cut_off_in_dry or (old self).is_pond_cut_off_in_dry())

  if @season() == :rains and @works.is_open(lagoon_mouth, @level()) {
    @this_year.was_lagoon_open_in_rains = true
  }

  if @season() == :dry and not @works.cut_off_at(@level()).is_empty() {
    @this_year.was_pond_cut_off_in_dry = true
  }
}

data Meeting { index: Size, passage: Passage, landmark: Landmark }

fn World.swim(edit self) -> List<Meeting> {
  (season, wet_share) = (@season(), shapes.share_at(F32(@level()) / 100))
  var meetings = List<Meeting>()
  @stock.tend((index, edit eel) => match eel.course {
    :in_pond(pond) => swimming.circle(edit eel, pond, wet_share, step_seconds)
    :in_channel(passage) => {
      is_open = @waterways.is_open(passage.route)
      landmark = swimming.follow(edit eel, passage, is_open, step_seconds) else return
      meetings.push(Meeting { index, passage, landmark })
      if landmark == :far_end and passage.toward != :sea {
        habit = habit_of(eel.stage(), season)
        eel.course = habit.course_from(passage.toward, habit.onward, @waterways, edit @rng)
      }
    }
  })

  meetings
}

fn World.settle(edit self, meeting: Meeting) {
  require meeting.index < @stock.swimming.size
  spec eel = (old @stock.swimming)[meeting.index]
  spec route = meeting.passage.route
  spec is_caught = meeting.landmark == :trap
    and (old @stock.traps).get(route) is some(basket)
    and eel.thickness() >= basket.weave
    and basket.held.size < trap.capacity
  spec is_at_sea = meeting.landmark == :far_end and meeting.passage.toward == :sea
  spec spawns = is_at_sea and eel.stage() == :silver

  // Any trap holds an eel that's thick enough while it has room, in a creek or in a cut channel.
  claim identical(
    @stock.held_at(route),
    if is_caught { (old @stock).held_at(route) + [eel] } else { (old @stock).held_at(route) },
  )

  // Only an eel that reaches the sea goes to it, and only a silver one spawns.
  claim @stock.gone_to_sea == old @stock.gone_to_sea + Int(is_at_sea)
  claim @this_year.spawners == old @this_year.spawners + Int(spawns)
  claim @this_year.spawners_by_lagoon
    == old @this_year.spawners_by_lagoon + Int(spawns and route == lagoon_mouth)

  claim every id: RouteId { @has_same_works(old self, id) }

  match meeting.landmark {
    :sill => @traffic.count(@season(), meeting.passage.route, meeting.passage.toward)
    :trap => _ = @stock.meet_trap(meeting.index, meeting.passage.route)
    :far_end => if meeting.passage.toward == :sea {
      @leave_for_sea(meeting.index, meeting.passage.route)
    }
  }
}

// A young eel that finds its way in closed goes back to sea too, but doesn't spawn.
fn World.leave_for_sea(edit self, index: Size, mouth: RouteId) {
  if @stock.swimming[index].stage() == :silver {
    @this_year.spawners += 1
    if mouth == lagoon_mouth { @this_year.spawners_by_lagoon += 1 }
  }

  @stock.go_to_sea(index)
}

fn World.begin_day(edit self) {
  @days += 1
  if @days % year_days == 0 { @past_years.push(replace(edit @this_year, Tally {})) }
  if @day() % water.season_days == 0 { @traffic.begin(@season()) }
  @survey()
  @welcome_young()
  @feed_and_stir()
  if @day() % lifting_days == lifting_days - 1 { @lift_traps() }
}

fn World.lift_traps(edit self) {
  spec traps = @stock.traps
  for id in @stock.traps.keys() {
    invariant every route: RouteId { @stock.traps.get(route)?.weave == traps.get(route)?.weave }

    @this_year.add_catch(@stock.lift_trap(id))
  }
}

fn World.welcome_young(edit self) {
  day = @day() - water.season_days
  if day < 0 or day >= arrival_days { return }
  run = yearbook.young_from(@past_years.last()?.spawners else yearbook.enough_spawners)
  for _ in run * day / arrival_days..run * (day + 1) / arrival_days {
    if @stock.swimming.size >= most_swimming { return }
    mouth = @rng.choice(@waterways.at(:sea).exits) else return
    @stock.admit(newcomers.from_the_sea(mouth, edit @rng))
    @this_year.arrived += 1
  }
}

fn World.feed_and_stir(edit self) {
  season = @season()
  @stock.tend((_, edit eel) => {
    :in_pond(pond) = eel.course else return
    if @rng.chance(0.75 * @waterways.plenty(pond)) { eel.grow() }
    habit = habit_of(eel.stage(), season)
    eel.course = habit.course_from(pond, habit.daily, @waterways, edit @rng)
  })
}

fn World.survey(edit self) { @waterways = Waterways(@works, @level(), @stock.swimming) }
