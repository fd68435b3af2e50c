// The living wetland, and its calendar. Each thing that can happen to it has a part in world/.
import bytes { Bytes }
import random { Rng }
import ../rules/eel { Passage }
import ../rules/places { Place, RouteId, lagoon_mouth, route_between }
import ../rules/stock { Stock }
import ../rules/trap
import ../rules/water { Day, Height, Season, Year, year_days }
import ../rules/works { Works }
import ./challenges { Challenge }
import ./instinct { habit_of }
import ./jobs { Job }
import ./newcomers
import ./shapes
import ./swimming { Landmark }
import ./traffic { Traffic }
import ./waterways { Waterways }
import ./yearbook { Tally }

part world/work, world/putting_back, world/clock, world/eels, world/judging

// `seconds` is how long the world has run, at its usual pace, and `steps` counts the whole steps in
// that time. `challenges_met` is in the order that they were met, and none is ever taken off it.
pub type World {
  pub readonly works: Works = Works(),
  pub readonly stock: Stock = Stock(),
  pub readonly waterways: Waterways,
  pub readonly traffic: Traffic = Traffic(),
  pub readonly days: Size = 0,
  pub readonly steps: Size = 0,
  pub readonly seconds: F64 = 0,
  pub readonly this_year: Tally = Tally {},
  pub readonly past_years: List<Tally> = [],
  pub readonly challenges_met: List<Challenge> = [],
  rng: Rng,
}
  // The yearbook has every eel that was carried to the camp, and no more spawners than went to sea.
  claim @past_years.sum(year => year.taken) + @this_year.taken == @stock.at_camp
  claim @past_years.sum(year => year.spawners) + @this_year.spawners <= @stock.gone_to_sea
  // It has a page for each year that has ended.
  claim @past_years.size == @days / year_days
  // A trap never stands on dry land.
  claim every id, _ in @stock.traps { @works.channels[id].bed is not none }

// Reading one tests the claims above, and those of its parts. soundness.stet has the other rules.
pub World is Bytes

// A wetland that nobody has worked on, with eels of all ages in the ponds that a creek leads to.
pub fn World.new(seed: Int) -> World {
  var world = World { waterways: Waterways(Works(), 0, []), rng: random.new(seed) }
  for pond in places.ponds {
    if not world.works.has_way_out(pond, water.max_height) { continue }
    for _ in 0..pond.room * 9 / 10 {
      world.stock.admit(newcomers.resident_of(pond, edit world.rng))
    }
  }

  world.survey()
  world
}

// The wetland that a class begins with. It has one of each kind of work to learn from, and the
// first run to the sea is under way.
pub fn World.for_class() -> World {
  var world = World(1)
  {
    world.work(route_between(:reed, :lagoon), :cut(70))
    world.work(route_between(:spring, :heron), :wall(90))
    world.work(route_between(:swamp, :lagoon), :trap(45))
  } catch _ {
    panic("the example works were refused")
  }

  world.advance(15.5)
  world
}

pub fn World.day(self) -> Day { @days % year_days }
pub fn World.season(self) -> Season { water.season_of(@day()) }
pub fn World.year_number(self) -> Size { @days / year_days }
pub fn World.year(self) -> Year { Year.numbered(@year_number()) }
pub fn World.level(self) -> Height { @year().level_on(@day()) }

// The marks come true in the world itself. Take any later day of the same year, after the Rains and
// with nothing built meanwhile: an unmarked pond has a way out, and on the last a marked one
// hasn't.
pub proof fn marks_foretell(today: World, later: World, pond: Place) {
  require later.days / year_days == today.days / year_days and identical(later.works, today.works)
  require pond != :sea and later.days % year_days >= water.season_days

  spec is_marked = today.works.marked_in(today.year()).has(pond)
  spec has_way_out = later.works.has_way_out(pond, later.level())
  claim is_marked or has_way_out
  claim if is_marked and later.days % year_days == year_days - 1 { not has_way_out }
}

pub fn World.has_seen(self, season: Season) -> Bool { @days >= Int(season) * water.season_days }

fn World.survey(edit self) { @waterways = Waterways(@works, @level(), @stock.swimming) }
