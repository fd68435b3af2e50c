// The living wetland, which moves on a day at a time.
import ../rules/water { Day, Height, Season, Year, year_days }
import ../rules/works { Works }

pub const days_a_second = 4

// `seconds` is how long the world has run, at its usual pace.
pub type World {
  pub works: Works = Works(),
  pub readonly days: Size = 0,
  pub readonly seconds: F64 = 0,
}

pub fn World.new() -> World { World {} }

pub fn World.day(self) -> Day { @days % year_days }
pub fn World.season(self) -> Season { water.season_of(@day()) }
pub fn World.year_number(self) -> Size { @days / year_days }
pub fn World.year(self) -> Year { Year.numbered(@year_number()) }
pub fn World.level(self) -> Height { @year().level_on(@day()) }

pub fn World.step(edit self, seconds: F32) {
  @seconds += seconds
  while F64(@days + 1) <= @seconds * days_a_second { @begin_day() }
}

fn World.begin_day(edit self) { @days += 1 }
