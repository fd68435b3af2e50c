// The seasons, and the water that rises and falls with them. The wetland lies on porous lava, so
// one level serves for every pond.

pub const season_days = 90
pub const year_days = 4 * season_days

// A year begins with the first day of rain.
pub type Day = Int where 0 <= it < year_days

// Water, channel beds and walls are all measured in centimetres above one mark.
pub const max_height = 200
pub type Height = Int where 0 <= it <= max_height

pub table Season | title: Str {
  rains          | "Rains"
  flood          | "Flood"
  ebb            | "Ebb"
  dry            | "Dry"
}

pub fn season_of(day: Day) -> Season { Season.all[day / season_days] }

// The water rises all through the rains, stands until `fall_begins`, and is at its lowest from
// `fall_ends` until the next rain.
const fall_begins = 140
const fall_ends = 320

// One year's water, which begins at `start`, where the year before left it.
pub data Year { start: Height, high: Height, low: Height } where start <= high and low <= high

pub fn Year.level_on(self, day: Day) -> Height {
  claim result <= @high
  claim if day == 0 { result == @start }

  // `low` really is the coming low water: once the rains are over the water never goes under it,
  // and it gets there before they come again.
  claim if day >= season_days { result >= @low }
  claim if day == year_days - 1 { result == @low }

  if day < season_days { return ease(@start, @high, day * 100 / season_days) }
  if day < fall_begins { return @high }
  if day >= fall_ends { return @low }
  ease(@low, @high, (fall_ends - day) * 100 / (fall_ends - fall_begins))
}

type Percent = Int where 0 <= it <= 100

// Goes from `low` to `high` along an S-shaped curve.
fn ease(low: Height, high: Height, percent: Percent) -> Height {
  require low <= high
  claim low <= result <= high
  claim if percent == 0 { result == low }

  millionths = percent * percent * (300 - 2 * percent)
  low + (high - low) * millionths / 1_000_000
}

// Every class gets the same run of years, so that two groups can compare their wetlands.
pub table Weather | title: Str         | high: Height | low: Height {
  usual           | "An ordinary year" | 175          | 45
  wet             | "A wet year"       | 195          | 85
  lean            | "A dry year"       | 155          | 35
  drought         | "A drought"        | 125          | 15
}

const weather_cycle: [Weather; _] = [:usual, :wet, :lean, :drought, :usual, :lean, :wet]

// Years are counted from 0.
pub fn weather_in(year: Int) -> Weather { weather_cycle[year.floor_mod(weather_cycle.size)] }

pub fn Year.numbered(year: Size) -> Year {
  weather = weather_in(year)
  Year { start: weather_in(year - 1).low, high: weather.high, low: weather.low }
}
