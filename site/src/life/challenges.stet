// Things for a class to try, from the easiest to the hardest.
import ../rules/water
import ./world { World }
import ./yearbook { Tally, enough_spawners }

pub table Challenge | title: Str {
  new_pond          | "Lead 100 eels into Moon Pond."
  good_catch        | "Take 600 kg in a year, with no young eels."
  all_linked        | "Keep every pond from being cut off for a whole Dry."
  detour            | "Wall off Tea-tree Lagoon from the sea for a whole Rains, and get 200 silver eels out another way."
  drought           | "Keep every pond from being cut off for a drought's whole Dry."
  lasting           | "For three years running, take 450 kg and no young, while 300 silver eels reach the sea."
}

pub fn Challenge.is_met(self, world: World) -> Bool {
  // These claims take their numbers from the titles, and not from the code below.
  claim if self == :new_pond { result == (world.waterways.at(:moon).eels >= 100) }

  // A good catch is a finished year with 600 kg or more, and not one young eel.
  claim if self == :good_catch {
    result == any year in world.past_years { year.grams >= 600_000 and year.young_taken == 0 }
  }

  // A finished year had no pond cut off in its Dry. The droughts are years 4, 11, 18 and so on.
  claim if self == :all_linked {
    result == any year in world.past_years { not year.was_pond_cut_off_in_dry }
  }

  claim if self == :drought {
    result == any number, year in world.past_years {
      number % 7 == 3 and not year.was_pond_cut_off_in_dry
    }
  }

  // The Rains are over, and the lagoon's mouth was closed all through them. Any eels that leave by
  // it later don't count.
  claim if self == :detour {
    result
      == (world.days % 360 >= 90
        and not world.this_year.was_lagoon_open_in_rains
        and world.this_year.spawners - world.this_year.spawners_by_lagoon >= 200)
  }

  // Each of the last three finished years has to be good in all three ways.
  spec finished = world.past_years.size
  claim if self == :lasting {
    result
      == (finished >= 3 and every number in finished - 3..finished {
        year = world.past_years[number]
        year.grams >= 450_000 and year.young_taken == 0 and year.spawners >= 300
      })
  }

  years = world.past_years
  match self {
    :new_pond => world.waterways.at(:moon).eels >= 100
    :good_catch => years.any(year => takes_only_adults(year, 600))
    :all_linked => years.any(year => not year.was_pond_cut_off_in_dry)
    :detour => has_detoured(world)
    :drought => has_outlasted_drought(years)
    :lasting => years.size >= 3
      and years[years.size - 3..].all(
        year => takes_only_adults(year, 450) and year.spawners >= enough_spawners
      )
  }
}

fn takes_only_adults(year: Tally, kilograms: Int) -> Bool {
  year.kilograms() >= kilograms and year.young_taken == 0
}

fn has_outlasted_drought(years: [Tally]) -> Bool {
  for number, year in years {
    if water.weather_in(number) == :drought and not year.was_pond_cut_off_in_dry { return true }
  }

  false
}

fn has_detoured(world: World) -> Bool {
  was_walled_off = world.season() != :rains and not world.this_year.was_lagoon_open_in_rains
  by_other_ways = world.this_year.spawners - world.this_year.spawners_by_lagoon
  was_walled_off and by_other_ways >= 200
}
