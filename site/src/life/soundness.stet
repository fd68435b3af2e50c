// The rules that a saved world has to keep, beyond those that its types claim. Play never breaks
// one, but a file may have been altered.
import ../rules/eel { Eel }
import ../rules/places { Place, route_count, routes }
import ../rules/stock { Stock }
import ../rules/trap
import ./challenges { Challenge }
import ./shapes { basin_of, map_size }
import ./waterways { Waterways }
import ./world { World, days_in, most_swimming, steps_in }
import ./yearbook { Tally }

const first_residents = World(1).stock.entered

// The young stop coming once the wetland is full, but the eels in the traps aren't counted in that.
const most_eels = most_swimming + route_count * trap.capacity

pub fn is_sound(world: World) -> Bool {
  is_date_sound(world)
    and is_yearbook_sound(world)
    and are_eels_sound(world.stock)
    and are_waterways_sound(world)
    and world.traffic.has_counts_up_to(most_eels * world.steps)
    and Challenge.all.all(challenge => world.challenges_met.count(met => met == challenge) <= 1)
}

fn is_date_sound(world: World) -> Bool {
  world.seconds >= 0
    and world.steps == steps_in(world.seconds)
    and world.days == days_in(world.steps)
}

fn is_yearbook_sound(world: World) -> Bool {
  years = world.past_years + [world.this_year]
  years.all(year => is_tally_sound(year, world.stock.entered))
    and world.stock.entered == first_residents + years.sum(year => year.arrived)
}

const most_arrivals = yearbook.young_from(yearbook.enough_spawners)
const most_grams = Eel { length: eel.max_length }.grams()

fn is_tally_sound(year: Tally, entered: Int) -> Bool {
  0 <= year.arrived <= most_arrivals
    and 0 <= year.spawners_by_lagoon <= year.spawners
    and 0 <= year.young_taken <= year.taken <= entered
    and year.taken <= year.grams
    and year.grams.ceil_div(most_grams) <= year.taken
}

fn are_eels_sound(stock: Stock) -> Bool {
  stock.swimming.size + stock.traps.values().sum(basket => basket.held.size) <= most_eels
    and stock.swimming.all(is_eel_sound)
    and stock.traps.all(
      (id, basket) => basket.held.all(
        eel => is_eel_sound(eel) and eel.course is :in_channel(passage) and passage.route == id
      )
    )
}

// Each comparison is false of a number that's NaN. No eel swims three units in a step.
fn is_eel_sound(eel: Eel) -> Bool {
  eel.length <= eel.full_length
    and 0 <= eel.quirk <= 1
    and eel.heading.length() < 1.01
    and eel.turned.length() < 2.02
    and eel.moved.length() < 3
    and is_on_course(eel)
}

// A pond's widest ring is under 1.4 times its radius, the young set out from just off the map, and
// an eel that turns back at once has a progress of 1.001.
fn is_on_course(eel: Eel) -> Bool {
  match eel.course {
    :in_pond(pond) =>
      pond != :sea and (eel.at - basin_of(pond).center).length() < basin_of(pond).radius * 1.5
    :in_channel(passage) => routes[passage.route].touches(passage.toward)
      and 0 <= passage.progress < 1.01
      and 0 <= eel.at.x <= map_size.x
      and 0 <= eel.at.y <= map_size.y + 20
  }
}

// The exits follow from the works. The counts are from earlier in the day, so they can't be redone.
fn are_waterways_sound(world: World) -> Bool {
  surveyed = Waterways(world.works, world.level(), [])
  Place.all.all(place => {
    (saved, fresh) = (world.waterways.at(place), surveyed.at(place))
    saved.exits == fresh.exits
      and saved.steps_to_sea == fresh.steps_to_sea
      and 0 <= saved.eels <= (if place == :sea { 0 } else { most_eels })
  })
}
