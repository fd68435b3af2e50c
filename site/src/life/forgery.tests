// Alters a copy as someone with a file editor might. These records have a saved lesson's fields,
// and none of its rules.
import bytes { Bytes }
import shading { vec2 }
import ../rules/eel { Course, Eel, Passage }
import ../rules/places { lagoon_mouth, lava_link, moon_link, trapped_creek }
import ../rules/works { Channel }
import ./challenges { Challenge }
import ./lesson { signature }
import ./shapes
import ./traffic { Crossings }
import ./waterways { Waters }
import ./yearbook { Tally }

data LooseTrap { weave: Int, held: List<Eel> }
data LooseWorks { channels: List<Channel>, stone_left: Int }
data LooseWaterways { waters: List<Waters> }
data LooseTraffic { by_season: List<List<Crossings>> }

data LooseStock {
  entered: Int,
  swimming: List<Eel>,
  traps: Map<Int, LooseTrap>,
  at_camp: Int,
  gone_to_sea: Int,
}

data LooseWorld {
  works: LooseWorks,
  stock: LooseStock,
  waterways: LooseWaterways,
  traffic: LooseTraffic,
  days: Int,
  steps: Int,
  seconds: F64,
  this_year: Tally,
  past_years: List<Tally>,
  challenges_met: List<Challenge>,
  rng: (u64, u64, u64, u64),
}

data LooseLesson is Bytes { world: LooseWorld, group: Text, has_built: Bool }

fn altered(saved: [u8], change: fn(edit LooseLesson)) -> List<u8> {
  var loose = bytes.try_decode<LooseLesson>(saved[signature.size..]) else panic("it's no copy")
  change(edit loose)
  concat([signature, bytes.encode(loose)])
}

pub fn rewritten(saved: [u8]) -> List<u8> {
  altered(saved, (edit _) => {})
}

// Gives the yearbook more pages, and moves the date on to match. The weather repeats every seven
// years, so that the same exits are open.
pub fn aged(saved: [u8], years: Int) -> List<u8> {
  require years % 7 == 0

  altered(saved, (edit loose) => {
    edit world = loose.world
    world.past_years.grow_by(years, Tally { was_pond_cut_off_in_dry: true })
    world.days += years * 360
    world.steps += years * 960
    world.seconds += F64(years) * 120
  })
}

pub type Forgery =
  | thin_eel_in_trap
  | eel_missing
  | eel_in_two_places
  | eel_in_place_of_another
  | trap_on_dry_land
  | one_load_too_many
  | one_load_too_few
  | stone_overspent
  | trap_overfull
  | trap_off_the_map
  | weave_too_fine
  | eel_in_wrong_trap
  | tag_never_given
  | eel_never_arrived
  | eel_overgrown
  | eel_on_land
  | eel_in_the_sea
  | eel_off_its_route
  | eel_past_the_end
  | eel_nowhere
  | heading_is_nan
  | quirk_too_large
  | route_missing
  | creek_filled_in
  | wall_on_dry_land
  | closed_exit_is_open
  | pond_count_negative
  | trail_missing
  | trail_too_busy
  | day_ahead_of_steps
  | clock_ahead_of_steps
  | clock_is_nan
  | page_too_many
  | catch_not_at_camp
  | spawner_not_at_sea
  | weight_of_no_eels
  | most_taken
  | ticked_twice
  | no_luck
  | name_too_long

// `saved` is the starting wetland, which has three eels in a 45 mm trap, and dry land on Moon
// Pond's link.
pub fn Forgery.of(self, saved: [u8]) -> List<u8> {
  altered(saved, (edit loose) => {
    if self == :name_too_long { loose.group = "e".repeat(31) } else { @alter(edit loose.world) }
  })
}

fn Forgery.alter(self, edit world: LooseWorld) {
  edit stock = world.stock
  in_pond = stock.swimming.find_where(eel => eel.course is :in_pond(_)) else panic("none is")
  in_channel = stock.swimming.find_where(eel => eel.course is :in_channel(_)) else panic("none is")
  match self {
    :thin_eel_in_trap => stock.traps[trapped_creek].held[0].length = 600
    :eel_missing => _ = stock.swimming.pop()
    :eel_in_two_places => stock.swimming.push(copy stock.traps[trapped_creek].held[0])
    :eel_in_place_of_another => stock.swimming[0] = copy stock.traps[trapped_creek].held[0]
    :trap_on_dry_land => stock.traps[moon_link] = LooseTrap { weave: 30, held: [] }
    :one_load_too_many => world.works.stone_left += 1
    :one_load_too_few => world.works.stone_left -= 1
    :stone_overspent => {
      for id in [2, 3, 5, 10, 12] { world.works.channels[id] = Channel { bed: 0, wall: 200 } }
      world.works.stone_left -= 5 * 40
    }
    :trap_overfull => for _ in 0..22 {
      eel = stock.swimming.pop() else panic("none is swimming")
      stock.traps[trapped_creek].held.push(Eel {
        ..stock.traps[trapped_creek].held[0],
        tag: eel.tag,
      })
    }
    :trap_off_the_map => stock.traps[24] = LooseTrap { weave: 30, held: [] }
    :weave_too_fine => stock.traps[trapped_creek].weave = 4
    :eel_in_wrong_trap =>
      stock.traps[trapped_creek].held[0].course = heading_for(:sea, lagoon_mouth, 0.6)
    :tag_never_given => stock.swimming[0].tag = stock.entered
    :eel_never_arrived => {
      stock.swimming.push(Eel { ..stock.swimming[0], tag: stock.entered })
      stock.entered += 1
    }
    :eel_overgrown => stock.swimming[0] = Eel { ..stock.swimming[0], length: 901, full_length: 900 }
    :eel_on_land => stock.swimming[in_pond].at = shapes.camp_at
    :eel_in_the_sea => {
      stock.swimming[in_pond].course = :in_pond(:sea)
      stock.swimming[in_pond].at = shapes.basin_of(:sea).center
    }
    :eel_off_its_route => stock.swimming[in_channel].course = heading_for(:moon, trapped_creek, 0.5)
    :eel_past_the_end =>
      stock.swimming[in_channel].course = heading_for(:lagoon, trapped_creek, 1e30)
    :eel_nowhere => stock.swimming[in_channel].at = vec2(3e38, 0)
    :heading_is_nan => stock.swimming[0].heading = vec2(F32(-1).sqrt(), 0)
    :quirk_too_large => stock.swimming[0].quirk = 2
    :route_missing => _ = world.works.channels.pop()
    :creek_filled_in => world.works.channels[lava_link].bed = none
    :wall_on_dry_land => world.works.channels[moon_link].wall = 100
    :closed_exit_is_open => world.waterways.waters[Int(places.Place.moon)].exits.push(moon_link)
    :pond_count_negative => world.waterways.waters[1].eels = -1
    :trail_missing => _ = world.traffic.by_season[2].pop()
    :trail_too_busy => world.traffic.by_season[0][0].down = Int.max_value()
    :day_ahead_of_steps => world.days += 1
    :clock_ahead_of_steps => world.seconds = 1e15
    :clock_is_nan => world.seconds = F64(-1).sqrt()
    :page_too_many => world.past_years.push(Tally {})
    :catch_not_at_camp => world.this_year.taken += 1
    :spawner_not_at_sea => world.this_year.spawners += 1
    :weight_of_no_eels => world.this_year.grams = Int.max_value()
    :most_taken => {
      world.past_years = List.filled(2, Tally { taken: Int.max_value() })
      (world.days, world.steps, world.seconds) = (720, 1920, 240)
    }
    :ticked_twice => world.challenges_met = [:new_pond, :new_pond]
    :no_luck => world.rng = (0, 0, 0, 0)
    :name_too_long => panic("the name isn't in the world")
  }
}

fn heading_for(toward: places.Place, route: places.RouteId, progress: F32) -> Course {
  :in_channel(Passage { route, toward, progress })
}
