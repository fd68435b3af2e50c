// What happened to the eels in each year.
import ../rules/eel { Eel }

// `spawners` counts the silver eels that reached the sea, and `spawners_by_lagoon` those of them
// that left by Tea-tree Lagoon. The catch is counted when it's carried to the camp.
pub data Tally {
  arrived: Int = 0,
  spawners: Int = 0,
  spawners_by_lagoon: Int = 0,
  taken: Int = 0,
  young_taken: Int = 0,
  grams: Int = 0,
  was_lagoon_open_in_rains: Bool = false,
  was_pond_cut_off_in_dry: Bool = false,
}

pub fn Tally.add_catch(edit self, eels: [Eel]) {
  claim @taken == old @taken + eels.size
  claim @young_taken == old @young_taken + eels.count(eel => eel.length < 500)
  claim @grams == old @grams + eels.sum(eel => eel.grams())

  @taken += eels.size
  @young_taken += eels.count(eel => eel.stage() == :young)
  @grams += eels.sum(eel => eel.grams())
}

pub fn Tally.kilograms(self) -> Int { @grams / 1000 }

// With this many spawners, as many young come back as ever do.
pub const enough_spawners = 300

// How many young come from the sea in the next flood. A few always drift in from other rivers, so a
// wetland that has been fished out can recover.
pub fn young_from(spawners: Int) -> Int { 120 + 2 * min(spawners, enough_spawners) }

expect [0, 100, 300, 900].map(young_from) == [120, 320, 720, 720]

test "a catch is weighed, and its young are counted" {
  var tally = Tally {}
  tally.add_catch([Eel { length: 1000 }, Eel { length: 500 }, Eel { length: 499 }])
  expect tally == Tally { taken: 3, young_taken: 1, grams: 2000 + 250 + 248 }
}
