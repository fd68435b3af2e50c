import random
import ../rules/eel { Eel }
import ../rules/places { lagoon_mouth }
import ../rules/works { Works }

fn choices(stage: Stage, season: Season, pond: Place, waterways: Waterways) -> List<Place> {
  var rng = random.new(1), seen = Set<Place>()
  for _ in 0..50 {
    if habit_of(stage, season).choose(pond, waterways, edit rng) is some(way) {
      seen.add(way.toward)
    }
  }

  Place.all.filter(place => seen.has(place))
}

test "a silver eel takes the shortest open way to the sea, which a wall can change" {
  var works = Works()
  expect choices(:silver, :rains, :swan, Waterways(works, 60, [])) == [:swamp]
  expect choices(:silver, :rains, :swan, Waterways(works, 70, [])) == [:sea]
  expect choices(:silver, :rains, :swamp, Waterways(works, 70, [])) == [:lagoon, :swan]
  works.build_wall(lagoon_mouth, 100)
  expect choices(:silver, :rains, :swamp, Waterways(works, 70, [])) == [:swan]
  expect choices(:silver, :rains, :swamp, Waterways(works, 60, [])) == []
}

test "young eels go inland in the flood" {
  expect choices(:young, :flood, :swamp, Waterways(Works(), 175, [])) == [:reed, :frog, :spring]
}

test "eels leave a crowd, and grow slowly in one or in a pond that's cut off" {
  waterways = Waterways(Works(), 45, List.filled(600, Eel { length: 600, course: :in_pond(:frog) }))
  expect choices(:growing, :dry, :frog, waterways) == [:swamp]
  expect choices(:growing, :dry, :swamp, waterways) == []
  expect [Place.swamp, :frog, :lava].map(pond => waterways.plenty(pond)) == [1.0, 0.5, 0.25]
}
