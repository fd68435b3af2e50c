// When an eel leaves its pond, and which way it goes. Each season gives different routes.
import random { Rng }
import ../rules/eel { Course, Passage, Stage }
import ../rules/places { Place, routes }
import ../rules/water { Season }
import ./waterways { Waterways }

type Urge = to_sea | inland | downstream | to_more_room

// `daily` is the chance of setting out on any day, and `onward` is the chance of going straight on
// from the next pond.
pub data Habit { urge: Urge, daily: F64, onward: F64 }

pub table habit_of(stage: Stage, season: Season) -> Habit {
  :silver             | :rains => Habit { urge: :to_sea, daily: 0.035, onward: 1.0 }
  :silver             | :flood => Habit { urge: :to_sea, daily: 0.0, onward: 1.0 }
  :young              | :flood => Habit { urge: :inland, daily: 0.008, onward: 0.75 }
  :growing            | :flood => Habit { urge: :to_more_room, daily: 0.014, onward: 0.3 }
  :growing or :silver | :ebb   => Habit { urge: :downstream, daily: 0.006, onward: 0.15 }
  _                   | _      => Habit { urge: :to_more_room, daily: 0.003, onward: 0.1 }
}

// An eel in a pond sets out with this chance, if it has anywhere to go.
pub fn Habit.course_from(
  self,
  pond: Place,
  chance: F64,
  waterways: Waterways,
  edit rng: Rng,
) -> Course {
  if rng.chance(chance) and @choose(pond, waterways, edit rng) is some(passage) {
    :in_channel(passage)
  } else {
    :in_pond(pond)
  }
}

// Returns none if no open channel leads where the eel wants to go.
fn Habit.choose(self, pond: Place, waterways: Waterways, edit rng: Rng) -> Passage? {
  wanted =
    waterways.at(pond).exits.filter(id => @is_drawn(pond, routes[id].beyond(pond), waterways))
  route = try rng.choice(wanted)
  Passage { route, toward: routes[route].beyond(pond), progress: 0 }
}

fn Habit.is_drawn(self, from: Place, to: Place, waterways: Waterways) -> Bool {
  if to == :sea { return @urge == :to_sea }
  if @urge == :to_more_room {
    return waterways.crowding(to) + 0.1 < waterways.crowding(from)
  }

  here = waterways.at(from).steps_to_sea else return false
  there = waterways.at(to).steps_to_sea else return false
  if @urge == :inland { there > here } else { there < here }
}
