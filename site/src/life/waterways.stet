// What an eel can sense of the wetland on one day.
import bytes { Bytes }
import ../rules/eel { Eel }
import ../rules/places { Place, RouteId, route_count, routes }
import ../rules/water { Height }
import ../rules/works { Works }

// `exits` are those that are open. `steps_to_sea` counts channels, and is none if there's no way.
pub data Waters { exits: List<RouteId> = [], steps_to_sea: Int? = none, eels: Int = 0 }

pub type Waterways { waters: List<Waters> } where waters.size == Place.all.size
pub Waterways is Bytes

pub fn Waterways.new(works: Works, level: Height, eels: [Eel]) -> Waterways {
  // Eels find just the channels that are open, and each pond counts just the eels that are in it.
  claim every place: Place {
    every id: RouteId {
      result.at(place).exits.has(id) == (routes[id].touches(place) and works.is_open(id, level))
    }
  }

  claim every id: RouteId { result.is_open(id) == works.is_open(id, level) }
  claim every place: Place {
    result.at(place).eels == eels.count(eel => eel.course is :in_pond(pond) and pond == place)
  }

  var waters = List.filled(Place.all.size, Waters {})
  for id in 0..route_count {
    invariant every place: Place {
      every exit: RouteId {
        waters[Int(place)].exits.has(exit)
          == (exit < id and routes[exit].touches(place) and works.is_open(exit, level))
      }
    }

    if not works.is_open(id, level) { continue }
    waters[Int(routes[id].from)].exits.push(id)
    waters[Int(routes[id].to)].exits.push(id)
  }

  for eel in eels {
    if eel.course is :in_pond(pond) { waters[Int(pond)].eels += 1 }
  }

  count_steps_to_sea(edit waters)
  Waterways { waters }
}

fn count_steps_to_sea(edit waters: List<Waters>) {
  claim waters.size == old waters.size
  claim every index, here in waters {
    identical(here.exits, (old waters)[index].exits) and here.eels == (old waters)[index].eels
  }

  var reached: List<Place> = [:sea], steps = 0
  while not reached.is_empty() {
    for place in reached { waters[Int(place)].steps_to_sea = steps }
    reached = Place.all.filter(place => {
      here = waters[Int(place)]
      here.steps_to_sea is none and here.exits.any(id => reached.has(routes[id].beyond(place)))
    })

    steps += 1
  }
}

pub fn Waterways.at(self, place: Place) -> read Waters { @waters[Int(place)] }

pub fn Waterways.is_open(self, id: RouteId) -> Bool { @at(routes[id].from).exits.has(id) }

// This is 1 when a pond has as many eels as it can feed well.
pub fn Waterways.crowding(self, pond: Place) -> F64 { F64(@at(pond).eels) / F64(pond.room) }

// The share of its usual growth that an eel makes. Food runs short in a crowd, and shorter still
// when no fresh water comes in.
pub fn Waterways.plenty(self, pond: Place) -> F64 {
  (if @at(pond).exits.is_empty() { 0.25 } else { 1.0 }) / max(@crowding(pond), 1.0)
}
