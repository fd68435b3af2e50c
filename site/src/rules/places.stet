// The ponds of the wetland, and the routes between them. Every name here is invented.
import ./water

// `room` is how many eels a pond can feed well.
pub table Place | title: Str        | room: Int {
  sea           | "the sea"         | 0
  lagoon        | "Tea-tree Lagoon" | 380
  swan          | "Swan Reach"      | 280
  swamp         | "Great Swamp"     | 560
  reed          | "Reed Pond"       | 280
  heron         | "Heron Pool"      | 260
  sedge         | "Sedge Hollow"    | 150
  lava          | "Lava Pool"       | 180
  frog          | "Frog Marsh"      | 300
  spring        | "Spring Pond"     | 220
  moon          | "Moon Pond"       | 320
  duck          | "Duck Hole"       | 140
}

pub const ponds: List<Place> = Place.all.filter(place => place != :sea)

// A line along which a channel can run. Some have a natural creek, and `creek` is the height of its
// bed. The others are dry land until someone cuts through them.
pub data Route { from: Place, to: Place, creek: water.Height? = none }

pub const route_count = 24
pub type RouteId = Int where 0 <= it < route_count

pub const routes: [Route; route_count] = [
  Route { from: :lagoon, to: :sea, creek: 0 },
  Route { from: :swan, to: :sea, creek: 70 },
  Route { from: :sedge, to: :sea },
  Route { from: :duck, to: :sea },
  Route { from: :swamp, to: :lagoon, creek: 10 },
  Route { from: :lagoon, to: :swan },
  Route { from: :swamp, to: :swan, creek: 30 },
  Route { from: :reed, to: :lagoon },
  Route { from: :reed, to: :swamp, creek: 100 },
  Route { from: :sedge, to: :lagoon, creek: 40 },
  Route { from: :reed, to: :sedge },
  Route { from: :lava, to: :reed, creek: 130 },
  Route { from: :frog, to: :reed },
  Route { from: :lava, to: :frog },
  Route { from: :frog, to: :swamp, creek: 20 },
  Route { from: :frog, to: :spring },
  Route { from: :spring, to: :swamp, creek: 60 },
  Route { from: :spring, to: :heron, creek: 30 },
  Route { from: :heron, to: :swamp },
  Route { from: :heron, to: :swan, creek: 40 },
  Route { from: :moon, to: :spring },
  Route { from: :moon, to: :heron },
  Route { from: :heron, to: :duck },
  Route { from: :duck, to: :swan, creek: 80 },
]

pub fn Route.touches(self, place: Place) -> Bool { @from == place or @to == place }

// The place at the other end from this one.
pub fn Route.beyond(self, place: Place) -> Place {
  if place == @from { @to } else { @from }
}

pub fn Route.title(self) -> Text { "{@from.title} to {@to.title}" }

pub fn route_between(a: Place, b: Place) -> RouteId {
  routes.find_where(route => route.touches(a) and route.beyond(a) == b)
    else panic("no route joins those places")
}

pub const lagoon_mouth = route_between(:lagoon, :sea)
