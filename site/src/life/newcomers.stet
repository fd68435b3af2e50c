// The eels that enter the wetland.
import math { tau }
import random { Rng }
import shading
import ../rules/eel { Eel, Passage }
import ../rules/places { Place, RouteId, routes }
import ./shapes

// A young eel, just off the mouth of a route that ends at the sea.
pub fn from_the_sea(route: RouteId, edit rng: Rng) -> Eel {
  offshore = shading.direction(F32(rng.float() * tau / 2)) * F32(2 + rng.float() * 12)
  Eel {
    ..hatch(edit rng),
    course: :in_channel(Passage { route, toward: routes[route].from, progress: 0 }),
    at: shapes.curves[route].end + offshore,
  }
}

// An eel of any age, which is in its pond when the world begins.
pub fn resident_of(pond: Place, edit rng: Rng) -> Eel {
  young = hatch(edit rng)
  Eel {
    ..young,
    length: min(rng.between(200, 1080), young.full_length),
    course: :in_pond(pond),
    at: shapes.basin_of(pond).point(F32(rng.float() * tau), young.quirk.sqrt() * 0.6),
  }
}

fn hatch(edit rng: Rng) -> Eel {
  Eel {
    length: rng.between(eel.arriving_length, 140),
    full_length: rng.between(750, eel.max_length),
    quirk: F32(rng.float()),
  }
}
