// How many eels have gone each way along each route, the last time that each season came round.
import bytes { Bytes }
import ../rules/places { Place, RouteId, route_count, routes }
import ../rules/water { Season }

// `down` is from a route's `from` to its `to`.
pub data Crossings { down: Int = 0, up: Int = 0 }

const no_crossings: List<Crossings> = List.filled(route_count, Crossings {})

pub type Traffic { by_season: List<List<Crossings>> }
pub Traffic is Bytes

pub fn Traffic.new() -> Traffic {
  Traffic { by_season: List.filled(Season.all.size, no_crossings) }
}

// For traffic that has been read from a file.
pub fn Traffic.has_counts_up_to(self, most: Int) -> Bool {
  @by_season.size == Season.all.size and @by_season.all(season => {
    season.size == route_count and season.all(way => 0 <= way.down <= most and 0 <= way.up <= most)
  })
}

pub fn Traffic.during(self, season: Season) -> [Crossings] { @by_season[Int(season)] }

pub fn Traffic.begin(edit self, season: Season) { @by_season[Int(season)] = no_crossings }

pub fn Traffic.count(edit self, season: Season, id: RouteId, toward: Place) {
  edit crossings = @by_season[Int(season)][id]
  if toward == routes[id].to { crossings.down += 1 } else { crossings.up += 1 }
}
