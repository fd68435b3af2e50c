// Where the ponds and routes lie on the map. The eels swim by these shapes and the ground is drawn
// from them, which keeps the eels in the water.
import math { pi }
import shading { Vec2, direction, sin, vec2 }
import ../rules/places { Place, route_count, routes }

pub const map_size: Vec2 = vec2(204, 146)
pub const camp_at: Vec2 = vec2(98, 115)

// A pond's hollow. `phase` gives each one its own lobes.
pub data Basin { center: Vec2, radius: F32, phase: F32 }

table circle_of(place: Place) -> (F32, F32, F32) {
  :sea    => (102, 141, 1)
  :lagoon => (63, 100, 13.5)
  :swan   => (133, 101, 11.5)
  :swamp  => (97, 61, 16)
  :reed   => (42, 58, 11.5)
  :heron  => (154, 62, 11)
  :sedge  => (19, 94, 8.5)
  :lava   => (19, 23, 9)
  :frog   => (67, 21, 12)
  :spring => (123, 19, 10)
  :moon   => (178, 24, 12.5)
  :duck   => (183, 96, 8.5)
}

pub const basins: List<Basin> = Place.all.map(place => {
  (x, y, radius) = circle_of(place)
  Basin { center: vec2(x, y), radius, phase: F32(Int(place)) * 2.3 }
})

pub fn basin_of(place: Place) -> Basin { basins[Int(place)] }

// How far the bank is from the center in one direction.
pub fn Basin.reach(self, angle: F32) -> F32 {
  @radius * (1 + sin(angle * 2 + @phase) * 0.13 + sin(angle * 3 + @phase * 1.7) * 0.08)
}

// `share` is 0 at the center and 1 at the bank.
pub fn Basin.point(self, angle: F32, share: F32) -> Vec2 {
  @center + direction(angle) * (@reach(angle) * share)
}

// Every pond's bank slopes alike. These convert between a height in metres and the share of the way
// to the bank at which the ground is that high.
pub fn share_at(metres: F32) -> F32 { 0.68 + metres * 0.28 }
pub fn metres_at(share: F32) -> F32 { (share - 0.68) / 0.28 }

pub fn coast_y(x: F32) -> F32 { 132 + sin(x * 0.045 + 0.6) * 2.4 + sin(x * 0.13) * 0.9 }

// A route's winding line. It begins and ends in water that never dries.
pub data Curve { start: Vec2, end: Vec2, bend: F32, wiggle: F32 }

// These say how far along its curve a channel has its sill, where a wall stands, and its trap. The
// two are on either side of the middle, which is how Remove tells which one it's aimed at.
pub const sill_along: F32 = 0.44
pub const middle_along: F32 = 0.5
pub const trap_along: F32 = 0.58

pub const curves: List<Curve> = List.filled_by(route_count, id => {
  (from, to) = (routes[id].from, routes[id].to)
  Curve {
    start: mouth_of(from, to),
    end: mouth_of(to, from),
    bend: (shading.random(id + 7) - 0.5) * 7,
    // A natural creek meanders more than a cut does.
    wiggle: (if routes[id].creek is none { 0.6 } else { 1.7 }) * F32(id % 2 * 2 - 1),
  }
})

fn mouth_of(place: Place, other: Place) -> Vec2 {
  (here, there) = (basin_of(place), basin_of(other).center)
  if place == :sea { return vec2(there.x + 4, coast_y(there.x + 4) + 8) }
  toward = if other == :sea { vec2(0, 1) } else { there - here.center }
  here.point(toward.y.atan2(toward.x), 0.55)
}

// `along` runs from 0 to 1, and `aside` is a distance to one side of the line.
pub fn Curve.point(self, along: F32, aside: F32 = 0) -> Vec2 {
  chord = @end - @start
  @start + chord * along + chord.perpendicular() * ((@swerve(along) + aside) / chord.length())
}

// How far the line is to one side of the straight way.
pub fn Curve.swerve(self, along: F32) -> F32 {
  4 * along * (1 - along) * (@bend + sin(along * 3.4 * pi) * @wiggle)
}

pub fn Curve.heading(self, along: F32) -> Vec2 {
  (@point(along + 0.01) - @point(along - 0.01)).normalize_or_zero()
}

pub fn Curve.span(self) -> F32 { (@end - @start).length() }

// Returns roughly how far along the line a point lies, and how far from it.
pub fn Curve.locate(self, at: Vec2) -> (F32, F32) {
  chord = @end - @start
  along = shading.saturate((at - @start).dot(chord) / chord.length_squared())
  slant = (@swerve(along + 0.01) - @swerve(along)) * 100 / chord.length()
  (along, (at - @point(along)).length() / shading.sqrt(1 + slant * slant))
}

// The reverse of `point`.
pub fn Curve.straighten(self, at: Vec2) -> (F32, F32) {
  chord = @end - @start
  along = (at - @start).dot(chord) / chord.length_squared()
  (along, chord.cross(at - @start) / chord.length() - @swerve(along))
}

// A rectangle with room for the line and whatever is drawn beside it.
pub fn Curve.quad(self) -> shading.Quad { shading.Quad.stroke(@start, @end, 10) }
