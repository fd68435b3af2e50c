// One eel: how large it is, and where it is.
import shading { Vec2, vec2 }
import ./places { Place, RouteId }

// Lengths and thicknesses are in millimetres.
pub const arriving_length = 80
pub const max_length = 1100
pub type Length = Int where arriving_length <= it <= max_length

// An eel is this many times as long as it's thick.
pub const slenderness = 20

// An eel that's shorter than this counts as young.
pub const young_below = 500

// A silver eel is fully grown, and waits for the rains to take it to sea.
pub type Stage = young | growing | silver

// `progress` runs from 0 at the place that the eel left to 1 at the one it's making for.
pub data Passage { route: RouteId, toward: Place, progress: F32 }
pub type Course = in_pond(Place) | in_channel(Passage)

// `tag` tells one eel from another, and is given as it enters the wetland. `quirk` is a number from
// 0 to 1 that gives each eel its own pace and habits. `moved` and `turned` are what its last step
// added to `at` and `heading`, so that it can be drawn partway through that.
pub data Eel {
  tag: Int = 0,
  length: Length,
  full_length: Length = max_length,
  course: Course = :in_pond(:lagoon),
  at: Vec2 = vec2(0, 0),
  heading: Vec2 = vec2(0, -1),
  moved: Vec2 = vec2(0, 0),
  turned: Vec2 = vec2(0, 0),
  quirk: F32 = 0,
}

// An eel may move and grow, but all else about it stays as it was.
pub spec fn Eel.is_later_self_of(self, earlier: Eel) -> Bool {
  @tag == earlier.tag
    and @full_length == earlier.full_length
    and identical(@quirk, earlier.quirk)
    and earlier.length <= @length <= max(earlier.length, @full_length)
}

pub fn Eel.thickness(self) -> Int { @length / slenderness }

pub fn Eel.stage(self) -> Stage {
  claim (result == :young) == (@length < 500)
  claim (result == :silver) == (@length >= 500 and @length >= @full_length)

  if @length < young_below { return :young }
  if @length < @full_length { :growing } else { :silver }
}

pub fn Eel.grow(edit self) {
  if @length < @full_length { @length += 1 }
}

// An eel of one metre weighs two kilograms, and weight goes with the cube of length.
pub fn Eel.grams(self) -> Int { @length * @length * @length / 500_000 }
