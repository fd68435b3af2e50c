// How an eel moves from one moment to the next.
import shading { Vec2, fract, sin, sqrt }
import ../rules/eel { Eel, Passage }
import ../rules/places { Place, routes }
import ./shapes { basin_of, curves, sill_along, trap_along }

// What an eel came to in one step along a channel.
pub type Landmark = sill | trap | far_end

// Eels wheel about the middle of a pond, each on its own ring, and the rings shrink with the water.
// `wet_share` is how much of the way to the bank the water reaches.
pub fn circle(edit eel: Eel, pond: Place, wet_share: F32, seconds: F32) {
  basin = basin_of(pond)
  away = eel.at - basin.center
  angle = away.y.atan2(away.x)
  ring = 0.12 + sqrt(eel.quirk) * 0.72 + sin(angle * 3 + eel.quirk * 400) * 0.1
  lead = 1 / (basin.radius * ring + 1)
  goal = basin.point(angle + (if Int(pond) % 2 == 0 { lead } else { -lead }), ring * wet_share)
  swim_toward(edit eel, goal, (0.7 + ring * 1.6) * pace(eel), seconds)
}

// The eel chases a point that moves along the channel just ahead of it.
pub fn follow(edit eel: Eel, passage: Passage, is_open: Bool, seconds: F32) -> Landmark? {
  if not is_open and passage.progress < along(passage, sill_along) {
    eel.course = :in_channel(turned_back(passage))
    move_to(edit eel, eel.at, eel.heading)
    return none
  }

  curve = curves[passage.route]
  speed = 12 * pace(eel)
  goal = curve.point(along(passage, passage.progress), lane(eel.quirk, passage.progress))
  swim_toward(edit eel, goal, speed * 1.2, seconds)
  if (goal - eel.at).length() > 1.5 { return none }

  progress = passage.progress + speed * seconds / curve.span()
  eel.course = :in_channel(Passage { ..passage, progress })
  if passage.progress < along(passage, trap_along) <= progress { return :trap }
  if passage.progress < along(passage, sill_along) <= progress { return :sill }
  if progress >= 1 { :far_end } else { none }
}

// How far an eel keeps to one side of a channel's line. The lanes fan out into the ponds.
pub fn lane(quirk: F32, progress: F32) -> F32 {
  from_middle = progress * 2 - 1
  (fract(quirk * 37) - 0.5) * (1.9 + from_middle.powi(6) * 4)
}

// Converts between an eel's progress and a place along the route's curve, in either direction.
fn along(passage: Passage, share: F32) -> F32 {
  if passage.toward == routes[passage.route].to { share } else { 1 - share }
}

// An eel that turns is put just clear of the sill, so that rounding can't leave it on the far side.
fn turned_back(passage: Passage) -> Passage {
  toward = routes[passage.route].beyond(passage.toward)
  Passage { ..passage, toward, progress: 1.001 - passage.progress }
}

fn pace(eel: Eel) -> F32 { 0.8 + fract(eel.quirk * 91) * 0.4 }

fn swim_toward(edit eel: Eel, goal: Vec2, speed: F32, seconds: F32) {
  gap = goal - eel.at
  distance = gap.length()
  if distance < 0.001 { return move_to(edit eel, eel.at, eel.heading) }
  at = eel.at + gap * min(speed * seconds / distance, 1)
  move_to(edit eel, at, eel.heading.mix(gap / distance, min(speed * seconds * 1.5, 1)))
}

fn move_to(edit eel: Eel, at: Vec2, heading: Vec2) {
  (eel.moved, eel.turned) = (at - eel.at, heading - eel.heading)
  (eel.at, eel.heading) = (at, heading)
}
