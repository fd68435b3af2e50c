// What's under the pointer, and the sentences that describe it.
import shading { Vec2 }
import ../life/jobs { Job }
import ../life/shapes { basin_of, curves }
import ../life/world { World }
import ../rules/places { Place, RouteId, route_count, routes }
import ../rules/stock { Stock }
import ../rules/trap
import ../rules/water { Height, Year }
import ../rules/works { Refusal }

// `along` says where on the route, since it may have both a wall and a trap.
pub type Target = pond(Place) | route(id: RouteId, along: F32)

pub fn Target.position(self) -> Vec2 {
  match self {
    :pond(pond) => basin_of(pond).center
    :route(id, along) => curves[id].point(along)
  }
}

pub fn target_at(at: Vec2) -> Target? {
  for pond in places.ponds {
    if (at - basin_of(pond).center).length() < basin_of(pond).radius { return :pond(pond) }
  }

  var nearest: Target? = none, reach: F32 = 7
  for id in 0..route_count {
    (along, distance) = curves[id].locate(at)
    if distance < reach { (nearest, reach) = (Target.route(id, along), distance) }
  }

  nearest
}

pub fn about_pond(world: World, pond: Place) -> Text {
  waters = world.waterways.at(pond)
  links = if waters.exits.is_empty() {
    "No exit is open, so food is short."
  } else if waters.steps_to_sea is none {
    "It's linked to another pond, but not to the sea."
  } else {
    "The way to the sea is open."
  }

  "It has {waters.eels.with_noun("eel", "eels")}, and food for {pond.room}. {links}"
}

pub fn about_route(world: World, id: RouteId) -> Text {
  channel = world.works.channels[id]
  bed = channel.bed else return "Dry land."
  var text = "Bed at {bed} cm"
  if channel.wall is some(top) { text.add(", wall up to {top} cm") }
  text.add(if world.waterways.is_open(id) { ", open now." } else { ", closed now." })
  if world.stock.traps.get(id) is some(basket) {
    text.add(" Its {basket.weave} mm trap holds {basket.held.size} of {trap.capacity}.")
  }

  text
}

// The job is tried on a copy, so that this says just what a click or a tap would do.
pub fn about_job(world: World, id: RouteId, job: Job, gesture: Str) -> Text {
  var works = copy world.works, no_eels = Stock()
  job.carry_out(id, edit works, edit no_eels) catch refusal { return explain(refusal) }
  left = "which leaves {works.stone_left.with_noun("load", "loads")} of stone"
  match job {
    :cut(bed) => "{gesture} to cut it to {bed} cm, {left}."
    :wall(top) => "{gesture} to wall it up to {top} cm, {left}."
    :trap(weave) => "{gesture} to set a trap with {weave} mm gaps."
    :remove(piece) => "{gesture} to remove the {piece.name}."
  }
}

pub table explain(refusal: Refusal) -> Str {
  :no_channel       => "There's no channel here yet. Cut one first."
  :creek_is_lower   => "This creek is already lower than that. To raise it, build a wall."
  :wall_too_low     => "A wall has to stand higher than the bed."
  :not_enough_stone => "There isn't enough stone. Remove something to get some back."
}

pub fn when_open(sill: Height, year: Year) -> Str {
  if sill <= year.low { return "It stays open through this year's dry." }
  if sill > year.high {
    "Even this year's flood won't reach it."
  } else {
    "It's open in the flood, and closed at low water."
  }
}
