// The channels and walls, which decide where the water links one pond to another.
import ./places { Place, RouteId, route_count, routes }
import ./water { Day, Height, Year, max_height, season_days, year_days }

// There isn't enough stone to cut every route deep, so a class has to choose.
pub const stone_supply = 100

// `bed` is none where the route is dry land, and `wall` is the height of a wall's top.
pub data Channel { bed: Height?, wall: Height? = none }

pub type Refusal = no_channel | creek_is_lower | wall_too_low | not_enough_stone

// The height that the water has to reach before eels can pass.
pub fn Channel.sill(self) -> Height? { max(try @bed, @wall else 0) }

// Dry land is as high as the highest water can be.
spec fn centimetres_of_work(channel: Channel, id: RouteId) -> Int {
  bed = channel.bed else return 0
  ground = routes[id].creek else 200
  (if bed < ground { ground - bed } else { 0 })
    + (if channel.wall is some(top) and top > bed { top - bed } else { 0 })
}

// A load of stone lines ten centimetres of digging, or builds ten centimetres of wall.
pub fn Channel.stone(self, id: RouteId) -> Int {
  claim result >= 0
  claim result * 10 >= centimetres_of_work(self, id) > (result - 1) * 10

  bed = @bed else return 0
  dug = max((routes[id].creek else max_height) - bed, 0)
  built = max((@wall else 0) - bed, 0)
  (dug + built).ceil_div(10)
}

pub type Works { pub readonly channels: List<Channel>, pub readonly stone_left: Int }
  where channels.size == route_count
  // Every load of stone is either on the pile or in a channel.
  claim @stone_left >= 0
  claim @stone_left + range_list(0, route_count).sum(id => @channels[id].stone(id)) == stone_supply
  // A creek's bed is never raised or filled in, and a wall stands in a channel, above its bed.
  claim every id, channel in @channels {
    if routes[id].creek is some(creek) { channel.bed is some(bed) and bed <= creek }
  }
  claim every channel in @channels {
    if channel.wall is some(top) { channel.bed is some(bed) and bed < top }
  }

pub data SavedWorks { channels: List<Channel>, stone_left: Int }

// Saved works are only read if they keep the claims above.
pub Works is StandIn {
  fn stand_in(self) -> SavedWorks { SavedWorks { channels: @channels, stone_left: @stone_left } }

  fn from_stand_in(take saved: SavedWorks) -> Works? {
    claim (result is not none)
      == (saved.channels.size == route_count
        and saved.stone_left >= 0
        and saved.stone_left + range_list(0, route_count).sum(id => saved.channels[id].stone(id))
          == stone_supply
        and every id, channel in saved.channels { channel.can_stand_on(id) })
    claim if result is some(works) { identical(works.stand_in(), saved) }

    SavedWorks { channels, stone_left } = take saved
    if channels.size != route_count { return none }
    var unused = stone_supply
    for id, channel in channels {
      if not channel.can_stand_on(id) { return none }
      unused -= channel.stone(id)
    }

    if unused < 0 or stone_left != unused { return none }
    Works { channels, stone_left }
  }
}

// No works are refused, and each channel and the stone come back as they were.
pub proof fn works_come_back(works: Works) {
  claim identical(Works.from_stand_in(works.stand_in()), some(works))
}

fn Channel.can_stand_on(self, id: RouteId) -> Bool {
  bed = @bed else return routes[id].creek is none and @wall is none
  bed <= (routes[id].creek else bed) and (@wall is none or @wall is some(top) and bed < top)
}

spec fn Works.can_afford(self, id: RouteId, channel: Channel) -> Bool {
  channel.stone(id) <= @stone_left + @channels[id].stone(id)
}

// A wall stays unless the new bed would bury it.
spec fn Channel.with_bed(self, bed: Height) -> Channel {
  Channel { bed, wall: if (@wall else 0) > bed { @wall } else { none } }
}

// A bed can be no higher than its creek's.
pub spec fn Works.can_cut(self, id: RouteId, bed: Height) -> Bool {
  bed <= (routes[id].creek else bed) and @can_afford(id, @channels[id].with_bed(bed))
}

// A wall needs a channel, and has to be higher than its bed.
pub spec fn Works.can_wall(self, id: RouteId, top: Height) -> Bool {
  bed = @channels[id].bed
  top > (bed else top) and @can_afford(id, Channel { bed, wall: top })
}

// These are the earlier works, with this channel on one route and no other change.
spec fn Works.is_rebuilt(self, earlier: Works, id: RouteId, channel: Channel) -> Bool {
  identical(@channels, earlier.channels.with_item_at(id, channel))
}

// The wetland as nature left it.
pub fn Works.new() -> Works {
  Works {
    channels: List.filled_by(route_count, id => Channel { bed: routes[id].creek }),
    stone_left: stone_supply,
  }
}

// An exit lies above the water if its bed does, or if a wall across it does.
spec fn lies_above(channel: Channel, level: Height) -> Bool {
  match channel.bed {
    none => true
    some(bed) => bed > level or (channel.wall is some(top) and top > level)
  }
}

pub fn Works.is_open(self, id: RouteId, level: Height) -> Bool {
  claim result == not lies_above(@channels[id], level)

  @channels[id].sill() is some(sill) and sill <= level
}

// The ponds whose every exit lies above the water at `level`.
pub fn Works.cut_off_at(self, level: Height) -> List<Place> {
  claim every pond: Place {
    result.has(pond)
      == (pond != :sea and every id in 0..route_count {
        if routes[id].from == pond or routes[id].to == pond { lies_above(@channels[id], level) }
      })
  }

  Place.all.filter(place => place != :sea and not @has_way_out(place, level))
}

// The ponds that the map marks, because they'll be cut off before the next rain.
pub fn Works.marked_in(self, year: Year) -> List<Place> {
  // A pond is marked as cut off only if every exit lies above the coming low water.
  claim every pond in result {
    every id in 0..route_count {
      if routes[id].from == pond or routes[id].to == pond { lies_above(@channels[id], year.low) }
    }
  }

  @cut_off_at(year.low)
}

// Nobody is misled by the marks. A marked pond really has no way out on the last day before the
// rain, and one that isn't marked has a way out on every day after the rains.
pub proof fn marks_come_true(works: Works, year: Year, pond: Place, day: Day) {
  require pond != :sea and day >= season_days
  claim if works.marked_in(year).has(pond) {
    not works.has_way_out(pond, year.level_on(year_days - 1))
  } else {
    works.has_way_out(pond, year.level_on(day))
  }
}

pub fn Works.has_way_out(self, place: Place, level: Height) -> Bool {
  claim result == any id in 0..route_count {
    (routes[id].from == place or routes[id].to == place) and not lies_above(@channels[id], level)
  }

  for id in 0..route_count {
    if routes[id].touches(place) and @is_open(id, level) { return true }
  }

  false
}

// Cuts a new channel, or gives an old one a new bed. A wall stays unless the new bed would bury it.
pub fn Works.cut(edit self, id: RouteId, bed: Height) {
  claim if fails { identical(self, old self) } else { @channels[id].bed == bed }
  claim succeeds == (old self).can_cut(id, bed)
  claim if succeeds { @is_rebuilt(old self, id, (old @channels)[id].with_bed(bed)) }

  if routes[id].creek is some(creek) and creek < bed { fail Refusal.creek_is_lower }
  wall = if @channels[id].wall is some(top) and top > bed { some(top) } else { none }
  @rebuild(id, Channel { bed, wall })
}

pub fn Works.build_wall(edit self, id: RouteId, top: Height) {
  claim if fails { identical(self, old self) } else { @channels[id].sill() == top }
  claim succeeds == (old self).can_wall(id, top)
  claim if succeeds {
    @is_rebuilt(old self, id, Channel { bed: (old @channels)[id].bed, wall: top })
  }

  bed = @channels[id].bed else fail Refusal.no_channel
  if top <= bed { fail Refusal.wall_too_low }
  @rebuild(id, Channel { bed, wall: top })
}

pub fn Works.remove_wall(edit self, id: RouteId) {
  claim succeeds
  claim @is_rebuilt(old self, id, Channel { bed: (old @channels)[id].bed, wall: none })

  @rebuild(id, Channel { bed: @channels[id].bed })
}

// Puts the route back as nature left it.
pub fn Works.fill_in(edit self, id: RouteId) {
  claim succeeds
  claim @is_rebuilt(old self, id, Channel { bed: routes[id].creek, wall: none })

  @rebuild(id, Channel { bed: routes[id].creek })
}

// The stone from the old channel is used again.
fn Works.rebuild(edit self, id: RouteId, channel: Channel) {
  proved require if routes[id].creek is some(creek) { channel.bed is some(bed) and bed <= creek }
  proved require if channel.wall is some(top) { channel.bed is some(bed) and bed < top }

  left = @stone_left + @channels[id].stone(id) - channel.stone(id)
  if left < 0 { fail Refusal.not_enough_stone }
  @channels[id] = channel
  @stone_left = left
}
