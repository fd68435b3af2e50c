// A student's job on one route.
part of world

// Returns the world as it was, for Undo, or none if the job changed nothing.
pub fn World.work(edit self, id: RouteId, job: Job) -> ignorable World? {
  // A job that the heights and the stone allow is done, and any other is refused.
  claim succeeds == job.is_allowed(id, old @works)
  claim if succeeds { @has_had(job, id) }

  // A job that's refused, or changes no bed, wall or trap, changes nothing at all.
  claim if fails or @has_same_works(old self, id) { identical(self, old self) }
  claim if succeeds {
    if @has_same_works(old self, id) { result is none } else { identical(result, some(old self)) }
  }

  // No job changes another route's works, or takes an eel to the camp or the sea.
  claim every other: RouteId { other == id or @has_same_works(old self, other) }
  claim @stock.at_camp == old @stock.at_camp and @stock.gone_to_sea == old @stock.gone_to_sea

  // Nor does it touch the clock, the trails, the luck that's to come or the yearbook. That only
  // hears of a job once time passes, so one that's undone in a pause is forgotten.
  claim @is_same_but_for_ticks(World {
    ..old self,
    works: @works,
    stock: @stock,
    waterways: @waterways,
  })

  // The eels sense any change at once.
  claim identical(self, old self) or @waterways.is_open(id) == @works.is_open(id, @level())

  before = copy self
  job.carry_out(id, edit @works, edit @stock)
  if @has_same_works(before, id) {
    // A survey would count the ponds' eels again partway through the day, and so change their luck.
    self = before
    return none
  }

  @survey()
  @tick_off_challenges()
  before
}

// The route is as the job asked for it to be.
spec fn World.has_had(self, job: Job, id: RouteId) -> Bool {
  match job {
    :cut(bed) => @works.channels[id].bed == bed
    :wall(top) => @works.channels[id].wall == top
    :trap(weave) => @stock.traps.get(id)?.weave == weave
    :remove(:trap) => not @stock.traps.has(id)
    :remove(:wall) => @works.channels[id].wall is none
    :remove(:channel) => @works.channels[id].bed == places.routes[id].creek
  }
}

pub fn World.has_same_works(self, other: World, id: RouteId) -> Bool {
  claim result
    == (@works.channels[id].bed == other.works.channels[id].bed
      and @works.channels[id].wall == other.works.channels[id].wall
      and @stock.traps.get(id)?.weave == other.stock.traps.get(id)?.weave)

  @works.channels[id] == other.works.channels[id]
    and @stock.traps.get(id)?.weave == other.stock.traps.get(id)?.weave
}

pub spec fn World.is_same_but_for_ticks(self, other: World) -> Bool {
  identical(self, World { ..other, challenges_met: @challenges_met })
}
