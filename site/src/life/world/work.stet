// A student's job on one route.
part of world

pub fn World.work(edit self, id: RouteId, job: Job) {
  // A job that the heights and the stone allow is never refused, and any other is.
  claim succeeds == job.is_allowed(id, old @works)

  // A job that's refused changes nothing, and no job takes an eel to the camp or the sea.
  claim if fails { identical(self, old self) }
  claim @stock.at_camp == old @stock.at_camp and @stock.gone_to_sea == old @stock.gone_to_sea

  // Nor does a job that changes no bed, wall or trap change anything else, whenever it's done.
  claim if @has_same_works(old self, id) { identical(self, old self) }

  // The yearbook only hears of a job once time passes, so one that's undone in a pause is
  // forgotten.
  claim identical(@this_year, old @this_year) and identical(@past_years, old @past_years)

  // No job touches the clock, the trails or the luck that's to come.
  claim @is_same_but_for_ticks(World {
    ..old self,
    works: @works,
    stock: @stock,
    waterways: @waterways,
  })

  // A job changes no channel but its own, and leaves that at the height that was chosen.
  claim every other: RouteId {
    other == id or identical(@works.channels[other], (old @works).channels[other])
  }

  claim every other: RouteId { other == id or @has_same_works(old self, other) }

  claim if succeeds and job is :cut(bed) { @works.channels[id].bed == bed }
  claim if succeeds and job is :wall(top) { @works.channels[id].wall == top }

  // Nor is any other job quietly left undone.
  claim if succeeds and job is :trap(weave) { @stock.traps.get(id)?.weave == weave }
  claim if job is :remove(:trap) { not @stock.traps.has(id) }
  claim if job is :remove(:wall) { @works.channels[id].wall is none }
  claim if job is :remove(:channel) { @works.channels[id].bed == places.routes[id].creek }

  // The eels sense any change at once.
  claim identical(self, old self) or @waterways.is_open(id) == @works.is_open(id, @level())

  before = copy self
  job.carry_out(id, edit @works, edit @stock)
  if @has_same_works(before, id) {
    // A survey would count the ponds' eels again partway through the day, and so change their luck.
    self = before
  } else {
    @survey()
    @tick_off_challenges()
  }
}

pub fn World.has_same_works(self, other: World, id: RouteId) -> Bool {
  claim result
    == (@works.channels[id].bed == other.works.channels[id].bed
      and @works.channels[id].wall == other.works.channels[id].wall
      and @stock.traps.get(id)?.weave == other.stock.traps.get(id)?.weave)

  @works.channels[id] == other.works.channels[id]
    and @stock.traps.get(id)?.weave == other.stock.traps.get(id)?.weave
}

pub spec fn World.is_same_but_for_ticks(self, other: World) -> Bool {
  identical(self, World { ..other, challenges_met: @challenges_met })
}
