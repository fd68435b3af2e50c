// Puts a route back as it was before a job. ../undo.stet remembers which job that is.
part of world

// Takes back the one job that has been done on this route since the world was as in `before`.
pub fn World.undo(edit self, id: RouteId, before: World) {
  require @is_one_job_after(before, id)

  // The route's bed, wall and weave are as they were, and so is the stone.
  claim identical(@works.channels[id], before.works.channels[id])
    and @stock.traps.get(id)?.weave == before.stock.traps.get(id)?.weave
    and @works.stone_left == before.works.stone_left

  // No other route's works change.
  claim every other: RouteId { other == id or @has_same_works(old self, other) }

  // Time never turns back. The clock, the yearbook with its spoiled seasons, the trails and the
  // ticks all stay, and no eel comes back from the camp or the sea.
  claim identical(self, World { ..old self, works: @works, stock: @stock, waterways: @waterways })
  claim @stock.at_camp == old @stock.at_camp and @stock.gone_to_sea == old @stock.gone_to_sea

  @works = before.works
  if @steps == before.steps {
    // The order of the eels and the day's counts decide what each does next, so they go back too.
    (@stock, @waterways) = (before.stock, before.waterways)
  } else {
    @stock.put_trap_back(id, before.stock.traps.get(id))
    @survey()
  }
}

// No other route's works have changed since `before`, and no eel has left unless a step was taken.
pub fn World.is_one_job_after(self, before: World, id: RouteId) -> Bool {
  claim result
    == ((every other: RouteId { other == id or @has_same_works(before, other) })
      and @steps >= before.steps
      and (@steps > before.steps
        or (@stock.at_camp == before.stock.at_camp
          and @stock.gone_to_sea == before.stock.gone_to_sea)))

  for other in 0..places.route_count {
    if other != id and not @has_same_works(before, other) { return false }
  }

  (now, then) = (@stock, before.stock)
  @steps > before.steps
    or (@steps, now.at_camp, now.gone_to_sea) == (before.steps, then.at_camp, then.gone_to_sea)
}
