// The last job, for as long as it can be undone. It's no part of a saved wetland.
import ../rules/places { RouteId }
import ./jobs { Job }
import ./world { World }

pub type LastJob { route: RouteId, before: World }

// Does a job, which becomes the last one unless it's refused or changes nothing.
pub fn work(edit world: World, edit last: LastJob?, id: RouteId, job: Job) {
  before = copy world
  world.work(id, job)
  if world.works.channels[id] != before.works.channels[id]
      or world.stock.traps.get(id)?.weave != before.stock.traps.get(id)?.weave {
    last = LastJob { route: id, before }
  }
}

// Returns the route that was put back, or none if there was nothing to undo.
pub fn take_back(edit world: World, edit last: LastJob?) -> RouteId? {
  job = try last.take()
  world.undo(job.route, job.before)
  job.route
}
