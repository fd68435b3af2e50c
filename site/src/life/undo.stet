// The last job, for as long as it can be undone. It's no part of a saved wetland.
import ../rules/places { RouteId }
import ./jobs { Job }
import ./world { World }

pub type LastJob { route: RouteId, before: World }

// Does a job, which becomes the last one unless it's refused or changes nothing.
pub fn work(edit world: World, edit last: LastJob?, id: RouteId, job: Job) {
  claim if fails or world.has_same_works(old world, id) {
    identical(last, old last)
  } else {
    identical(last, some(LastJob { route: id, before: old world }))
  }

  claim if can_take_back(old world, old last) { can_take_back(world, last) }

  if world.work(id, job) is some(before) { last = LastJob { route: id, before } }
}

// Returns the route that was put back, or none if there was nothing to undo.
pub fn take_back(edit world: World, edit last: LastJob?) -> RouteId? {
  claim result == (old last)?.route and last is none
  claim if old last is none { identical(world, old world) }

  job = try last.take()
  world.undo(job.route, job.before)
  job.route
}

spec fn can_take_back(world: World, last: LastJob?) -> Bool {
  if last is some(job) { world.is_one_job_after(job.before, job.route) } else { true }
}

fn after_frame(take world: World, seconds: F32) -> World {
  world.advance(seconds)
  world
}

pub proof fn time_leaves_it_undoable(world: World, last: LastJob?, seconds: F32) {
  require can_take_back(world, last)
  claim if after_frame(world, seconds) returns later { can_take_back(later, last) }
}

// This is none if the job is refused, or changes nothing.
fn after_slip(take world: World, id: RouteId, job: Job) -> World? {
  var last: LastJob? = none
  work(edit world, edit last, id, job) catch _ { return none }
  _ = try take_back(edit world, edit last)
  world
}

// A job that's undone before time moves leaves the world just as it was, down to each eel and the
// luck that's to come. Only a tick could stay.
pub proof fn a_slip_leaves_no_trace(world: World, id: RouteId, job: Job) {
  claim if after_slip(world, id, job) is some(after) { after.is_same_but_for_ticks(world) }
}
