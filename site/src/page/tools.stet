// The tool in hand, its settings, and the job that they do on a route.
import widgets/toasts
import ../life/jobs { Job }
import ../life/shapes { middle_along }
import ../rules/places { RouteId }
import ../rules/trap { Weave }
import ../rules/water { Height }
import ./advice
import ./game

pub table Tool | title: Str {
  channel      | "Channel"
  wall         | "Wall"
  trap         | "Trap"
  remove       | "Remove"
}

pub var tool = Tool.channel
pub var bed: Height = 40
pub var wall_top: Height = 120
pub var weave: Weave = 40

pub fn choose(chosen: Tool) { @tool = chosen }
pub fn set_bed(height: Height) { @bed = height }
pub fn set_wall_top(height: Height) { @wall_top = height }
pub fn set_weave(gap: Weave) { @weave = gap }

// Remove takes the wall if it's aimed at the wall's half of the route, and otherwise the topmost
// piece. The job is none if there's nothing to remove.
pub fn job_at(id: RouteId, along: F32) -> Job? {
  match @tool {
    :channel => :cut(@bed)
    :wall => :wall(@wall_top)
    :trap => :trap(@weave)
    :remove => {
      pieces = jobs.pieces_on(id, game.lesson.world.works, game.lesson.world.stock)
      :remove(if along < middle_along and pieces.has(:wall) { :wall } else { try pieces.first() })
    }
  }
}

pub fn use_on(id: RouteId, along: F32) {
  job = job_at(id, along) else return
  game.work(id, job) catch refusal { toasts.show(advice.explain(refusal)) }
}
