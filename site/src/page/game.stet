// The world that the page shows, and its clock. It runs with or without a GPU.
import router
import widgets/toasts
import ../life/jobs { Job }
import ../life/world { World }
import ../rules/places { RouteId }
import ../rules/water { Season }

pub table Pace | title: Str | speed: F64 {
  paused       | "Pause"    | 0
  usual        | "Play"     | 1
  fast         | "Fast"     | 6
}

pub var wetland = World.for_class()
pub var pace = Pace.usual
var has_built = false

// The season whose trails are drawn, or none for whichever it is now.
pub var trail_season: Season? = none

pub fn work(id: RouteId, job: Job) {
  ticked = @wetland.challenges_met.size
  @wetland.work(id, job)
  @has_built = true
  announce_challenges_after(ticked)
}

pub fn set_pace(chosen: Pace) { @pace = chosen }
pub fn show_trails(season: Season?) { @trail_season = season }

pub fn start_again() {
  (@wetland, @trail_season) = (World.for_class(), none)
  @has_built = false
}

// Nothing is saved, so leaving the page loses as much as starting again does.
task guard_work {
  run while @has_built

  await router.ask_before_leaving("Leave the wetland? Your work will be lost.")
}

// A hidden tab gets no frames, so the gap between two is limited.
const longest_frame_ms = 250.0

task keep_time {
  var last_frame = await Window.next_frame()
  loop {
    now = await Window.next_frame()
    ticked = @wetland.challenges_met.size
    @wetland.advance(F32(min(now - last_frame, longest_frame_ms) / 1000 * @pace.speed))
    last_frame = now
    announce_challenges_after(ticked)
  }
}

fn announce_challenges_after(ticked: Size) {
  for challenge in @wetland.challenges_met[ticked..] {
    toasts.show("Challenge met! {challenge.title}", kind: :success)
  }
}
