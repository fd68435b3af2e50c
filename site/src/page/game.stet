// The lesson that the page shows, and its clock. It runs with or without a GPU.
import widgets/toasts
import ../life/jobs { Job }
import ../life/lesson { GroupName, Lesson }
import ../life/undo { LastJob }
import ../life/world { World }
import ../rules/places { RouteId, routes }
import ../rules/water { Season }
import ./keeping
import ./pointing

pub table Pace | title: Str | speed: F64 {
  paused       | "Pause"    | 0
  usual        | "Play"     | 1
  fast         | "Fast"     | 6
}

// Views read `lesson.world` itself. A live value for it would copy the world in every frame.
pub var lesson = if keeping.found is :lesson(kept) { kept } else { Lesson() }

pub var pace = if keeping.found is :lesson(_) { Pace.paused } else { Pace.usual }

// The season whose trails are drawn, or none for whichever it is now.
pub var trail_season: Season? = none

var last_job: LastJob? = none
pub live can_undo = @last_job is not none

pub fn work(id: RouteId, job: Job) {
  ticked = @lesson.world.challenges_met.size
  undo.work(edit @lesson.world, edit @last_job, id, job)
  @lesson.has_done_job = true
  announce_challenges_after(ticked)
  keeping.keep()
}

pub fn undo_last_job() {
  id = undo.take_back(edit @lesson.world, edit @last_job) else return
  pointing.end_choice()
  toasts.show("Undid the last job on {routes[id].title()}.")
  keeping.keep()
}

pub fn set_pace(chosen: Pace) {
  @pace = chosen
  if chosen == :paused { keeping.keep() }
}

pub fn show_trails(season: Season?) { @trail_season = season }

pub fn set_group(name: GroupName) {
  @lesson.group = name
  keeping.keep()
}

pub fn start_again() { replace_with(Lesson()) }

pub fn bring_back(lesson: Lesson) {
  @pace = :paused
  replace_with(lesson)
  welcome_back()
}

// Nothing that belonged to the old wetland outlasts it.
fn replace_with(lesson: Lesson) {
  (@lesson, @trail_season, @last_job) = (lesson, none, none)
  pointing.end_choice()
  keeping.keep()
}

pub fn welcome_back() {
  (year, season) = (@lesson.world.year_number() + 1, @lesson.world.season().title)
  toasts.show("Welcome back. This is year {year}, in the {season}.", duration: 10s)
}

// A hidden tab gets no frames, so the gap between two is limited.
const longest_frame_ms = 250.0

task keep_time {
  var last_frame = await Window.next_frame()
  loop {
    now = await Window.next_frame()
    ticked = @lesson.world.challenges_met.size
    @lesson.world.advance(F32(min(now - last_frame, longest_frame_ms) / 1000 * @pace.speed))
    last_frame = now
    if @lesson.world.challenges_met.size > ticked {
      announce_challenges_after(ticked)
      keeping.keep()
    }
  }
}

fn announce_challenges_after(ticked: Size) {
  for challenge in @lesson.world.challenges_met[ticked..] {
    toasts.show("Challenge met! {challenge.title}", kind: :success)
  }
}
