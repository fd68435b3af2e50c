// The world that the page shows, and its clock. It runs with or without a GPU.
import router
import widgets/toasts
import ../life/jobs { Job }
import ../life/lesson { GroupName, Lesson }
import ../life/undo { LastJob }
import ../life/world { World }
import ../rules/places { RouteId, routes }
import ../rules/water { Season }
import ./keeping

pub table Pace | title: Str | speed: F64 {
  paused       | "Pause"    | 0
  usual        | "Play"     | 1
  fast         | "Fast"     | 6
}

// What the browser had kept when the page opened.
var found = keeping.find()

pub var wetland = if @found is :lesson(kept) { kept.world } else { World.for_class() }
pub var group: GroupName = if @found is :lesson(kept) { kept.group } else { "" }
var has_built = @found is :lesson(kept) and kept.has_built
pub var pace = if @found is :lesson(_) { Pace.paused } else { Pace.usual }

// The season whose trails are drawn, or none for whichever it is now.
pub var trail_season: Season? = none

var last_job: LastJob? = none
pub live can_undo = @last_job is not none

pub fn work(id: RouteId, job: Job) {
  ticked = @wetland.challenges_met.size
  undo.work(edit @wetland, edit @last_job, id, job)
  @has_built = true
  announce_challenges_after(ticked)
  keep()
}

pub fn undo_last_job() {
  id = undo.take_back(edit @wetland, edit @last_job) else return
  toasts.show("Undid the last job on {routes[id].title()}.")
  keep()
}

pub fn set_pace(chosen: Pace) {
  @pace = chosen
  if chosen == :paused { keep() }
}

pub fn show_trails(season: Season?) { @trail_season = season }

pub fn set_group(name: GroupName) {
  @group = name
  keep()
}

pub fn start_again() { replace_with(Lesson { world: World.for_class() }) }

pub fn bring_back(lesson: Lesson) {
  @pace = :paused
  replace_with(lesson)
  welcome_back()
}

fn replace_with(lesson: Lesson) {
  (@wetland, @group, @has_built) = (lesson.world, lesson.group, lesson.has_built)
  (@trail_season, @last_job) = (none, none)
  keep()
}

pub fn lesson_bytes() -> List<u8> {
  Lesson { world: @wetland, group: @group, has_built: @has_built }.to_bytes()
}

var times_kept = 0

fn keep() {
  keeping.keep(lesson_bytes())
  @times_kept += 1
}

// Keeping the wetland at once tells any older tab that this one has taken over.
task arrive {
  match @found {
    :nothing => {}
    :unreadable => toasts.show(
      "The saved wetland couldn't be read, so this is a new one.",
      kind: :warning,
      duration: 0s,
    )
    :lesson(_) => welcome_back()
  }

  keep()
}

fn welcome_back() {
  (year, season) = (@wetland.year_number() + 1, @wetland.season().title)
  toasts.show("Welcome back. This is year {year}, in the {season}.", duration: 10s)
}

task keep_up_to_date {
  run while @pace != :paused or not keeping.is_kept

  loop {
    await sleep(4s)

    // The two halves of the work fall in different frames, so that neither frame is late.
    (saved, count) = (lesson_bytes(), @times_kept)
    await sleep(50ms)
    if @times_kept == count { keeping.keep(saved) }
  }
}

task guard_work {
  run while @has_built and not keeping.is_kept

  await router.ask_before_leaving("Leave the wetland? Your work will be lost.")
}

// A hidden tab gets no frames, so the gap between two is limited.
const longest_frame_ms = 250.0

task keep_time {
  var last_frame = await Window.next_frame()
  loop {
    now = await Window.next_frame()
    ticked = @wetland.challenges_met.size
    @wetland.advance(F32(min(now - last_frame, longest_frame_ms) / 1000 * @pace.speed))
    last_frame = now
    if @wetland.challenges_met.size > ticked {
      announce_challenges_after(ticked)
      keep()
    }
  }
}

fn announce_challenges_after(ticked: Size) {
  for challenge in @wetland.challenges_met[ticked..] {
    toasts.show("Challenge met! {challenge.title}", kind: :success)
  }
}
