// The tool in hand, its settings, and what it's pointed at.
import widgets/shortcuts
import widgets/toasts
import ../life/jobs { Job }
import ../rules/places { RouteId }
import ../rules/trap { Weave }
import ../rules/water { Height }
import ./advice { Target }
import ./dialogs
import ./game

pub table Tool | title: Str {
  channel      | "Channel"
  wall         | "Wall"
  trap         | "Trap"
  remove       | "Remove"
}

pub var tool = Tool.channel
pub var bed: Height = 40
pub var wall_top: Height = 120
pub var weave: Weave = 40
pub var target: Target? = none

// The target is a route that a finger has tapped once, so the next tap on it will do the job.
pub var is_chosen = false

pub fn choose(chosen: Tool) { @tool = chosen }
pub fn set_bed(height: Height) { @bed = height }
pub fn set_wall_top(height: Height) { @wall_top = height }
pub fn set_weave(gap: Weave) { @weave = gap }

// A mouse or the focus takes the caption from a finger's choice only if it has something to show.
pub fn point_at(found: Target?) {
  if found is not none or not @is_chosen { (@target, @is_chosen) = (found, false) }
}

pub fn end_choice() {
  if @is_chosen { (@target, @is_chosen) = (none, false) }
}

pub fn click(found: Target?) {
  (@target, @is_chosen) = (found, false)
  if found is some(:route(id, along)) and not dialogs.was_press_stray() { use_on(id, along) }
}

// A finger can't hover, so its first tap only brings up the caption. The second does what that
// says, wherever on the route it lands. Any other tap on the caption leaves the choice alone.
pub fn tap(found: Target?, is_on_caption: Bool) {
  if @is_chosen
      and @target is some(:route(id, along))
      and found is some(:route(tapped, _))
      and tapped == id {
    if dialogs.was_press_stray() { return }
    use_on(id, along)
    end_choice()
  } else if not (@is_chosen and is_on_caption) {
    (@target, @is_chosen) = (found, found is some(:route(_, _)))
  }
}

// This is none if there's nothing to remove.
pub fn job_at(id: RouteId, along: F32) -> Job? {
  match @tool {
    :channel => :cut(@bed)
    :wall => :wall(@wall_top)
    :trap => :trap(@weave)
    :remove => {
      pieces = jobs.pieces_on(id, game.wetland.works, game.wetland.stock)
      :remove(if along < 0.5 and pieces.has(:wall) { :wall } else { try pieces.first() })
    }
  }
}

pub fn use_on(id: RouteId, along: F32) {
  job = job_at(id, along) else return
  game.work(id, job) catch refusal { toasts.show(advice.explain(refusal)) }
}

// A key also clicks a button, but with a count of 0.
pub fn click_undo(event: PointerEvent) {
  if event.click_count == 0 or not dialogs.was_press_stray() { undo() }
}

fn undo() {
  game.undo_last_job()
  end_choice()
}

const undo_shortcut = shortcuts.Command { id: "undo", label: "Undo", keys: "mod+z" }
var listener = shortcuts.Listener()

// An open dialog keeps its keys to itself, so they never come here.
pub fn hear_key(event: KeyEvent) {
  if game.can_undo and @listener.press(event, [undo_shortcut]) is not none { undo() }
}
