// What the pointer means: what the caption is about, and what a click or a tap does there.
import ../rules/places { RouteId }
import ./advice { Target }
import ./dialogs
import ./hint
import ./tools

// A route is chosen when a finger has tapped it once, so that the next tap on it will do the job.
type Aim = nothing | pointed(Target) | chosen(id: RouteId, along: F32)

var aim = Aim.nothing

pub live is_chosen = @aim is :chosen(_, _)

pub live target: Target? = match @aim {
  :nothing => none
  :pointed(found) => found
  :chosen(id, along) => :route(id, along)
}

fn aim_at(found: Target?) -> Aim { :pointed(found else return :nothing) }

// A mouse or the focus takes the caption from a finger's choice only if it has something to show.
pub fn point_at(found: Target?) {
  if found is not none or not @is_chosen { @aim = aim_at(found) }
}

pub fn end_choice() {
  if @is_chosen { @aim = :nothing }
}

// A click or a tap is judged by how its press began, however long that's held.
data Press { time: F64 = 0, is_on_caption: Bool = false }

var press = Press {}

// Any press on the page gives the time, but only one on the map says where. So a thumb that lands
// on the panel doesn't take a finger off the caption.
pub fn hear_press(event: PointerEvent) { @press.time = event.time_stamp }
pub fn hear_press_on_map(event: PointerEvent) { @press.is_on_caption = hint.is_under(event) }

// Every change that a pointer makes to a route goes through this.
pub fn unless_stray(change: fn()) {
  if not dialogs.is_stray(@press.time) { change() }
}

pub fn click(found: Target?) {
  @aim = aim_at(found)
  if found is some(:route(id, along)) { unless_stray(() => tools.use_on(id, along)) }
}

// A finger can't hover, so its first tap only brings up the caption. The second does what that
// says, wherever on the route it lands. Any other tap on the caption leaves the choice alone.
pub fn tap(found: Target?) {
  match (@aim, found) {
    (:chosen(id, along), some(:route(tapped, _))) if tapped == id => unless_stray(() => {
      tools.use_on(id, along)
      end_choice()
    })
    (:chosen(_, _), _) if @press.is_on_caption => {}
    (_, some(:route(id, along))) => @aim = :chosen(id, along)
    else => @aim = aim_at(found)
  }
}
