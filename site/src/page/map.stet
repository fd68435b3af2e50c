// The map, which people pan, zoom and work on.
import page
import extra/gestures { Motion }
import extra/zoomable/buttons { Buttons }
import ../draw/scene { Outlook }
import ../life/shapes { sill_along }
import ../rules/places { route_count, routes }
import ./advice { Target }
import ./game
import ./hint { Hint }
import ./labels { Labels }
import ./picture { Picture }
import ./tools
import ./viewport { Viewport, closest_zoom }

// A finger or a pen counts as this button too. The others are left to the browser.
const main_button = 0

pub var frame = Viewport {}

// How far down the window the map begins, which depends on how the bar above it has wrapped.
pub var top = 0.0

var pointers = gestures.Pointers.new()
var was_caption_pressed = false

// Where the mouse is on the canvas, so that the caption can follow when the map moves under it.
var mouse: (F64, F64)? = none

live outlook = Outlook {
  camera: @frame.camera(),
  trail_season: game.trail_season,
  shows_sites: tools.tool == :channel,
  pointed: if tools.target is some(:route(id, _)) { id } else { none },
}

pub view WetlandMap() {
  task measure {
    loop {
      await next_draw()
      if page.rect(".map") is some(box) {
        (@frame.width, @frame.height) = (max(box.width, 1), max(box.height, 1))
        @top = box.y
      }

      await Window.wait_for(["resize"])

      // The window may have moved as well, so there's no telling what's under the mouse.
      if @mouse is not none { lose_mouse() }
    }
  }

  <div class="map">
    <Picture
      outlook={@outlook}
      on.pointerdown={if event.button == main_button { press(event) }}
      on.pointermove={move(event)}
      on.pointerup={lift(event)}
      on.pointercancel={@pointers.cancel(event)}
      on.pointerleave={if not event.touch { lose_mouse() }}
      on.wheel.prevent={turn_wheel(event)}
    />
    <Labels viewport={@frame}/>
    <Sites/>
    <Hint/>
    <Buttons
      can_zoom_in={@frame.zoom.scale < closest_zoom}
      can_zoom_out={@frame.zoom.scale > 1}
      on.zoom={zoom_by(value)}
    />
  </div>
}

// Buttons on the routes and ponds, for those who use a keyboard or a screen reader.
view Sites() {
  for id in 0..route_count {
    title = routes[id].title()

    // Remove takes a route's trap first, so a wall beside one needs a button of its own.
    if tools.job_at(id, sill_along) != tools.job_at(id, 0.5) {
      <Site
        label="Remove the wall: {title}"
        target={:route(id, sill_along)}
        on.click={
          tools.use_on(id, sill_along)
          Window.focus("route-{id}")
        }
      />
    }
    <Site
      id="route-{id}"
      label="{tools.tool.title}: {title}"
      target={:route(id, 0.5)}
      on.click={tools.use_on(id, 0.5)}
    />
  }
  for pond in places.ponds {
    <Site label="Look at {pond.title}" target={:pond(pond)} on.click={tools.point_at(:pond(pond))}/>
  }
}

view Site(label: Str, target: Target, ...button) {
  live at = @frame.to_screen(target.position())

  <button
    class="site plain"
    aria-label={label}
    style.left="{@at.x}px"
    style.top="{@at.y}px"
    on.focus={
      tools.point_at(target)
      @frame.center_on(target.position())
    }
    on.blur={tools.point_at(none)}
    ...
  ></button>
}

fn target_under(event: PointerEvent) -> Target? {
  advice.target_at(@frame.to_map(event.x, event.y))
}

fn press(event: PointerEvent) {
  @pointers.press(event)
  @was_caption_pressed = hint.is_under(event)
}

fn move(event: PointerEvent) {
  if @pointers.move(event) is some(motion) { follow(motion) }
  if not event.touch { point_with_mouse(event.x, event.y) }
}

fn point_with_mouse(x: F64, y: F64) {
  @mouse = (x, y)
  tools.point_at(advice.target_at(@frame.to_map(x, y)))
}

fn lose_mouse() {
  @mouse = none
  tools.point_at(none)
}

// A wheel's own position is rounded to whole pixels, and a click's isn't.
fn turn_wheel(event: PointerEvent) {
  if @mouse is none { @mouse = (event.x, event.y) }
  follow(gestures.wheel(event, always_zooms: true))
}

fn lift(event: PointerEvent) {
  if not @pointers.lift(event) {
    if event.touch { tools.end_choice() }
  } else if event.touch {
    @mouse = none
    tools.tap(target_under(event), @was_caption_pressed)
  } else {
    @mouse = (event.x, event.y)
    tools.click(target_under(event))
  }
}

fn follow(motion: Motion) {
  @frame.follow(motion)
  tools.end_choice()
  if @mouse is some((x, y)) { point_with_mouse(x, y) }
}

fn zoom_by(scale: F64) {
  follow(Motion { x: @frame.width / 2, y: @frame.height / 2, scale })
}
