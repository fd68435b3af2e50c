// The map, which people pan, zoom and work on.
import page
import extra/gestures { Motion }
import extra/zoomable/buttons { Buttons }
import ../draw/scene { Outlook }
import ../life/shapes { middle_along, sill_along }
import ../rules/places { route_count, routes }
import ./advice { Target }
import ./game
import ./hint { Hint }
import ./labels { Labels }
import ./picture { Picture }
import ./pointing
import ./tools
import ./viewport { Viewport, closest_zoom }

// A finger or a pen counts as this button too. The others are left to the browser.
const main_button = 0

pub var frame = Viewport {}

// How far down the window the map begins, which depends on how the bar above it has wrapped.
pub var top = 0.0

var pointers = gestures.Pointers.new()

// Where the mouse is on the canvas, so that the caption can follow when the map moves under it.
var mouse: (F64, F64)? = none

live outlook = Outlook {
  camera: @frame.camera(),
  trail_season: game.trail_season,
  shows_sites: tools.tool == :channel,
  pointed: if pointing.target is some(:route(id, _)) { id } else { none },
}

pub view WetlandMap() {
  task measure {
    loop {
      await next_draw()
      if page.rect(".map") is some(box) {
        (@frame.width, @frame.height) = (max(box.width, 1), max(box.height, 1))
        @top = box.y
      }

      await Window.wait_for(["resize"])

      // The window may have moved as well, so there's no telling what's under the mouse.
      if @mouse is not none { track_mouse(none) }
    }
  }

  <div class="map">
    <Picture
      outlook={@outlook}
      on.pointerdown={if event.button == main_button { press(event) }}
      on.pointermove={move(event)}
      on.pointerup={lift(event)}
      on.pointercancel={@pointers.cancel(event)}
      on.pointerleave={if not event.touch { track_mouse(none) }}
      on.wheel.prevent={turn_wheel(event)}
    />
    <Labels viewport={@frame}/>
    <Sites/>
    <Hint/>
    <Buttons
      can_zoom_in={@frame.zoom.scale < closest_zoom}
      can_zoom_out={@frame.zoom.scale > 1}
      on.zoom={zoom_by(value)}
    />
  </div>
}

// Buttons on the routes and ponds, for those who use a keyboard or a screen reader.
view Sites() {
  for id in 0..route_count {
    title = routes[id].title()

    // A route's button is at its middle, where Remove takes the trap first. So a wall beside a trap
    // needs a button of its own.
    if tools.job_at(id, sill_along) != tools.job_at(id, middle_along) {
      <Site
        label="Remove the wall: {title}"
        target={:route(id, sill_along)}
        on.click={
          tools.use_on(id, sill_along)
          Window.focus("route-{id}")
        }
      />
    }
    <Site
      id="route-{id}"
      label="{tools.tool.title}: {title}"
      target={:route(id, middle_along)}
      on.click={tools.use_on(id, middle_along)}
    />
  }
  for pond in places.ponds {
    <Site
      label="Look at {pond.title}"
      target={:pond(pond)}
      on.click={pointing.point_at(:pond(pond))}
    />
  }
}

view Site(label: Str, target: Target, ...button) {
  live at = @frame.to_screen(target.position())

  <button
    class="site plain"
    aria-label={label}
    style.left="{@at.x}px"
    style.top="{@at.y}px"
    on.focus={
      pointing.point_at(target)
      @frame.center_on(target.position())
    }
    on.blur={pointing.point_at(none)}
    ...
  ></button>
}

fn target_under(x: F64, y: F64) -> Target? { advice.target_at(@frame.to_map(x, y)) }

// `at` is none once the page can't tell where the mouse is.
fn track_mouse(at: (F64, F64)?) {
  @mouse = at
  pointing.point_at(if at is some((x, y)) { target_under(x, y) } else { none })
}

fn press(event: PointerEvent) {
  @pointers.press(event)
  pointing.hear_press_on_map(event)
}

fn move(event: PointerEvent) {
  if @pointers.move(event) is some(motion) { follow(motion) }
  if not event.touch { track_mouse((event.x, event.y)) }
}

// A wheel's own position is rounded to whole pixels, and a click's isn't.
fn turn_wheel(event: PointerEvent) {
  if @mouse is none { track_mouse((event.x, event.y)) }
  follow(gestures.wheel(event, always_zooms: true))
}

fn lift(event: PointerEvent) {
  if not @pointers.lift(event) {
    if event.touch { pointing.end_choice() }
  } else if event.touch {
    track_mouse(none)
    pointing.tap(target_under(event.x, event.y))
  } else {
    track_mouse((event.x, event.y))
    pointing.click(target_under(event.x, event.y))
  }
}

fn follow(motion: Motion) {
  @frame.follow(motion)
  pointing.end_choice()
  if @mouse is not none { track_mouse(@mouse) }
}

fn zoom_by(scale: F64) {
  follow(Motion { x: @frame.width / 2, y: @frame.height / 2, scale })
}
