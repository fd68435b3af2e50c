// The map, which people pan, zoom and work on.
import page
import extra/gestures { Motion }
import extra/zoomable/buttons { Buttons }
import ./labels { Labels }
import ./picture { Picture }
import ./viewport { Viewport, closest_zoom }

var frame = Viewport {}
var pointers = gestures.Pointers.new()

pub view WetlandMap() {
  task measure {
    loop {
      await next_draw()
      if page.rect(".map") is some(box) {
        (@frame.width, @frame.height) = (max(box.width, 1), max(box.height, 1))
      }

      await Window.wait_for(["resize"])
    }
  }

  <div class="map">
    <Picture
      camera={@frame.camera()}
      on.pointerdown={@pointers.press(event)}
      on.pointermove={move(event)}
      on.pointerup={lift(event)}
      on.pointercancel={@pointers.cancel(event)}
      on.wheel.prevent={@frame.follow(gestures.wheel(event, always_zooms: true))}
    />
    <Labels viewport={@frame}/>
    <Buttons
      can_zoom_in={@frame.zoom.scale < closest_zoom}
      can_zoom_out={@frame.zoom.scale > 1}
      on.zoom={zoom_by(value)}
    />
  </div>
}

fn move(event: PointerEvent) {
  if @pointers.move(event) is some(motion) { @frame.follow(motion) }
}

fn lift(event: PointerEvent) { @pointers.lift(event) }

fn zoom_by(scale: F64) {
  @frame.follow(Motion { x: @frame.width / 2, y: @frame.height / 2, scale })
}
