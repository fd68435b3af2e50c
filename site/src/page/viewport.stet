// Which part of the map is in view.
import shading { Camera2d, Vec2, vec2 }
import extra/gestures { Motion }
import extra/zoomable/zoom { Extent, Zoom }
import ../life/shapes { map_size }

pub const closest_zoom = 5.0

// `width` and `height` are the frame's, in CSS pixels.
pub data Viewport { width: F64 = 1, height: F64 = 1, zoom: Zoom = Zoom.new() }

// Pixels for each of the map's units, when all of it is in view.
fn Viewport.fit(self) -> F64 { min(@width / F64(map_size.x), @height / F64(map_size.y)) }

pub fn Viewport.scale(self) -> F32 { F32(@fit() * @zoom.scale) }

pub fn Viewport.camera(self) -> Camera2d {
  size = vec2(F32(@width), F32(@height)) / @scale()
  Camera2d { top_left: vec2(F32(@zoom.x), F32(@zoom.y)) * map_size - size / 2, size }
}

pub fn Viewport.to_screen(self, at: Vec2) -> Vec2 { (at - @camera().top_left) * @scale() }

pub fn Viewport.to_map(self, x: F64, y: F64) -> Vec2 {
  @camera().top_left + vec2(F32(x), F32(y)) / @scale()
}

pub fn Viewport.follow(edit self, motion: Motion) {
  across = Extent.new(@width, F64(map_size.x) * @fit())
  down = Extent.new(@height, F64(map_size.y) * @fit())
  @zoom.follow(motion, across, down, closest_zoom)
}

// Brings a place as near to the middle as the map's edges allow.
pub fn Viewport.center_on(edit self, at: Vec2) {
  now = @to_screen(at).to_f64()
  @follow(Motion { x: now.x, y: now.y, dx: @width / 2 - now.x, dy: @height / 2 - now.y })
}

test "a zoom keeps the same place under the pointer" {
  var viewport = Viewport { width: 1020, height: 730 }
  expect viewport.to_map(300, 200) == vec2(60, 40)
  viewport.follow(Motion { x: 300, y: 200, scale: 3 })
  expect viewport.scale() == 15
  expect (viewport.to_screen(vec2(60, 40)) - vec2(300, 200)).length() < 0.1
}

test "a place comes to the middle of a map that's zoomed in, and a whole map stays still" {
  var viewport = Viewport { width: 1020, height: 730 }
  viewport.center_on(vec2(170, 40))
  expect viewport.to_map(0, 0) == vec2(0, 0)
  viewport.follow(Motion { x: 0, y: 0, scale: 4 })
  viewport.center_on(vec2(170, 40))
  expect (viewport.to_map(510, 365) - vec2(170, 40)).length() < 0.1
}
