// Helpers for tests that look at the picture.
import shading { Vec2 }
import test_tabs { BoundingBox, BrowserTab, TestColor, css, open_blank_tab, wait }
import ./draw/marks
import ./life/shapes { basin_of, map_size }
import ./rules/places { Place }

pub fn open_with_gpu() -> BrowserTab {
  tab = open_blank_tab()
  tab.add_gpu()
  tab.resize(1100, 700)
  tab.set_frame_rate(4)
  tab.visit("/")
  wait(500ms)
  tab
}

// The wetland is paused, and each size is a device of its own, with nothing kept.
pub fn open_on_touch_screen(width: Int, height: Int) -> BrowserTab {
  tab = open_blank_tab(browser: "{width} by {height}")
  tab.add_touch_screen()
  tab.resize(width, height)
  tab.set_frame_rate(4)
  tab.visit("/")
  tab.tap("Pause")
  wait(500ms)
  tab
}

// Runs the world on at six times its pace without drawing, which is slow in a test. Then it pauses,
// and draws two frames.
pub fn skip(tab: BrowserTab, time: Duration) {
  tab.set_gpu_drawing(false)
  tab.click("Fast")
  wait(time / 6)
  tab.click("Pause")
  tab.set_gpu_drawing(true)
  wait(500ms)
}

// This is worked out apart from the page's own camera, so as to check it.
pub fn pixel_of(tab: BrowserTab, at: Vec2) -> (F64, F64) {
  box = tab.bounding_box(css("canvas"))
  scale = min(box.width / F64(map_size.x), box.height / F64(map_size.y))
  away = (at - map_size / 2).to_f64() * scale
  (box.width / 2 + away.x, box.height / 2 + away.y)
}

pub fn color_of(tab: BrowserTab, at: Vec2) -> TestColor {
  (x, y) = pixel_of(tab, at)
  tab.color_at(css("canvas"), x, y)
}

// The colors at the points of a small grid.
pub fn colors_around(tab: BrowserTab, at: Vec2, radius: F32) -> List<TestColor> {
  (left, top) = pixel_of(tab, at - radius)
  (right, bottom) = pixel_of(tab, at + radius)
  List.filled_by(144, k => {
    (across, down) = (F64(k % 12) / 11, F64(k / 12) / 11)
    tab.color_at(css("canvas"), left + (right - left) * across, top + (bottom - top) * down)
  })
}

pub fn is_ringed(tab: BrowserTab, pond: Place) -> Bool {
  List
    .filled_by(8, k => basin_of(pond).point(F32(k) * 0.13, marks.ring_share))
    .any(at => is_orange(color_of(tab, at)))
}

pub fn ringed_ponds(tab: BrowserTab) -> List<Place> {
  places.ponds.filter(pond => is_ringed(tab, pond))
}

pub fn click_on(tab: BrowserTab, at: Vec2) {
  (x, y) = pixel_of(tab, at)
  tab.point_at(css("canvas"), x, y)
  tab.pointer_down()
  tab.pointer_up()
  wait(500ms)
}

pub fn tap_on(tab: BrowserTab, at: Vec2) {
  (x, y) = pixel_of(tab, at)
  tab.finger_down(css("canvas"), x, y)
  tab.finger_up()
}

pub fn encloses(outer: BoundingBox, inner: BoundingBox) -> Bool {
  outer.x <= inner.x <= outer.x + outer.width - inner.width
    and outer.y <= inner.y <= outer.y + outer.height - inner.height
}

pub fn is_water(color: TestColor) -> Bool { color.b > color.r + 15 }
pub fn is_green(color: TestColor) -> Bool { color.g > color.r and color.g > color.b + 15 }
pub fn is_earth(color: TestColor) -> Bool { color.r > color.g > color.b }
pub fn is_gold(color: TestColor) -> Bool { color.r > 130 and color.r > color.b + 40 }
pub fn is_silver(color: TestColor) -> Bool { color.r > 165 and color.b >= color.r }

pub fn is_mint(color: TestColor) -> Bool {
  color.g > 160 and color.g > color.r + 45 and color.g > color.b + 8
}

pub fn is_basalt(color: TestColor) -> Bool {
  color.g < 130 and -4 < color.g - color.r < 12 and color.b > color.g
}

pub fn is_orange(color: TestColor) -> Bool { color.r > 230 and color.g < 170 and color.b < 90 }
pub fn is_chalk(color: TestColor) -> Bool { color.r > 200 and color.g > 200 }
