// Helpers for tests that look at the picture.
import shading { Vec2 }
import test_tabs { BoundingBox, BrowserTab, TestColor, css }
import ./draw/marks
import ./life/shapes { basin_of, map_size }
import ./rules/places { Place }

// This is worked out apart from the page's own camera, so as to check it.
pub fn pixel_of(tab: BrowserTab, at: Vec2) -> (F64, F64) {
  box = tab.bounding_box(css("canvas"))
  scale = min(box.width / F64(map_size.x), box.height / F64(map_size.y))
  away = (at - map_size / 2).to_f64() * scale
  (box.width / 2 + away.x, box.height / 2 + away.y)
}

pub fn color_of(tab: BrowserTab, at: Vec2) -> TestColor {
  (x, y) = pixel_of(tab, at)
  tab.color_at(css("canvas"), x, y)
}

// The colors at the points of a small grid.
pub fn colors_around(tab: BrowserTab, at: Vec2, radius: F32) -> List<TestColor> {
  (left, top) = pixel_of(tab, at - radius)
  (right, bottom) = pixel_of(tab, at + radius)
  List.filled_by(144, k => {
    (across, down) = (F64(k % 12) / 11, F64(k / 12) / 11)
    tab.color_at(css("canvas"), left + (right - left) * across, top + (bottom - top) * down)
  })
}

pub fn is_ringed(tab: BrowserTab, pond: Place) -> Bool {
  List
    .filled_by(8, k => basin_of(pond).point(F32(k) * 0.13, marks.ring_share))
    .any(at => is_orange(color_of(tab, at)))
}

pub fn ringed_ponds(tab: BrowserTab) -> List<Place> {
  places.ponds.filter(pond => is_ringed(tab, pond))
}

pub fn encloses(outer: BoundingBox, inner: BoundingBox) -> Bool {
  outer.x <= inner.x <= outer.x + outer.width - inner.width
    and outer.y <= inner.y <= outer.y + outer.height - inner.height
}

pub fn is_water(color: TestColor) -> Bool { color.b > color.r + 15 }
pub fn is_green(color: TestColor) -> Bool { color.g > color.r and color.g > color.b + 15 }
pub fn is_earth(color: TestColor) -> Bool { color.r > color.g > color.b }
pub fn is_gold(color: TestColor) -> Bool { color.r > 130 and color.r > color.b + 40 }
pub fn is_silver(color: TestColor) -> Bool { color.r > 165 and color.b >= color.r }

pub fn is_mint(color: TestColor) -> Bool {
  color.g > 160 and color.g > color.r + 45 and color.g > color.b + 8
}

pub fn is_basalt(color: TestColor) -> Bool {
  color.g < 130 and -4 < color.g - color.r < 12 and color.b > color.g
}

pub fn is_orange(color: TestColor) -> Bool { color.r > 230 and color.g < 170 and color.b < 90 }
pub fn is_chalk(color: TestColor) -> Bool { color.r > 200 and color.g > 200 }
