// How the map and the panel share windows of different shapes.
import test_tabs { BoundingBox, BrowserTab, css, open_tab, wait }

with test_tabs

fn open_at(width: Int, height: Int) -> BrowserTab {
  tab = open_tab("/")
  tab.set_frame_rate(4)
  tab.resize(width, height)
  wait(500ms)
  tab
}

fn encloses(outer: BoundingBox, inner: BoundingBox) -> Bool {
  outer.x <= inner.x <= outer.x + outer.width - inner.width
    and outer.y <= inner.y <= outer.y + outer.height - inner.height
}

// A small map shrinks the warnings to nothing and keeps their text, so this goes by their size.
fn is_warning_readable(tab: BrowserTab, warning: Str) -> Bool {
  label = tab.bounding_box(css(".marked", text: warning))
  label.width > F64(warning.size) * 4 and encloses(tab.bounding_box(css("canvas")), label)
}

test "on an upright tablet the map is as wide as the window, and its warnings can be read" {
  set_time_limit(2m)
  tab = open_at(768, 1024)
  expect is_warning_readable(tab, "Reed Pond will be cut off")
  expect tab.bounding_box(css("canvas")).width == 768
}
