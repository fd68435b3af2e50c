// What a tap on the caption does.
import test_tabs { BrowserTab, css }
import ../life/shapes { curves }
import ../looking { open_on_touch_screen, tap_on }
import ../rules/places { route_between }
import ./keeping { has_loads }

with test_tabs

const moon_site = curves[route_between(:moon, :heron)].point(0.5)
const sedge_site = curves[route_between(:sedge, :sea)].point(0.5)

// The point is measured from the window's corner.
fn tap_at(tab: BrowserTab, x: F64, y: F64) {
  tab.finger_down(css("main"), x, y)
  tab.finger_up()
}

test "taps on the words Tap again leave the choice, and the route that they hide, alone" {
  set_time_limit(2m)
  (width, height) = each((667, 375), (390, 664))
  tab = open_on_touch_screen(width, height)
  tap_on(tab, moon_site)
  words = tab.bounding_box(css(".hint em"))
  for _ in 0..2 { tap_at(tab, words.x + 10, words.y + words.height / 2) }
  expect has_loads(tab, 81) and tab.texts(css(".hint b")) == ["Moon Pond to Heron Pool."]

  tap_on(tab, moon_site)
  expect has_loads(tab, 65)
  tap_on(tab, sedge_site)
  expect tab.has_text(css(".hint"), "Sedge Hollow to the sea. Dry land.")
  tap_on(tab, sedge_site)
  expect has_loads(tab, 49)
}
