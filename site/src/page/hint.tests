// What a tap on the caption does.
import shading { vec2 }
import test_tabs { BrowserTab, css }
import ../life/shapes { curves }
import ../looking { pixel_of }
import ../playing { click_on, has_loads, moon_site, open_on_touch_screen, tap_on }
import ../rules/places { RouteId, route_between }

with test_tabs

const sedge_site = curves[route_between(:sedge, :sea)].point(0.5)
const pond = shapes.basin_of(:swamp).center

// The point is measured from the window's corner.
fn tap_at(tab: BrowserTab, x: F64, y: F64) {
  tab.finger_down(css("main"), x, y)
  tab.finger_up()
}

test "taps on the words Tap again leave the choice, and the route that they hide, alone" {
  set_time_limit(2m)
  (width, height) = each((667, 375), (390, 664))
  tab = open_on_touch_screen(width, height)
  tap_on(tab, moon_site)
  words = tab.bounding_box(css(".hint em"))
  for _ in 0..2 { tap_at(tab, words.x + 10, words.y + words.height / 2) }
  expect has_loads(tab, 81) and tab.texts(css(".hint b")) == ["Moon Pond to Heron Pool."]

  tap_on(tab, moon_site)
  expect has_loads(tab, 65)
  tap_on(tab, sedge_site)
  expect tab.has_text(css(".hint"), "Sedge Hollow to the sea. Dry land.")
  tap_on(tab, sedge_site)
  expect has_loads(tab, 49)
}

fn route_at(tab: BrowserTab, x: F64, y: F64) -> RouteId? {
  map = tab.bounding_box(css("canvas"))
  ((left, top), (right, _)) = (pixel_of(tab, vec2(0, 0)), pixel_of(tab, vec2(1, 0)))
  at = vec2(F32(x - map.x - left), F32(y - map.y - top)) / F32(right - left)
  if advice.target_at(at) is some(:route(id, _)) { id } else { none }
}

test "a tap anywhere on the caption is the second tap on the chosen route, or else does nothing" {
  set_time_limit(8m)
  var second_taps = 0, over_other_routes = 0
  for (width, height) in [(667, 375), (390, 664), (568, 320)] {
    tab = open_on_touch_screen(width, height)
    for chosen in [route_between(:heron, :duck), route_between(:sedge, :sea)] {
      for at in [pond, curves[chosen].point(0.5)] { tap_on(tab, at) }
      expect tab.has_text(css(".hint"), places.routes[chosen].title())
      (box, said) = (tab.bounding_box(css(".hint")), tab.texts(css(".hint")))
      for spot in 0..24 {
        x = box.x + 2 + (box.width - 4) * F64(spot % 8) / 7
        y = box.y + 2 + (box.height - 4) * F64(spot / 8) / 2
        tap_at(tab, x, y)
        hidden = route_at(tab, x, y)
        if hidden == chosen {
          second_taps += 1
          expect tab.is_enabled("Undo")
          for button in ["Undo", "Dismiss"] { tab.tap(button) }
          tap_on(tab, curves[chosen].point(0.5))
        } else if hidden is not none {
          over_other_routes += 1
        }

        expect (x, y, tab.texts(css(".hint")), has_loads(tab, 81)) == (x, y, said, true)
      }
    }

    tab.close()
  }

  expect second_taps >= 3 and over_other_routes >= 10
}

test "a finger that lands just inside the caption keeps the choice, and one just outside ends it" {
  set_time_limit(2m)
  tab = open_on_touch_screen(667, 375)
  for side in 0..4 {
    tap_on(tab, moon_site)
    box = tab.bounding_box(css(".hint"))

    // The right side comes last, since a tap beyond it is on "Zoom in".
    (x, y, out_x, out_y) = [
      (box.x, box.y + 10, -1.5, 0.0),
      (box.x + 30, box.y, 0.0, -1.5),
      (box.x + 30, box.y + box.height, 0.0, 1.5),
      (box.x + box.width, box.y + 10, 1.5, 0.0),
    ][side]

    // It slips off the caption before it lifts.
    tab.finger_down(css("main"), x - out_x, y - out_y)
    tab.finger_move(css("main"), x + out_x, y + out_y)
    tab.finger_up()
    expect (side, tab.has_text(css(".hint"), "Moon Pond to Heron Pool")) == (side, true)
    tap_at(tab, x + out_x, y + out_y)
    expect (side, tab.has_text(css(".hint"), "Moon Pond to Heron Pool")) == (side, false)
  }
}

test "a tap on the caption keeps the choice, though a thumb comes down on the panel meanwhile" {
  set_time_limit(2m)
  tab = open_on_touch_screen(667, 375)
  tap_on(tab, moon_site)
  words = tab.bounding_box(css(".hint em"))
  tab.finger_down(css("main"), words.x + 10, words.y + words.height / 2)
  tab.finger_down(css(".almanac h2"), 5, 5, finger: 2)
  for finger in 1..=2 { tab.finger_up(finger: finger) }
  expect tab.texts(css(".hint b")) == ["Moon Pond to Heron Pool."]
}

test "the map under the caption works for a mouse, and for a finger that has chosen nothing" {
  set_time_limit(2m)
  tab = open_on_touch_screen(667, 375)
  is_mouse = each(true, false)
  tap_on(tab, if is_mouse { moon_site } else { pond })
  hidden_site = curves[route_between(:sedge, :sea)].point(0.95)
  (_, y) = pixel_of(tab, hidden_site)
  expect tab.bounding_box(css("canvas")).y + y > tab.bounding_box(css(".hint")).y

  if is_mouse {
    click_on(tab, hidden_site)
  } else {
    for _ in 0..2 { tap_on(tab, hidden_site) }
  }

  tab.focus("Channel: Sedge Hollow to the sea")
  expect has_loads(tab, 65) and tab.has_text(css(".hint"), "Bed at 40 cm")
}
