// What the pointer and the keyboard can do on the map.
import shading { Vec2 }
import test_tabs { BrowserTab, css, open_tab, wait }
import ../life/shapes { curves }
import ../looking { click_on, pixel_of }
import ../rules/places { route_between }

with test_tabs

fn open_paused() -> BrowserTab {
  tab = open_tab("/")
  tab.set_frame_rate(4)
  tab.resize(1100, 700)
  tab.click("Pause")
  wait(500ms)
  tab
}

fn point_to(tab: BrowserTab, at: Vec2) {
  (x, y) = pixel_of(tab, at)
  tab.point_at(css("canvas"), x, y)
}

test "a right click on a dotted line cuts no channel" {
  set_time_limit(2m)
  tab = open_paused()
  site = curves[route_between(:moon, :heron)].point(0.5)
  point_to(tab, site)
  expect tab.is_visible("Dry land.")
  tab.right_click(css("canvas"))
  expect tab.is_visible("81 loads of stone left")
  click_on(tab, site)
  expect tab.is_visible("65 loads of stone left")
}
