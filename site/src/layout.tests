// How the map and the panel share windows of different shapes.
import shading { vec2 }
import test_tabs { BoundingBox, BrowserTab, css, role }
import ./life/shapes { basin_of }
import ./looking { color_of, colors_around, encloses, is_chalk, is_water, pixel_of }
import ./playing {
  click_on, enter_on, moon_site, open_on_touch_screen, open_paused, open_with_gpu, resize, use,
  wait_for_drawing,
}
import ./rules/places { Place, lava_link, moon_link, route_between }

with test_tabs

// A small map shrinks the warnings to nothing and keeps their text, so this goes by their size.
fn is_warning_readable(tab: BrowserTab, warning: Str) -> Bool {
  label = tab.bounding_box(css(".marked", text: warning))
  label.width > F64(warning.size) * 4 and encloses(tab.bounding_box(css("canvas")), label)
}

test "on an upright tablet the map is as wide as the window, and its warnings can be read" {
  set_time_limit(2m)
  tab = open_paused(size: (768, 1024))
  expect is_warning_readable(tab, "Reed Pond will be cut off")
  expect tab.bounding_box(css("canvas")).width == 768
}

test "a tablet that's turned upright shows every pond, and a click on a dotted line cuts it" {
  set_time_limit(8m)
  tab = open_with_gpu()
  resize(tab, 768, 1024)
  expect places.ponds.count(pond => colors_around(tab, basin_of(pond).center, 3).any(is_water))
    == 11

  expect colors_around(tab, moon_site, 1).any(is_chalk) and not is_water(color_of(tab, moon_site))
  click_on(tab, moon_site)
  wait_for_drawing()
  expect is_water(color_of(tab, moon_site)) and tab.is_visible("65 loads of stone left")
}

test "in any upright window wider than a phone's, the wetland fills the width above the panel" {
  set_time_limit(8m)
  tab = open_paused()
  for width in [761, 768, 800, 834, 912, 1024, 1200] {
    for percent in [100, 120, 133, 160, 200] {
      height = width * percent / 100
      resize(tab, width, height)
      (map, panel) = (tab.bounding_box(css("canvas")), tab.bounding_box(css(".panel")))
      expect map.width == F64(width) and panel.y >= map.y + map.height

      // Little of the picture is empty land or sea.
      (left, top) = pixel_of(tab, vec2(0, 0))
      expect left < map.width / 10 and top < map.height / 10
      expect tab.texts(css(".marked")).count(warning => is_warning_readable(tab, warning)) == 5

      // The map leaves room to build without scrolling.
      expect panel.y + panel.height <= F64(height)
      expect encloses(panel, tab.bounding_box(css(".setting")))
    }
  }
}

test "in a wide window the panel is beside the map" {
  set_time_limit(2m)
  tab = open_paused(size: (each(1024, 1366), 768))
  (map, panel) = (tab.bounding_box(css("canvas")), tab.bounding_box(css(".panel")))
  expect panel.x == map.x + map.width and panel.y == map.y
  expect is_warning_readable(tab, "Reed Pond will be cut off")
}

test "Sedge Hollow's warning isn't cut short by the edge of a tablet" {
  set_time_limit(2m)
  tab = open_paused(size: (1024, 768))
  use(tab, "Wall", route_between(:sedge, :lagoon))
  expect is_warning_readable(tab, "Sedge Hollow will be cut off")
}

// Each pond's label is then as long as it can be.
fn leave_every_pond_to_be_cut_off(tab: BrowserTab) {
  tab.type("Height of the bed", "100")
  enter_on(tab, "Channel", moon_link)
  tab.click("Wall")
  tab.type("Height of the wall", "50")
  for id, route in places.routes {
    if route.creek is some(bed) and bed < 50 { enter_on(tab, "Wall", id) }
  }

  expect tab.texts(css(".marked")) == places.ponds.map(pond => "{pond.title} will be cut off")
}

test "from a phone to a wide screen, every pond's label is on the map, and clear of the others" {
  set_time_limit(8m)
  tab = open_paused()
  leave_every_pond_to_be_cut_off(tab)
  for width in 320..=1400 by 45 {
    for height in [600, 768, 1280] {
      resize(tab, width, height)
      (map, labels) = (tab.bounding_box(css("canvas")), tab.bounding_boxes(css(".marked")))
      expect (width, height, labels.count(label => encloses(map, label))) == (width, height, 11)
      expect labels.all(label => labels.count(other => other.overlaps(label)) == 1)
    }
  }
}

const orange_key = "Orange ponds will be cut off before the next rain."

fn is_key_in_view(tab: BrowserTab, width: Int, height: Int) -> Bool {
  window = BoundingBox { x: 0, y: 0, width: F64(width), height: F64(height) }
  tab.is_visible(orange_key) and encloses(window, tab.bounding_box(css("p", text: orange_key)))
}

test "a phone says what orange means, either way up, and a wide window leaves that to the labels" {
  set_time_limit(2m)
  (width, height) = each((390, 800), (667, 375), (1366, 768))
  tab = open_paused(size: (width, height))
  expect is_key_in_view(tab, width, height) == (width < 1366)
  expect is_warning_readable(tab, "Reed Pond will be cut off") == (width == 1366)
}

test "the key goes when the labels get their words back, or no pond is marked" {
  set_time_limit(2m)
  tab = open_paused(size: (390, 800))
  tab.click("Zoom in")
  expect not tab.is_visible(orange_key)
  tab.click("Show all")
  for pond in [Place.reed, :lava, :spring, :moon, :duck] {
    expect tab.is_visible(orange_key)
    exit = places.routes.find_where(route => route.from == pond) else panic("it has no route")
    enter_on(tab, "Channel", exit)
  }

  expect tab.count(css(".marked")) == 0 and not tab.is_visible(orange_key)
}

// A pond's lobes and its ring reach less than a third beyond its radius.
fn pond_boxes(tab: BrowserTab) -> List<BoundingBox> {
  map = tab.bounding_box(css("canvas"))
  places.ponds.map(pond => {
    (center, reach) = (basin_of(pond).center, basin_of(pond).radius * 4 / 3)
    ((left, top), (right, bottom)) = (pixel_of(tab, center - reach), pixel_of(tab, center + reach))
    BoundingBox { x: map.x + left, y: map.y + top, width: right - left, height: bottom - top }
  })
}

test "in any window, either the labels or a key that covers nothing says what orange means" {
  set_time_limit(8m)
  tab = open_paused()
  for width in [320, 390, 568, 611, 612, 667, 761, 844, 941, 942, 1200] {
    for height in [320, 375, 530, 600, 800] {
      resize(tab, width, height)

      // The key has to stay in view while the panel is scrolled.
      tab.scroll_by(css(".panel"), 0, if height == 375 or height == 800 { 2000 } else { -2000 })
      has_words = tab.bounding_box(css(".marked span", text: "is cut off")).width > 0
      expect (width, height, is_key_in_view(tab, width, height)) == (width, height, not has_words)
      if has_words { continue }
      key = tab.bounding_box(css("p", text: orange_key))
      expect not (pond_boxes(tab) + tab.bounding_boxes(css(".labels li"))).any(
        box => box.overlaps(key)
      )
    }
  }
}

fn are_labels_apart(tab: BrowserTab) -> Bool {
  labels = tab.bounding_boxes(css(".labels li"))
  labels.size == 11 and labels.all(label => labels.count(other => other.overlaps(label)) == 1)
}

test "a phone's labels are apart either way up, and held sideways it has the panel beside the map" {
  set_time_limit(2m)
  (width, height) = each((390, 800), (667, 375), (844, 390))
  tab = open_paused(size: (width, height))
  expect are_labels_apart(tab)
  (map, panel) = (tab.bounding_box(css("canvas")), tab.bounding_box(css(".panel")))
  expect (panel.x == map.x + map.width and panel.y == map.y) == (width > height)
}

test "in any short, wide window, the labels are apart and the panel has room beside the map" {
  set_time_limit(8m)
  tab = open_paused()
  leave_every_pond_to_be_cut_off(tab)
  for width in [568, 600, 640, 667, 740, 760, 761, 844, 932] {
    for height in [320, 360, 375, 430, 560] {
      resize(tab, width, height)
      expect (width, height, are_labels_apart(tab)) == (width, height, true)
      (map, panel) = (tab.bounding_box(css("canvas")), tab.bounding_box(css(".panel")))
      expect tab.bounding_boxes(css(".labels li")).all(label => encloses(map, label))
      expect panel.x == map.x + map.width and panel.y == map.y and panel.height > 200
      expect panel.x + panel.width == F64(width) and not tab.overflows_horizontally(css(".panel"))
    }
  }
}

fn is_in_window(tab: BrowserTab, target: Str, width: Int, height: Int) -> Bool {
  encloses(
    BoundingBox { x: 0, y: 0, width: F64(width), height: F64(height) },
    tab.bounding_box(target),
  )
}

test "in any window, Tab reaches both commands for copies, clear of a warning that leaves the map be" {
  set_time_limit(8m)
  tab = open_paused()
  sizes = [
    (320, 600), (390, 800), (568, 320), (667, 375), (761, 320), (932, 430), (768, 1024),
    (1024, 600), (1400, 900),
  ]
  for (width, height) in sizes {
    resize(tab, width, height)
    var maps = List<BoundingBox>()
    for is_full in [false, true] {
      tab.set_storage_full(is_full)
      tab.click("Pause")
      maps.push(tab.bounding_box(css("canvas")))
      tab.focus("Height of the bed")
      for command in ["Save a copy", "Open a copy"] {
        tab.press("tab")
        expect tab.is_focused(command) and is_in_window(tab, command, width, height)
        if not is_full { continue }
        expect is_in_window(tab, css(".not-kept"), width, height)
        expect not tab.bounding_box(css(".notices")).overlaps(tab.bounding_box(command))
      }
    }

    expect maps[0] == maps[1] and not tab.overflows_horizontally(css(".panel"))
    tab.press_in("Save a copy", "enter")
    expect is_in_window(tab, "Save", width, height)
    tab.press("escape")
  }
}

fn is_bar_clear(tab: BrowserTab) -> Bool {
  messages = tab.bounding_boxes(css(".toasts, .toast"))
  tab.bounding_boxes(css(".bar button"))
    .all(button => not messages.any(box => box.overlaps(button)))
}

test "on a phone either way up, the whole top bar can be seen and tapped during the welcome" {
  set_time_limit(2m)
  (width, height) = each((390, 800), (667, 375))
  tab = open_paused(size: (width, height))
  tab.reload()
  expect is_bar_clear(tab)
  for button in ["Play", "Fast", "Pause", role(:button, "Rains"), "Trails now"] {
    tab.tap(button)
    expect tab.attribute(button, "aria-pressed") == "true"
    expect is_in_window(tab, button, width, height)
  }

  for button in ["Yearbook", "About", "Start again"] {
    tab.tap(button)
    expect tab.count(css("dialog[open]")) == 1 and is_bar_clear(tab)
    tab.press("escape")
  }

  expect tab.has_text(css(".toast"), "Welcome back")
    and is_in_window(tab, css(".toast"), width, height)
}

test "in any window, three messages are in view and leave the top bar's buttons clear" {
  set_time_limit(8m)
  tab = open_paused()
  for width in [320, 390, 480, 568, 667, 760, 761, 932, 1024, 1200, 1400] {
    for height in [320, 375, 600, 1024] {
      if width < 568 and height < 600 { continue }
      tab.resize(width, height)
      for link in [moon_link, lava_link, route_between(:frog, :reed)] {
        enter_on(tab, "Channel", link)
        tab.press("ctrl+z")
      }

      wait_for_drawing()
      expect (width, height, tab.count(css(".toast")), is_bar_clear(tab))
        == (width, height, 3, true)
      expect is_in_window(tab, css(".toasts"), width, height)
    }
  }
}

test "on a touch screen, Undo fits in Build, and stands well clear of the tools" {
  set_time_limit(4m)
  tab = open_on_touch_screen(320, 600)
  for (width, height) in [(320, 600), (390, 800), (568, 320), (667, 375), (768, 1024)] {
    tab.resize(width, height)
    enter_on(tab, "Channel", moon_link)
    tab.focus("Undo")
    undo = tab.bounding_box("Undo")
    expect is_in_window(tab, "Undo", width, height)
      and not tab.overflows_horizontally(css(".panel"))
    expect undo.y + undo.height + 6 < tab.bounding_box(css(".tools")).y
    tab.tap("Undo")
    expect tab.is_visible("81 loads of stone left")
  }
}
