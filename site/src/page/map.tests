// What the pointer and the keyboard can do on the map.
import random
import shading { Vec2, vec2 }
import test_tabs { BrowserTab, css, wait }
import ../life/jobs { Job, Piece }
import ../life/shapes { basin_of, curves, sill_along, trap_along }
import ../life/world { World }
import ../looking { encloses, pixel_of }
import ../playing {
  button_for, caption, click_here, click_on, enter_on, has_loads, kept_lesson, moon_site,
  open_paused, point_to, point_to_route, resize, run_fast, small_window, tap_on, use,
}
import ../rules/places { lagoon_mouth, lava_link, moon_link, route_between, trapped_creek }

with test_tabs

test "a right click on a dotted line cuts no channel" {
  set_time_limit(2m)
  tab = open_paused()
  point_to(tab, moon_site)
  expect tab.is_visible("Dry land.")
  tab.right_click(css("canvas"))
  expect tab.is_visible("81 loads of stone left")
  click_on(tab, moon_site)
  expect tab.is_visible("65 loads of stone left")
}

test "two taps on a dotted line cut a channel, though the finger wobbles" {
  set_time_limit(2m)
  tab = open_paused()
  (x, y) = pixel_of(tab, moon_site)
  for stone in [81, 65] {
    tab.finger_down(css("canvas"), x, y)
    tab.finger_move(css("canvas"), x + 2, y)
    tab.finger_up()
    expect tab.is_visible("{stone} loads of stone left")
  }
}

test "a first tap only reads a route, and a second does what the caption said" {
  set_time_limit(2m)
  tab = open_paused()
  tap_on(tab, curves[lava_link].point(0.5))
  expect tab.is_visible("81 loads of stone left") and caption(tab).contains("Bed at 130 cm")
  expect tab.is_visible("Tap again to cut it to 40 cm, which leaves 72 loads of stone.")

  tap_on(tab, moon_site)
  expect tab.is_visible("81 loads of stone left")
  tab.type("Height of the bed", "60")
  expect tab.is_visible("Tap again to cut it to 60 cm, which leaves 67 loads of stone.")
  tap_on(tab, moon_site)
  expect tab.is_visible("67 loads of stone left")
  tab.type("Height of the bed", "40")
  tap_on(tab, moon_site)
  expect tab.is_visible("67 loads of stone left")
}

const starting_trap: Vec2 = curves[trapped_creek].point(trap_along)

test "a tap on a trap, to see its catch, leaves its weave alone" {
  set_time_limit(2m)
  tab = open_paused()
  tab.click("Trap")
  tap_on(tab, starting_trap)
  expect tab.is_visible("Bed at 10 cm, open now. Its 45 mm trap holds 3 of 24.")
  expect tab.is_visible("Tap again to set a trap with 40 mm gaps.")
}

test "a trap is removed by two taps with no other between them, or by one click" {
  set_time_limit(2m)
  tab = open_paused()
  tab.click("Remove")
  if each(true, false) {
    for at in [starting_trap, basin_of(:swamp).center, starting_trap] { tap_on(tab, at) }
    expect tab.is_visible("Bed at 10 cm, open now. Its 45 mm trap holds 3 of 24.")
    tap_on(tab, starting_trap)
  } else {
    click_on(tab, starting_trap)
  }

  point_to(tab, starting_trap)
  expect caption(tab) == "Great Swamp to Tea-tree Lagoon. Bed at 10 cm, open now."
}

type Gesture = hover | right_click | drag | wheel | finger_drag | two_fingers | broken_touch

fn make_gesture(tab: BrowserTab, gesture: Gesture, at: Vec2) {
  (map, (x, y)) = (css("canvas"), pixel_of(tab, at))
  if gesture is :hover | :right_click | :drag | :wheel { point_to(tab, at) }
  match gesture {
    :hover => wait(1s)
    :right_click => tab.right_click(map)
    :drag => {
      tab.pointer_down()
      tab.point_at(map, x + 40, y)
      tab.point_at(map, x, y)
      tab.pointer_up()
    }
    :wheel => tab.scroll_by(map, 0, 100)
    :finger_drag => {
      tab.finger_down(map, x + 40, y)
      tab.finger_move(map, x, y)
      tab.finger_up()
    }
    :two_fingers => {
      for finger in 1..=2 { tab.finger_down(map, x, y + F64(finger), finger: finger) }
      for finger in 1..=2 { tab.finger_up(finger: finger) }
    }
    :broken_touch => {
      tab.finger_down(map, x, y)
      tab.cancel_touch()
    }
  }
}

fn caption_at(tab: BrowserTab, at: Vec2) -> Text {
  point_to(tab, at)
  caption(tab)
}

// Each tool has work to do on this creek, and the caption gives its bed, its wall and its trap.
test "with any tool, a click changes a route, and no other gesture does" {
  set_time_limit(4m)
  tab = open_paused()
  site = curves[trapped_creek].point(0.5)
  tab.type("Height of the bed", "0")
  for tool in ["Channel", "Wall", "Trap", "Remove"] {
    tab.click(tool)
    before = caption_at(tab, site)
    for gesture in Gesture.all {
      make_gesture(tab, gesture, site)
      expect (gesture, caption_at(tab, site)) == (gesture, before)
    }

    click_on(tab, site)
    expect caption_at(tab, site) != before
  }
}

// The job that a caption offers after these words, if it has them.
fn job_offered(said: Str, words: Str) -> Job? {
  (_, offer) = said.cut_text(words)
  match (try offer).split(' ').list() {
    ["cut", "it", "to", bed, ..] => :cut(try bed.to_int())
    ["wall", "it", "up", "to", top, ..] => :wall(try top.to_int())
    ["set", "a", "trap", "with", weave, ..] => :trap(try weave.to_int())
    ["remove", "the", piece] => :remove(try Piece.from_name(try piece.strip_suffix(".")))
    else => panic("the caption offers no known job")
  }
}

const open_land: Vec2 = vec2(98, 118)

// Taps the starting trap with Remove, before and after something else is done.
fn is_choice_kept(tab: BrowserTab, interrupt: fn()) -> Bool {
  tab.tap("Remove")
  tap_on(tab, open_land)
  tap_on(tab, starting_trap)
  expect tab.is_visible("Tap again to remove the trap.")
  interrupt()
  is_kept = tab.is_visible("Tap again to remove the trap.")
  tap_on(tab, starting_trap)
  expect caption(tab).contains("mm trap holds") == not is_kept
  is_kept
}

test "a choice ends with a tap elsewhere, a drag, a pinch, a zoom, an undo or a new start" {
  set_time_limit(4m)
  tab = open_paused()
  for at in [open_land, basin_of(:swamp).center, curves[lava_link].point(0.5)] {
    expect not is_choice_kept(tab, () => tap_on(tab, at))
    expect not is_choice_kept(tab, () => click_on(tab, at))
  }

  for gesture in [Gesture.finger_drag, :two_fingers, :wheel] {
    expect not is_choice_kept(tab, () => make_gesture(tab, gesture, starting_trap))
  }

  expect not is_choice_kept(tab, () => {
    for button in ["Zoom in", "Show all"] { tab.tap(button) }
  })

  enter_on(tab, "Remove", route_between(:reed, :lagoon))
  expect not is_choice_kept(tab, () => tab.tap("Undo"))

  expect not is_choice_kept(tab, () => {
    for button in ["Start again", "Clear the wetland"] { tab.tap(button) }
  })
}

test "a choice outlasts a change of tool, and a mouse or a focus that leaves the map" {
  set_time_limit(2m)
  tab = open_paused()
  tab.focus("Look at Moon Pond")
  point_to(tab, open_land)
  tap_on(tab, starting_trap)
  tab.click("Wall")
  expect tab.is_visible("Tap again to wall it up to 120 cm, which leaves 70 loads of stone.")
  expect is_choice_kept(tab, () => {
    for tool in ["Trap", "Remove"] { tab.tap(tool) }
  })
}

test "a second tap removes the wall that the caption named, though it lands on the trap" {
  set_time_limit(2m)
  tab = open_paused()
  tab.click("Wall")
  click_on(tab, starting_trap)
  tab.click("Remove")
  tap_on(tab, curves[trapped_creek].point(sill_along))
  expect tab.is_visible("Tap again to remove the wall.")
  tap_on(tab, starting_trap)
  point_to(tab, starting_trap)
  expect tab.is_visible("Bed at 10 cm, open now. Its 45 mm trap holds 3 of 24.")
}

// `model` is only ever changed as a caption has just promised, and the page has to agree with it.
test "whatever fingers, a mouse and keys do, a route changes only as its caption had said" {
  set_time_limit(8m)
  tab = open_paused()
  var model = World.for_class(), rng = random.new(each(0..2)), jobs_by_finger = 0
  ids = [trapped_creek, moon_link]
  for _ in 0..150 {
    id = ids[Int(rng.chance(0.2))]
    (title, at) = (routes[id].title(), curves[id].point(if rng.chance(0.5) { 0.42 } else { 0.58 }))
    elsewhere = if rng.chance(0.5) { open_land } else { basin_of(:swamp).center }
    match rng.below(16) {
      0 => tap_on(tab, elsewhere)
      1 => click_on(tab, elsewhere)
      2 => make_gesture(tab, Gesture.all[rng.below(Gesture.all.size)], at)
      3 => tab.focus(css("#route-{id}"))
      4 | 5 | 6 => tab.tap(tools.Tool.all[rng.below(4)].title)
      7 => if tab.count(css(".setting input")) == 1 {
        tab.type(css(".setting input"), "{rng.between(1, 5) * 10}")
      }
      8 => {
        point_to(tab, at)
        if job_offered(caption(tab), "Click to ") is some(job) { model.work(id, job) }
        click_on(tab, at)
      }
      else => {
        said = caption(tab)
        if said.starts_with(title) and job_offered(said, "Tap again to ") is some(job) {
          model.work(id, job)
          jobs_by_finger += 1
        }

        tap_on(tab, at)
      }
    }

    expect tab.is_visible("{model.works.stone_left} loads of stone left")
    for shown in ids.filter(other => caption(tab).starts_with(routes[other].title())) {
      expect tab.texts(css(".hint span")) == [advice.about_route(model, shown)]
    }
  }

  expect jobs_by_finger >= 10
}

// Tabs from the bar through the map, and stops once the caption has these words.
fn tab_to_caption(tab: BrowserTab, words: Str) -> Bool {
  tab.focus("Start again")
  while tab.count(css(".panel :focus")) == 0 {
    tab.press("tab")
    if caption(tab).contains(words) { return true }
  }

  false
}

test "the keyboard can find out how many eels Moon Pond has" {
  set_time_limit(2m)
  expect tab_to_caption(open_paused(), "Moon Pond. It has 0 eels")
}

test "the keyboard can take a wall away, and leave the trap beside it with its eels" {
  set_time_limit(2m)
  tab = open_paused()
  use(tab, "Wall", trapped_creek)
  tab.click("Remove")
  expect tab_to_caption(tab, "holds 3 of 24. Click to remove the wall.")
  tab.press("enter")
  expect tab.is_visible("Bed at 10 cm, open now. Its 45 mm trap holds 3 of 24.")
  expect tab.is_focused("Remove: Great Swamp to Tea-tree Lagoon")
}

fn captions_by_pointer(tab: BrowserTab) -> Set<Text> {
  points = places.ponds.map(pond => basin_of(pond).center)
    + curves.flat_map(curve => [0.4, 0.6].map(along => curve.point(F32(along))))
  Set.of(points.map(at => caption_at(tab, at)))
}

// The caption says all that the map can tell, and what a click would do.
test "with any tool, Tab reaches every caption that the pointer does" {
  set_time_limit(8m)
  tab = open_paused()
  use(tab, "Wall", trapped_creek)
  for tool in ["Channel", "Wall", "Trap", "Remove"] {
    tab.click(tool)
    var unreached = captions_by_pointer(tab)
    expect unreached.size >= places.ponds.size + curves.size
    tab.focus("Start again")
    while tab.count(css(".panel :focus")) == 0 {
      tab.press("tab")
      _ = unreached.swap_remove(caption(tab))
    }

    expect unreached == Set()
  }
}

test "on a map that's zoomed in, the route that the keyboard reaches can be seen" {
  set_time_limit(2m)
  tab = open_paused()
  for _ in 0..2 { tab.click("Zoom in") }
  route = button_for("Channel", moon_link)
  tab.focus(route)
  expect tab.bounding_box(route).overlaps(tab.bounding_box(css("canvas")))
}

test "at every zoom, whatever Tab reaches on the map is wholly in view" {
  set_time_limit(4m)
  tab = open_paused()
  map = tab.bounding_box(css("canvas"))
  for presses in 0..4 {
    if presses > 0 { tab.click("Zoom in") }
    tab.focus("Start again")
    tab.press("tab")
    expect tab.count(css(".map :focus")) == 1
    while tab.count(css(".map :focus")) == 1 {
      expect encloses(map, tab.bounding_box(css(".map :focus")))
      tab.press("tab")
    }
  }

  expect tab.is_disabled("Zoom in")
}

test "in each season, the page sets a trap, cuts a channel, walls it and removes them all" {
  set_time_limit(4m)
  tab = open_paused()
  for season in ["Rains", "Flood", "Ebb", "Dry"] {
    expect tab.is_visible("Year 1 · {season}")
    tab.click("Trap")
    tab.type("Weave", "30")
    enter_on(tab, "Trap", lagoon_mouth)
    expect caption(tab).contains("Its 30 mm trap holds 0 of 24.")
    use(tab, "Channel", moon_link)
    expect tab.is_visible("65 loads of stone left")
    use(tab, "Wall", moon_link)
    expect tab.is_visible("57 loads of stone left")

    tab.click("Remove")
    for _ in 0..2 { enter_on(tab, "Remove", moon_link) }
    enter_on(tab, "Remove", lagoon_mouth)
    expect tab.is_visible("81 loads of stone left") and tab.is_visible("Bed at 0 cm, open now.")
    run_fast(tab, 5s)
  }
}

test "after a zoom by the wheel, the caption names the route that has come under the pointer" {
  set_time_limit(2m)
  tab = open_paused()
  for button in ["Zoom in", "Trap"] { tab.click(button) }
  point_to_route(tab, trapped_creek)
  expect caption(tab).starts_with("Great Swamp to Tea-tree Lagoon.")

  while tab.is_enabled("Show all") { tab.scroll_by(css("canvas"), 0, 100) }
  expect caption(tab).starts_with("Reed Pond to Tea-tree Lagoon.")
  click_here(tab)
  expect caption(tab).starts_with("Reed Pond to Tea-tree Lagoon. Bed at 70 cm, open now. Its 40 mm")
  point_to(tab, starting_trap)
  expect caption(tab).contains("Its 45 mm trap holds")
}

// Each way for the map to move while the mouse stays still. A resize only comes last, since the
// page then goes by where the wheel is turned, which in a test is always the canvas's middle.
type Shift = wheel_in | wheel_out | zoom_key | finger_drag | tab_key | resize

fn Shift.make(self, tab: BrowserTab, edit rng: random.Rng) {
  map = css("canvas")
  match self {
    :wheel_in => tab.scroll_by(map, 0, -300)
    :wheel_out => tab.scroll_by(map, 0, 500)
    :zoom_key =>
      tab.press_in(if tab.is_enabled("Show all") { "Show all" } else { "Zoom in" }, "enter")
    :finger_drag => {
      tab.finger_down(map, 400, 300)
      tab.finger_move(map, F64(rng.between(200, 350)), F64(rng.between(150, 450)))
      tab.finger_up()
    }
    :tab_key => tab.focus(css("#route-{rng.below(curves.size)}"))
    :resize => resize(tab, rng.between(1100, 1400), rng.between(700, 900))
  }
}

// `model` is changed as the caption promises, and the browser has to keep just the same works.
test "however the map moves under a still mouse, a click does what the caption says" {
  set_time_limit(8m)
  tab = open_paused(size: small_window)
  var model = World.for_class(), rng = random.new(each(0..2)), jobs_on_other_routes = 0
  for _ in 0..50 {
    tab.press_in(if model.works.stone_left < 40 { "Remove" } else { "Channel" }, "enter")
    if tab.is_enabled("Zoom in") { tab.press_in("Zoom in", "enter") }
    (x, y) = (F64(rng.between(50, 700)), F64(rng.between(120, 550)))
    tab.point_at(css("canvas"), x, y)
    first = tab.texts(css(".hint b"))
    shifts = [Shift.all[rng.below(Shift.all.size - 1)], Shift.all[rng.below(Shift.all.size)]]
    for shift in shifts { shift.make(tab, edit rng) }

    // Tab takes the caption from the mouse, and a resize may leave it with nothing to say.
    (said, named) = (caption(tab), tab.texts(css(".hint b")))
    if shifts[1] == :tab_key or (shifts[1] == :resize and named.is_empty()) { continue }

    job = job_offered(said, "Click to ")
    id = routes.find_where(route => named == ["{route.title()}."])
    if job is some(offered) and id is some(route) {
      model.work(route, offered)
      jobs_on_other_routes += Int(named != first)
    }

    click_here(tab)
    expect (shifts, tab.texts(css(".hint b"))) == (shifts, named)
    expect kept_lesson(tab).world.works == model.works
    if tab.count(css(".toast")) > 0 { tab.press_in("Dismiss", "enter") }
  }

  expect jobs_on_other_routes >= 3
}

test "the wheel brings the caption to the pointer, though the page hasn't seen that move" {
  set_time_limit(2m)
  tab = open_paused()
  tap_on(tab, starting_trap)
  tab.scroll_by(css("canvas"), 0, -100)
  expect caption(tab).starts_with("Great Swamp. It has")
}

test "a resize takes the caption from the mouse, and leaves a finger's choice alone" {
  set_time_limit(2m)
  tab = open_paused()
  point_to(tab, moon_site)
  expect caption(tab).starts_with("Moon Pond to Heron Pool.")
  resize(tab, 1300, 768)
  expect caption(tab) == "Click a dotted line to cut a channel, or a creek to deepen it."

  tap_on(tab, moon_site)
  resize(tab, 768, 1024)
  expect tab.is_visible("Tap again to cut it to 40 cm, which leaves 65 loads of stone.")
  tap_on(tab, moon_site)
  expect has_loads(tab, 65)
}
