// Helpers for all of the page's tests. They open it, do what a student does, and read what it says.
import codec
import shading { Vec2 }
import test_tabs { BrowserTab, TestFile, css, open_blank_tab, wait }
import ./life/lesson { Lesson }
import ./life/shapes { curves }
import ./looking { pixel_of }
import ./rules/places { RouteId, moon_link, routes }

const laptop = (1366, 768)
pub const small_window = (1100, 700)

// A tab that has yet to visit the page. It has few frames, which makes a long wait quick.
pub fn new_tab(size: (Int, Int) = laptop, browser: Str = "tab") -> BrowserTab {
  tab = open_blank_tab(browser: browser)
  tab.resize(size.0, size.1)
  tab.set_frame_rate(4)
  tab
}

pub fn open_page(size: (Int, Int) = laptop, browser: Str = "tab") -> BrowserTab {
  tab = new_tab(size: size, browser: browser)
  tab.visit("/")
  tab
}

// No time has passed in the wetland.
pub fn open_paused(size: (Int, Int) = laptop, browser: Str = "tab") -> BrowserTab {
  tab = open_page(size: size, browser: browser)
  tab.click("Pause")
  wait_for_drawing()
  tab
}

// The wetland is paused, and each size is a device of its own, with nothing kept.
pub fn open_on_touch_screen(width: Int, height: Int) -> BrowserTab {
  tab = new_tab(size: (width, height), browser: "{width} by {height}")
  tab.add_touch_screen()
  tab.visit("/")
  tab.tap("Pause")
  wait_for_drawing()
  tab
}

pub fn open_with_gpu() -> BrowserTab {
  tab = new_tab(size: small_window)
  tab.add_gpu()
  tab.visit("/")
  wait_for_drawing()
  tab
}

// This is two frames.
pub fn wait_for_drawing() { wait(500ms) }

pub fn resize(tab: BrowserTab, width: Int, height: Int) {
  tab.resize(width, height)
  wait_for_drawing()
}

pub fn run_fast(tab: BrowserTab, time: Duration) {
  tab.click("Fast")
  wait(time)
  tab.click("Pause")
}

pub fn run_until(tab: BrowserTab, date: Str) {
  tab.click("Fast")
  while not tab.is_visible(date) { wait(250ms) }
  tab.click("Pause")
}

// Passes this much of the world's time without drawing, which is slow in a test, and then pauses.
pub fn skip(tab: BrowserTab, time: Duration) {
  tab.set_gpu_drawing(false)
  run_fast(tab, time / 6)
  tab.set_gpu_drawing(true)
  wait_for_drawing()
}

pub fn clear_wetland(tab: BrowserTab) {
  for button in ["Start again", "Clear the wetland"] { tab.click(button) }
}

pub fn button_for(tool: Str, id: RouteId) -> Text { "{tool}: {routes[id].title()}" }

// Works on a route by the keyboard alone, with a tool that's already in hand.
pub fn enter_on(tab: BrowserTab, tool: Str, id: RouteId) {
  tab.press_in(button_for(tool, id), "enter")
}

pub fn use(tab: BrowserTab, tool: Str, id: RouteId) {
  tab.click(tool)
  enter_on(tab, tool, id)
}

pub const moon_site: Vec2 = curves[moon_link].point(0.5)

pub fn point_to(tab: BrowserTab, at: Vec2) {
  (x, y) = pixel_of(tab, at)
  tab.point_at(css("canvas"), x, y)
}

// Points the mouse at a route's button, which is on the route however the map is zoomed.
pub fn point_to_route(tab: BrowserTab, id: RouteId) {
  (site, map) = (tab.bounding_box(css("#route-{id}")), tab.bounding_box(css("canvas")))
  tab.point_at(css("canvas"), site.x + site.width / 2 - map.x, site.y + site.height / 2 - map.y)
}

// Clicks whatever is under the mouse by now.
pub fn click_here(tab: BrowserTab) {
  tab.pointer_down()
  tab.pointer_up()
}

pub fn click_on(tab: BrowserTab, at: Vec2) {
  point_to(tab, at)
  click_here(tab)
}

pub fn tap_on(tab: BrowserTab, at: Vec2) {
  (x, y) = pixel_of(tab, at)
  tab.finger_down(css("canvas"), x, y)
  tab.finger_up()
}

pub const name_field = css("dialog input")

pub fn save_copy(tab: BrowserTab, name: Str) -> TestFile {
  count = tab.downloads().size
  tab.click("Save a copy")
  tab.type(name_field, name)
  tab.press("enter")
  [file] = tab.downloads()[count..] else panic("there should be one more download")
  file
}

pub fn choose_file(tab: BrowserTab, contents: [u8]) {
  tab.add_file("chosen.eels", "application/octet-stream", contents)
  tab.type(css("input[type=file]"), "chosen.eels")
}

pub fn open_and_accept(tab: BrowserTab, contents: [u8]) {
  choose_file(tab, contents)
  tab.click("Replace")
}

pub const not_kept_warning = "This wetland isn't being saved. Save a copy to keep it."

pub fn has_loads(tab: BrowserTab, loads: Int) -> Bool {
  tab.is_visible("{loads} loads of stone left")
}

pub fn is_paused(tab: BrowserTab) -> Bool { tab.attribute("Pause", "aria-pressed") == "true" }

// The newest comes first.
pub fn toasts_in(tab: BrowserTab) -> List<Text> {
  tab.texts(css(".toast")).map(toast => toast.replace(" ×", ""))
}

pub fn is_moon_pond_marked(tab: BrowserTab) -> Bool {
  tab.texts(css(".marked")).has("Moon Pond is cut off")
}

pub fn caption(tab: BrowserTab) -> Text { tab.texts(css(".hint")).join("") }

pub fn kept_lesson(tab: BrowserTab) -> Lesson {
  [key] = tab.stored_keys(:local) else panic("there should be one wetland")
  saved = codec.from_base64(tab.stored(:local, key) else "") else panic("it isn't base64")
  Lesson.from_bytes(saved) else panic("it can't be read")
}

pub fn yearbook_cells(tab: BrowserTab) -> List<Text> {
  tab.click("Yearbook")
  cells = tab.texts(css("tbody td"))
  tab.click("Close")
  cells
}

// The panel, the yearbook, and the caption of each pond and route.
pub fn all_numbers(tab: BrowserTab) -> List<Text> {
  tab.click("Channel")
  sites = places.ponds.map(pond => "Look at {pond.title}")
    + List.filled_by(routes.size, id => button_for("Channel", id))
  var numbers = tab.texts(css(".panel section")) + yearbook_cells(tab)
  for site in sites {
    tab.focus(site)
    numbers.append(tab.texts(css(".hint")))
  }

  numbers
}
