// What holds for every dialog, as it opens and just after it has closed.
import test_tabs { BrowserTab, css, wait }
import ../life/forgery { aged }
import ../life/lesson { starting_copy }
import ../life/shapes { curves }
import ../looking { encloses }
import ../playing {
  choose_file, click_here, click_on, enter_on, has_loads, moon_site, open_and_accept,
  open_on_touch_screen, open_paused, point_to, save_copy, tap_on, use,
}
import ../rules/places { moon_link, route_between }

with test_tabs

const duck_link = route_between(:heron, :duck)
const duck_site = curves[duck_link].point(0.5)

// The second click goes to whatever is at that spot by then.
fn click_twice(tab: BrowserTab, button: Str) {
  tab.hover(button)
  for _ in 0..2 {
    click_here(tab)
    wait(150ms)
  }
}

test "a double click on Save saves one copy, builds nothing, and leaves the last job to undo" {
  set_time_limit(2m)
  tab = open_paused()
  use(tab, "Channel", moon_link)
  tab.click("Save a copy")
  click_twice(tab, "Save")
  expect tab.downloads().size == 1 and has_loads(tab, 65)
  tab.focus("Channel: Heron Pool to Duck Hole")
  expect tab.is_visible("Dry land.")

  wait(1s)
  tab.click("Undo")
  expect has_loads(tab, 81)
}

test "a double click on Replace, Clear the wetland or Close builds nothing, and a later click does" {
  set_time_limit(2m)
  tab = open_paused()
  button = each("Replace", "Clear the wetland", "Close")
  match button {
    "Replace" => choose_file(tab, starting_copy())
    "Close" => tab.click("About")
    else => tab.click("Start again")
  }

  click_twice(tab, button)
  expect has_loads(tab, 81) and tab.is_disabled("Undo")

  wait(1s)
  click_on(tab, duck_site)
  expect has_loads(tab, 65) and tab.has_text(css(".hint"), "Heron Pool to Duck Hole. Bed at 40 cm")
}

// Each of the page's dialogs and the browser's file chooser, with each way to close it.
const closings: List<(Str, Str)> = [
  ("Yearbook", "Close"), ("Yearbook", "escape"), ("Yearbook", "outside"),
  ("About", "Close"), ("About", "escape"), ("About", "outside"),
  ("Start again", "Clear the wetland"), ("Start again", "Cancel"), ("Start again", "escape"),
  ("Save a copy", "Save"), ("Save a copy", "Cancel"), ("Save a copy", "enter"),
  ("Save a copy", "escape"), ("Save a copy", "outside"),
  ("Open a copy", "Replace"), ("Open a copy", "Cancel"), ("Open a copy", "escape"),
  ("file chooser", "wrong file"), ("file chooser", "no file"),
]

fn open_and_close(tab: BrowserTab, opener: Str, closer: Str) {
  match opener {
    "file chooser" => {}
    "Open a copy" => choose_file(tab, starting_copy())
    else => tab.click(opener)
  }

  // The half second counts from the closing, and not from the opening.
  wait(1s)
  match closer {
    "escape" | "enter" => tab.press(closer)
    "wrong file" => choose_file(tab, "not a copy")
    "no file" => tab.fire_event(css(".row:has(input[type=file])"), "cancel")
    "outside" => {
      tab.point_at(css("dialog[open]"), -10, 10)
      click_here(tab)
    }
    else => tab.click(closer)
  }

  expect tab.count(css("dialog[open]")) == 0
}

// Each way for a pointer to change a route, and the stone that it leaves of 65 loads.
table Press    | loads: Int {
  click_on_map | 49
  taps_on_map  | 49
  click_undo   | 81
  tap_undo     | 81
}

fn Press.make(self, tab: BrowserTab) {
  match self {
    :click_on_map => click_on(tab, duck_site)
    :taps_on_map => for _ in 0..2 { tap_on(tab, duck_site) }
    :click_undo => tab.click("Undo")
    :tap_undo => tab.tap("Undo")
  }
}

test "for just half a second after any dialog closes, in any way, only the keyboard changes a route" {
  set_time_limit(8m)
  tab = open_paused()
  for index, (opener, closer) in closings {
    open_and_close(tab, opener, closer)
    click_on(tab, duck_site)
    expect (opener, closer, has_loads(tab, 81)) == (opener, closer, true)

    enter_on(tab, "Channel", moon_link)
    tab.press_in("Undo", ["enter", "space", "ctrl+z"][index % 3])
    expect has_loads(tab, 81)
    enter_on(tab, "Channel", moon_link)

    wait(490ms)
    for press in Press.all {
      press.make(tab)
      expect (opener, closer, press, has_loads(tab, 65)) == (opener, closer, press, true)
    }

    wait(20ms)
    press = Press.all[index % Press.all.size]
    press.make(tab)
    expect (opener, closer, press, has_loads(tab, press.loads)) == (opener, closer, press, true)

    tab.click("Remove")
    for id in [moon_link, duck_link] { enter_on(tab, "Remove", id) }
    tab.click("Channel")
  }
}

test "a press that begins just after a dialog closes changes nothing, however long it's held" {
  set_time_limit(2m)
  tab = open_paused()
  enter_on(tab, "Channel", moon_link)
  for is_on_map in [true, false] {
    open_and_close(tab, "About", "Close")
    if is_on_map { point_to(tab, duck_site) } else { tab.hover("Undo") }
    tab.pointer_down()
    wait(1s)
    tab.pointer_up()
    expect has_loads(tab, 65)
  }
}

test "a second tap that comes just after a dialog closes leaves the choice for a later one" {
  set_time_limit(2m)
  tab = open_paused()
  open_and_close(tab, "About", "Close")
  for _ in 0..2 {
    wait(100ms)
    tap_on(tab, moon_site)
  }

  expect has_loads(tab, 81)
  expect tab.is_visible("Tap again to cut it to 40 cm, which leaves 65 loads of stone.")
  wait(1s)
  tap_on(tab, moon_site)
  expect has_loads(tab, 65)
}

test "a message isn't a dialog, so a click builds as soon as one is dismissed" {
  set_time_limit(2m)
  tab = open_paused()
  use(tab, "Trap", moon_link)
  for button in ["Channel", "Dismiss"] { tab.click(button) }
  click_on(tab, moon_site)
  expect has_loads(tab, 65)
}

test "in any window, every dialog opens with all of its heading in view" {
  set_time_limit(8m)
  sizes = [(320, 600), (360, 640), (568, 320), (667, 375), (932, 430), (768, 1024), (1366, 768)]
  var hidden = List<(Text, Int, Int)>()
  for (width, height) in sizes {
    tab = open_on_touch_screen(width, height)

    // A long name and many years make the Yearbook as tall as it gets.
    open_and_accept(tab, aged(starting_copy(), 28))
    _ = save_copy(tab, "W".repeat(30))
    for opener in ["Yearbook", "About", "Start again", "Save a copy", "Open a copy"] {
      if opener == "Open a copy" { choose_file(tab, starting_copy()) } else { tab.tap(opener) }
      wait(500ms)
      heading = tab.bounding_box(css("dialog[open] h2"))
      if not [css("dialog[open]"), css("main")].all(
        box => encloses(tab.bounding_box(box), heading)
      ) {
        hidden.push((opener, width, height))
      }

      tab.press("escape")
    }

    tab.close()
  }

  expect hidden == []
}
