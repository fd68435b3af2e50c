// What a click does just after a dialog has closed.
import test_tabs { BrowserTab, css, wait }
import ../life/shapes { curves }
import ../looking { click_on }
import ../rules/places { route_between }
import ./copies { choose, starting_copy }
import ./keeping { has_loads, open_paused, use }

with test_tabs

const duck_site = curves[route_between(:heron, :duck)].point(0.5)

fn open_on_laptop() -> BrowserTab {
  tab = open_paused()
  tab.resize(1366, 768)
  wait(500ms)
  tab
}

// The second click goes to whatever is at that spot by then.
fn click_twice(tab: BrowserTab, button: Str) {
  tab.hover(button)
  for _ in 0..2 {
    tab.pointer_down()
    tab.pointer_up()
    wait(150ms)
  }
}

test "a double click on Save saves one copy, builds nothing, and leaves the last job to undo" {
  set_time_limit(2m)
  tab = open_on_laptop()
  use(tab, "Channel", "Moon Pond to Heron Pool")
  tab.click("Save a copy")
  click_twice(tab, "Save")
  expect tab.downloads().size == 1 and has_loads(tab, 65)
  tab.focus("Channel: Heron Pool to Duck Hole")
  expect tab.is_visible("Dry land.")

  wait(1s)
  tab.click("Undo")
  expect has_loads(tab, 81)
}

test "a double click on Replace, Clear the wetland or Close builds nothing, and a later click does" {
  set_time_limit(2m)
  tab = open_on_laptop()
  button = each("Replace", "Clear the wetland", "Close")
  match button {
    "Replace" => choose(tab, starting_copy())
    "Close" => tab.click("About")
    else => tab.click("Start again")
  }

  click_twice(tab, button)
  expect has_loads(tab, 81) and tab.is_disabled("Undo")

  wait(1s)
  click_on(tab, duck_site)
  expect has_loads(tab, 65) and tab.has_text(css(".hint"), "Heron Pool to Duck Hole. Bed at 40 cm")
}
