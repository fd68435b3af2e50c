import test_tabs { BrowserTab, css, role, wait }
import ../playing { clear_wetland, open_page, open_paused, run_fast, yearbook_cells }

with test_tabs

test "the page credits the Gunditjmara, and says that the wetland is invented" {
  set_time_limit(2m)
  tab = open_page()
  expect tab.has_text(css(".bar"), "ancient eel farming of the Gunditjmara people of Australia")
  tab.click("About")
  expect tab.is_visible("With credit to the Gunditjmara people")
  expect tab.has_text(css("dialog"), "the wetland here is invented")
}

test "the yearbook agrees with the census, and starting again clears them" {
  set_time_limit(4m)
  tab = open_page()

  // This stops on day 140, just after the trap was emptied.
  wait(31.25s)
  tab.click("Pause")
  [_, caught, at_sea] = tab.texts(css(".fates dd")) else panic("there are three fates")
  cells = yearbook_cells(tab)
  expect cells[..6] == ["1", "45", "720", at_sea, caught, "0"]
  expect tab.is_visible("This year: {cells[6]} kg taken, {at_sea} silver eels to sea.")

  clear_wetland(tab)
  expect tab.is_visible("2,475 eels have entered")
}

fn seasons_on_offer(tab: BrowserTab) -> List<Text> {
  Season.all.map(season => "{season.title}").filter(title => tab.is_enabled(role(:button, title)))
}

test "a season's trails can be chosen once it has begun, until the class starts again" {
  set_time_limit(2m)
  tab = open_paused()
  expect seasons_on_offer(tab) == ["Rains"]
  run_fast(tab, 3s)
  expect tab.is_visible("Year 1 · Flood") and seasons_on_offer(tab) == ["Rains", "Flood"]
  clear_wetland(tab)
  expect seasons_on_offer(tab) == ["Rains"]
}
