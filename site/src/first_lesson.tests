// The first lesson in README.md, step by step, with the numbers that it gives.
import test_tabs { BrowserTab, css, wait }
import ./life/shapes { curves }
import ./playing {
  clear_wetland, click_on, has_loads, is_moon_pond_marked, moon_site, open_page, run_until,
  yearbook_cells,
}
import ./rules/places { lagoon_mouth }

with test_tabs

// The Yearbook's lines for years 1 and 2, from this column on.
fn first_two_years(tab: BrowserTab, from_column: Size) -> List<Text> {
  yearbook_cells(tab)[..14].chunks(7).map(line => line[from_column..].join(" "))
}

test "the first lesson gives its numbers, though the page has played for a while before it" {
  set_time_limit(8m)
  tab = open_page()
  wait(7s)
  tab.click("Pause")
  clear_wetland(tab)
  expect tab.is_visible("Year 1 · Rains") and has_loads(tab, 81)

  run_until(tab, "Year 3 · Rains")
  expect first_two_years(tab, 6) == ["139", "248"]

  clear_wetland(tab)
  wait(1s)
  tab.click("Trap")
  tab.type("Weave", "45")
  click_on(tab, curves[lagoon_mouth].point(0.5))
  expect tab.is_visible("Eels under 90 cm long slip through.")

  expect is_moon_pond_marked(tab)
  tab.click("Channel")
  click_on(tab, moon_site)
  expect has_loads(tab, 65) and not is_moon_pond_marked(tab)

  run_until(tab, "Year 3 · Rains")
  expect tab.texts(css(".met")) == ["Done: Lead 100 eels into Moon Pond."]
  expect first_two_years(tab, 3) == ["466 107 0 204", "414 276 0 547"]
}
