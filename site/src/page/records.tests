import test_tabs { css }
import ../life/world { on_day, with_past_years, with_spawners }
import ../life/yearbook { Tally }
import ../playing { enter_on, open_page, run_fast }
import ../rules/places { lagoon_mouth }

test "the yearbook has a line for each finished year, and then one for this year" {
  first = Tally { arrived: 720, spawners: 410, taken: 90, young_taken: 7, grams: 123_999 }
  second = Tally { arrived: 500, spawners: 190, taken: 40, young_taken: 0, grams: 61_000 }
  world = with_spawners(with_past_years(on_day(750), [first, second]), 12)
  expect lines_of(world) == [
    Line { year: 1, low: 45, arrived: 720, spawners: 410, taken: 90, young: 7, kilograms: 123 },
    Line { year: 2, low: 85, arrived: 500, spawners: 190, taken: 40, young: 0, kilograms: 61 },
    Line { year: 3, low: 35, arrived: 0, spawners: 12, taken: 0, young: 0, kilograms: 0 },
  ]
}

test "the young that a fine trap takes show under their own heading" with test_tabs {
  set_time_limit(4m)
  tab = open_page()
  tab.click("Trap")
  tab.type("Weave", "5")
  enter_on(tab, "Trap", lagoon_mouth)
  run_fast(tab, 8s)
  tab.click("Yearbook")
  expect tab.texts(css("thead th")) == [
    "Year", "Low water (cm)", "Young arrived", "Silver to sea", "Eels taken", "Young taken",
    "Catch (kg)",
  ]
  cells = tab.texts(css("tbody td")).map(text => text.to_int() else panic("no number"))

  // The basket is emptied at least four times while the young come in, and it's full each time.
  expect cells[4] > cells[5] >= 4 * 24
}
