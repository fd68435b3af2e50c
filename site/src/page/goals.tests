import test_tabs { css, wait }
import ../playing { clear_wetland, enter_on, open_page }
import ../rules/places { lava_link, moon_link, route_between, six_creeks }

with test_tabs

test "a challenge is ticked off when it's met" {
  set_time_limit(4m)
  tab = open_page()
  expect tab.is_visible("0 of 6 done")
  enter_on(tab, "Channel", moon_link)
  tab.click("Fast")
  wait(8s)
  expect tab.is_visible("1 of 6 done")
  expect tab.texts(css(".met")) == ["Done: Lead 100 eels into Moon Pond."]
}

test "a catch of 600 kg is ticked off as the next year begins" {
  set_time_limit(4m)
  tab = open_page()
  tab.click("Trap")
  tab.type("Weave", "45")
  for creek in six_creeks { enter_on(tab, "Trap", creek) }
  tab.click("Fast")
  wait(36s)
  expect tab.is_visible("Year 2 · Dry") and tab.is_visible("0 of 6 done")
  wait(2s)
  expect tab.is_visible("Year 3 · Rains") and tab.is_visible("1 of 6 done")
  expect tab.has_text(css(".toast"), "Challenge met! Take 600 kg in a year, with no young eels.")
}

test "a challenge stays ticked once its moment has passed, until the class starts again" {
  set_time_limit(4m)
  tab = open_page()
  links = [
    route_between(:reed, :lagoon),
    lava_link,
    route_between(:spring, :swamp),
    moon_link,
    route_between(:duck, :swan),
  ]
  for link in links { enter_on(tab, "Channel", link) }
  tab.click("Fast")
  wait(14s)
  expect tab.is_visible("Year 1 · Dry") and tab.texts(css(".marked")) == []
  expect tab.texts(css(".met")) == ["Done: Lead 100 eels into Moon Pond."]
  wait(5s)
  expect tab.is_visible("Year 2 · Rains")
  expect tab.texts(css(".met")) == [
    "Done: Lead 100 eels into Moon Pond.",
    "Done: Keep every pond from being cut off for a whole Dry.",
  ]

  clear_wetland(tab)
  expect tab.is_visible("0 of 6 done")
}
