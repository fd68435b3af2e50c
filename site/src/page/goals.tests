import test_tabs { css, open_tab, wait }

test "a challenge is ticked off when it's met" with test_tabs {
  set_time_limit(4m)
  tab = open_tab("/")
  tab.set_frame_rate(4)
  expect tab.is_visible("0 of 6 done")
  tab.press_in("Channel: Moon Pond to Heron Pool", "enter")
  tab.click("Fast")
  wait(8s)
  expect tab.is_visible("1 of 6 done")
  expect tab.texts(css(".met")) == ["Done: Lead 100 eels into Moon Pond."]
}

test "a catch of 600 kg is ticked off as the next year begins" with test_tabs {
  set_time_limit(4m)
  tab = open_tab("/")
  tab.set_frame_rate(4)
  tab.click("Trap")
  tab.type("Weave", "45")
  creeks = [
    "Tea-tree Lagoon to the sea",
    "Swan Reach to the sea",
    "Great Swamp to Tea-tree Lagoon",
    "Great Swamp to Swan Reach",
    "Frog Marsh to Great Swamp",
    "Heron Pool to Swan Reach",
  ]
  for creek in creeks { tab.press_in("Trap: {creek}", "enter") }
  tab.click("Fast")
  wait(36s)
  expect tab.is_visible("Year 2 · Dry") and tab.is_visible("0 of 6 done")
  wait(2s)
  expect tab.is_visible("Year 3 · Rains") and tab.is_visible("1 of 6 done")
  expect tab.has_text(css(".toast"), "Challenge met! Take 600 kg in a year, with no young eels.")
}

test "a challenge stays ticked once its moment has passed, until the class starts again"
    with test_tabs {
  set_time_limit(4m)
  tab = open_tab("/")
  tab.set_frame_rate(4)
  routes = [
    "Reed Pond to Tea-tree Lagoon",
    "Lava Pool to Reed Pond",
    "Spring Pond to Great Swamp",
    "Moon Pond to Heron Pool",
    "Duck Hole to Swan Reach",
  ]
  for route in routes { tab.press_in("Channel: {route}", "enter") }
  tab.click("Fast")
  wait(14s)
  expect tab.is_visible("Year 1 · Dry") and tab.texts(css(".marked")) == []
  expect tab.texts(css(".met")) == ["Done: Lead 100 eels into Moon Pond."]
  wait(5s)
  expect tab.is_visible("Year 2 · Rains")
  expect tab.texts(css(".met")) == [
    "Done: Lead 100 eels into Moon Pond.",
    "Done: Keep every pond from being cut off for a whole Dry.",
  ]

  tab.click("Start again")
  tab.click("Clear the wetland")
  expect tab.is_visible("0 of 6 done")
}
