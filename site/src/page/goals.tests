import test_tabs { css, open_tab, wait }

test "a challenge is ticked off when it's met" with test_tabs {
  set_time_limit(4m)
  tab = open_tab("/")
  tab.set_frame_rate(4)
  expect tab.is_visible("0 of 6 done")
  tab.press_in("Channel: Moon Pond to Heron Pool", "enter")
  tab.click("Fast")
  wait(8s)
  expect tab.is_visible("1 of 6 done")
  expect tab.texts(css(".met")) == ["Done: Lead 100 eels into Moon Pond."]
}
