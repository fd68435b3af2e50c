import test_tabs { open_tab }

with test_tabs

test "the browser asks before a reload just when there's a student's work to lose" {
  set_time_limit(4m)
  tab = open_tab("/")
  tab.set_frame_rate(4)

  // This job is refused, since the route is dry land.
  tab.click("Trap")
  tab.press_in("Trap: Moon Pond to Heron Pool", "enter")
  tab.reload()
  expect tab.browser_messages() == []

  tab.press_in("Channel: Moon Pond to Heron Pool", "enter")
  tab.click("Start again")
  tab.click("Clear the wetland")
  tab.reload()
  expect tab.browser_messages() == []

  tab.press_in("Channel: Moon Pond to Heron Pool", "enter")
  tab.reload()
  expect tab.browser_messages() == ["Leave site?"]
}
