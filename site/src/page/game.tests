import test_tabs { open_tab }

with test_tabs

test "the browser asks before a reload just when there's a student's work that isn't being saved" {
  set_time_limit(4m)
  tab = open_tab("/")
  tab.set_frame_rate(4)
  tab.set_storage_full(true)

  // This job is refused, since the route is dry land.
  tab.click("Pause")
  tab.click("Trap")
  tab.press_in("Trap: Moon Pond to Heron Pool", "enter")
  tab.reload()
  expect tab.browser_messages() == []

  tab.press_in("Channel: Moon Pond to Heron Pool", "enter")
  tab.click("Start again")
  tab.click("Clear the wetland")
  tab.reload()
  expect tab.browser_messages() == []

  tab.set_storage_full(false)
  tab.press_in("Channel: Moon Pond to Heron Pool", "enter")
  tab.reload()
  expect tab.browser_messages() == []

  // The channel was cut on the visit before, and is still work to lose.
  tab.set_storage_full(true)
  tab.click("Play")
  test_tabs.wait(5s)
  tab.reload()
  expect tab.browser_messages() == ["Leave site?"]
}
