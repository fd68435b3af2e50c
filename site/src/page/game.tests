import test_tabs { wait }
import ../playing { clear_wetland, enter_on, kept_lesson, open_page, open_paused, use }
import ../rules/places { moon_link, trapped_creek }

with test_tabs

test "the browser asks before a reload just when there's a student's work that isn't being saved" {
  set_time_limit(4m)
  tab = open_page()
  tab.set_storage_full(true)

  // This job is refused, since the route is dry land.
  tab.click("Pause")
  use(tab, "Trap", moon_link)
  tab.reload()
  expect tab.browser_messages() == []

  enter_on(tab, "Channel", moon_link)
  clear_wetland(tab)
  tab.reload()
  expect tab.browser_messages() == []

  tab.set_storage_full(false)
  enter_on(tab, "Channel", moon_link)
  tab.reload()
  expect tab.browser_messages() == []

  // The channel was cut on the visit before, and is still work to lose.
  tab.set_storage_full(true)
  tab.click("Play")
  wait(5s)
  tab.reload()
  expect tab.browser_messages() == ["Leave site?"]
}

test "a job that changes nothing leaves nothing to undo, but the browser still asks before a reload" {
  set_time_limit(2m)
  tab = open_paused()
  tab.set_storage_full(true)
  tab.click("Trap")
  tab.type("Weave", "45")
  use(tab, "Trap", trapped_creek)
  expect tab.is_disabled("Undo")
  tab.reload()
  expect tab.browser_messages() == ["Leave site?"]
}

test "a frame passes a quarter of a second at most, however long it took" {
  set_time_limit(2m)
  tab = open_paused()
  tab.set_frame_rate(1)
  start = kept_lesson(tab).world.days
  tab.click("Play")
  wait(40s)
  tab.click("Pause")

  // The 40 seconds have 40 frames, or 41 if one falls at each end.
  expect 30 <= kept_lesson(tab).world.days - start <= 31 and tab.is_visible("Year 1 · Rains")
}
