import test_tabs { wait }
import ../playing { kept_lesson, open_paused }

with test_tabs

test "a frame passes a quarter of a second at most, however long it took" {
  set_time_limit(2m)
  tab = open_paused()
  tab.set_frame_rate(1)
  start = kept_lesson(tab).world.days
  tab.click("Play")
  wait(40s)
  tab.click("Pause")

  // The 40 seconds have 40 frames, or 41 if one falls at each end.
  expect 30 <= kept_lesson(tab).world.days - start <= 31 and tab.is_visible("Year 1 · Rains")
}
