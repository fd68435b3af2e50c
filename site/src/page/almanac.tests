import test_tabs { css, wait }
import ../playing { open_paused }

test "time can be paused and hurried, and the almanac follows it" with test_tabs {
  set_time_limit(4m)
  tab = open_paused()
  wait(20s)
  expect tab.texts(css(".almanac header > *")) == ["Year 1 · Rains", "An ordinary year"]
  expect tab.is_visible("The water is at 131 cm. Low water will be 45 cm.")

  tab.click("Fast")
  wait(24s)
  expect tab.texts(css(".almanac header > *")) == ["Year 2 · Flood", "A wet year"]
  expect tab.is_visible("The water is at 195 cm. Low water will be 85 cm.")
}
