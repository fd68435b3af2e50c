import test_tabs { BrowserTab, css }
import ../looking { encloses }
import ../playing { open_on_touch_screen }

with test_tabs

const credit = css("dialog h2", text: "With credit to the Gunditjmara people")

fn is_credit_in_view(tab: BrowserTab) -> Bool {
  heading = tab.bounding_box(credit)
  encloses(tab.bounding_box(css("dialog[open]")), heading)
    and encloses(tab.bounding_box(css("main")), heading)
}

test "on a phone, About opens at its credit each time, by a tap or by the keyboard" {
  set_time_limit(2m)
  (width, height) = each((667, 375), (360, 640))
  tab = open_on_touch_screen(width, height)
  for _ in 0..2 {
    tab.tap("About")
    expect is_credit_in_view(tab)
    tab.scroll_by(css("dialog[open]"), 0, 2000)
    expect not is_credit_in_view(tab)
    tab.tap("Close")
  }

  for key in ["enter", "escape"] {
    tab.press_in("About", "enter")
    expect is_credit_in_view(tab)
    tab.press("tab")
    expect tab.is_focused("Close")
    tab.press(key)
    expect tab.count(css("dialog[open]")) == 0 and tab.is_focused("About")
  }
}
