import test_tabs { css, wait }
import ../playing { open_page }

fn number_in(text: Str) -> Int {
  text.cut(' ').0.replace(",", "").to_int() else panic("no number")
}

test "the eels that are swimming, caught and gone to sea add up to those that entered"
    with test_tabs {
  set_time_limit(4m)
  tab = open_page()
  wait(35s)

  // The ponds began with 2,475, and 720 young have come in since.
  expect tab.is_visible("3,195 eels have entered")
  expect tab.texts(css(".fates dt")) == ["swimming", "caught", "gone to sea"]
  fates = tab.texts(css(".fates dd")).map(text => number_in(text))
  expect fates.sum() == 3195 and fates[0] > fates[2] > fates[1] > 0
}
