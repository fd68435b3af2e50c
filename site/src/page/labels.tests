import test_tabs { css, wait }
import ../playing { open_page }

test "the ponds that are marked are cut off by the dry, and a wet year marks fewer" with test_tabs {
  set_time_limit(120s)
  tab = open_page()
  names = ["Reed Pond", "Lava Pool", "Spring Pond", "Moon Pond", "Duck Hole"]
  expect tab.texts(css(".marked")) == names.map(name => if name == "Moon Pond" {
    "{name} is cut off"
  } else {
    "{name} will be cut off"
  })

  tab.click("Fast")
  wait(16s)
  expect tab.texts(css(".marked")) == names.map(name => "{name} is cut off")
  wait(6s)
  expect tab.texts(css(".marked")) == ["Lava Pool will be cut off", "Moon Pond is cut off"]
}
