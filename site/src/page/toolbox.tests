import test_tabs { css }
import ../playing { open_paused }

with test_tabs

test "the charts show the setting of the tool in hand, and of no other" {
  set_time_limit(2m)
  tab = open_paused()
  shown = Tool.all.map(tool => {
    tab.click(tool.title)
    tab.texts(css(".chart text")).filter(words => words.starts_with("your") or words == "held")
  })

  expect shown == [["your channel"], ["your wall"], ["held"], []]
}
