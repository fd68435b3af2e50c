import test_tabs { BrowserTab, TestFile, css }
import ../life/lesson { Lesson }
import ./keeping { kept_lesson, open_paused, run_fast, use, warning }

with test_tabs

const name_field = css("dialog input")

fn save_copy(tab: BrowserTab, name: Str) -> TestFile {
  count = tab.downloads().size
  tab.click("Save a copy")
  tab.type(name_field, name)
  tab.press("enter")
  [file] = tab.downloads()[count..] else panic("there should be one more download")
  file
}

fn name_in_yearbook(tab: BrowserTab) -> List<Text> {
  tab.click("Yearbook")
  names = tab.texts(css(".group"))
  tab.click("Close")
  names
}

test "a copy is named for its group and its year, and holds what the browser keeps" {
  set_time_limit(4m)
  tab = open_paused()
  run_fast(tab, 40s)
  expect ["Māra 2", "??", "", "(Blue Herons!)"].map(name => save_copy(tab, name).name) == [
    "Māra-2-year-3.eels", "wetland-year-3.eels", "wetland-year-3.eels", "Blue-Herons-year-3.eels",
  ]
  expect tab.downloads()[3].body == kept_lesson(tab).to_bytes()
}

test "the last name is kept, shown and offered, until the class starts again" {
  set_time_limit(4m)
  tab = open_paused()
  expect name_in_yearbook(tab) == []
  _ = save_copy(tab, "(Blue Herons!)")
  tab.click("Save a copy")
  tab.type(name_field, "Second thoughts")
  tab.click("Cancel")
  expect tab.downloads().size == 1

  tab.reload()
  expect name_in_yearbook(tab) == ["(Blue Herons!)"]
  tab.click("Save a copy")
  expect tab.value(name_field) == "(Blue Herons!)"
  tab.press("escape")

  tab.click("Start again")
  tab.click("Clear the wetland")
  expect name_in_yearbook(tab) == [] and kept_lesson(tab).group == ""
}

test "a name may have 30 characters of any script, and no more" {
  set_time_limit(2m)
  tab = open_paused()
  longest = "ā".repeat(29) + "🐟"
  expect save_copy(tab, longest).name == "{"ā".repeat(29)}-year-1.eels"
  tab.click("Save a copy")
  tab.type(name_field, "a".repeat(31))
  tab.press("enter")
  expect tab.is_disabled("Save") and tab.downloads().size == 1 and kept_lesson(tab).group == longest
}

test "a copy can be saved while the browser stores nothing" {
  set_time_limit(2m)
  tab = open_paused()
  tab.set_storage_full(true)
  use(tab, "Channel", "Moon Pond to Heron Pool")
  lesson = Lesson.from_bytes(save_copy(tab, "Swans").body) else panic("it's no copy")
  expect lesson.world.works.stone_left == 65 and lesson.group == "Swans" and tab.is_visible(warning)
}
