import random
import test_tabs { BrowserTab, css, role, wait }
import ../life/forgery { Forgery, aged }
import ../life/lesson { starting_copy }
import ../life/pace { with_plan }
import ../life/world { World, are_alike }
import ../playing {
  all_numbers, choose_file, clear_wetland, has_loads, is_paused, kept_lesson, moon_site, name_field,
  not_kept_warning, open_and_accept, open_paused, run_fast, save_copy, tap_on, toasts_in, use,
  yearbook_cells,
}
import ../rules/places { lagoon_mouth, lava_link, moon_link }

with test_tabs

fn name_in_yearbook(tab: BrowserTab) -> List<Text> {
  tab.click("Yearbook")
  names = tab.texts(css(".group"))
  tab.click("Close")
  names
}

test "a copy is named for its group and its year, and holds what the browser keeps" {
  set_time_limit(4m)
  tab = open_paused()
  run_fast(tab, 40s)
  expect ["Māra 2", "??", "", "(Blue Herons!)"].map(name => save_copy(tab, name).name) == [
    "Māra-2-year-3.eels", "wetland-year-3.eels", "wetland-year-3.eels", "Blue-Herons-year-3.eels",
  ]
  expect tab.downloads()[3].body == kept_lesson(tab).to_bytes()
}

test "the last name is kept, shown and offered, until the class starts again" {
  set_time_limit(4m)
  tab = open_paused()
  expect name_in_yearbook(tab) == []
  _ = save_copy(tab, "(Blue Herons!)")
  tab.click("Save a copy")
  tab.type(name_field, "Second thoughts")
  tab.click("Cancel")
  expect tab.downloads().size == 1

  tab.reload()
  expect name_in_yearbook(tab) == ["(Blue Herons!)"]
  tab.click("Save a copy")
  expect tab.value(name_field) == "(Blue Herons!)"
  tab.press("escape")

  clear_wetland(tab)
  expect name_in_yearbook(tab) == [] and kept_lesson(tab).group == ""
}

test "a name may have 30 characters of any script, and no more" {
  set_time_limit(2m)
  tab = open_paused()
  longest = "ā".repeat(29) + "🐟"
  expect save_copy(tab, longest).name == "{"ā".repeat(29)}-year-1.eels"
  tab.click("Save a copy")
  tab.type(name_field, "a".repeat(31))
  tab.press("enter")
  expect tab.is_disabled("Save") and tab.downloads().size == 1 and kept_lesson(tab).group == longest
}

test "a copy can be saved while the browser stores nothing" {
  set_time_limit(2m)
  tab = open_paused()
  tab.set_storage_full(true)
  use(tab, "Channel", moon_link)
  lesson = Lesson.from_bytes(save_copy(tab, "Swans").body) else panic("it's no copy")
  expect lesson.world.works.stone_left == 65
    and lesson.group == "Swans"
    and tab.is_visible(not_kept_warning)
}

const question = "Replace this wetland?"
const refusal = "That file isn't a saved wetland."

test "in another browser, a copy that's cancelled changes nothing, and one that's accepted is kept" {
  set_time_limit(8m)
  tab = open_paused()
  use(tab, "Channel", moon_link)
  run_fast(tab, 40s)
  (file, numbers) = (save_copy(tab, "(Blue Herons!)"), all_numbers(tab))

  other = open_paused(browser: "teacher's")
  use(other, "Channel", lava_link)
  before = kept_lesson(other).to_bytes()
  choose_file(other, file.body)
  expect other.is_visible(question)
  other.click("Cancel")
  expect other.is_visible("Year 1 · Rains") and has_loads(other, 72)
  expect kept_lesson(other).to_bytes() == before

  other.click("Play")
  open_and_accept(other, file.body)
  for _ in 0..2 {
    wait(1s)
    expect is_paused(other) and toasts_in(other) == ["Welcome back. This is year 3, in the Rains."]
    expect all_numbers(other) == numbers and name_in_yearbook(other) == ["(Blue Herons!)"]
    expect kept_lesson(other).to_bytes() == file.body
    other.reload()
  }
}

test "a file that isn't a copy, is cut short or breaks a rule is refused, with no question" {
  set_time_limit(8m)
  tab = open_paused()
  use(tab, "Channel", moon_link)
  (good, before) = (starting_copy(), kept_lesson(tab).to_bytes())
  picture: List<u8> = [0x89, 'P', 'N', 'G', 13, 10, 26, 10] + random.new(1).bytes(5000)
  files = [List<u8>(), picture, good[..good.size / 2].list()]
    + Forgery.all.map(forgery => forgery.of(good))
  for index, file in files {
    choose_file(tab, file)
    expect (index, toasts_in(tab), tab.is_visible(question)) == (index, [refusal], false)
    tab.click(css(".toast button"))
  }

  tab.click("Pause")
  expect has_loads(tab, 65) and kept_lesson(tab).to_bytes() == before
  choose_file(tab, good)
  expect tab.is_visible(question) and toasts_in(tab) == []
}

test "a copy ends a finger's choice, and the trails of a season that it hasn't had" {
  set_time_limit(4m)
  tab = open_paused()
  run_fast(tab, 9s)
  tab.click(role(:button, "Ebb"))
  tap_on(tab, moon_site)
  for answer in ["Cancel", "Replace"] {
    expect tab.has_text(css(".hint"), "Tap again")
    choose_file(tab, starting_copy())
    tab.tap(answer)
  }

  expect not tab.has_text(css(".hint"), "Tap again")
  expect tab.attribute("Trails now", "aria-pressed") == "true"
}

test "a copy that's opened in an older tab leaves the newer tab's wetland alone" {
  set_time_limit(2m)
  (first, second) = (open_paused(), open_paused())
  use(second, "Channel", moon_link)
  open_and_accept(first, starting_copy())
  expect first.is_visible(not_kept_warning) and kept_lesson(second).world.works.stone_left == 65
}

test "a wetland of over 100 years opens, with all of its yearbook" {
  set_time_limit(2m)
  tab = open_paused()
  open_and_accept(tab, aged(starting_copy(), 105))
  expect toasts_in(tab) == ["Welcome back. This is year 106, in the Rains."]
  expect kept_lesson(tab).world.past_years.size == 105
  expect yearbook_cells(tab)[..2] == ["1", "45"]
}

type Run = play_at_60 | fast_at_60 | uneven_with_pauses | fast_at_4_with_reloads

fn Run.until_year_5(self, tab: BrowserTab) {
  var rng = random.new(1), reloads = 0
  tab.set_frame_rate(if self == :fast_at_4_with_reloads { 4 } else { 60 })
  button = if self is :play_at_60 | :uneven_with_pauses { "Play" } else { "Fast" }
  tab.click(button)
  while not tab.has_text(css(".almanac h2"), "Year 5") {
    wait(2s)
    if self == :uneven_with_pauses { tab.set_frame_rate(rng.between(4, 30)) }
    must_reload = self == :fast_at_4_with_reloads and tab.is_visible("Year {reloads + 1} · Ebb")
    if must_reload or (self == :uneven_with_pauses and rng.chance(0.05)) {
      tab.click("Pause")
      wait(300ms)
      if must_reload { tab.reload() }
      reloads += Int(must_reload)
      tab.click(button)
    }
  }

  tab.click("Pause")
  expect reloads == if self == :fast_at_4_with_reloads { 4 } else { 0 }
}

// `expected` is worked out by the test itself, outside any browser.
test "the same copy and the same plan give the same four years, however the page is run" {
  set_time_limit(15m)
  tab = open_paused()
  open_and_accept(tab, starting_copy())
  tab.click("Trap")
  tab.type("Weave", "45")
  use(tab, "Trap", lagoon_mouth)
  use(tab, "Channel", moon_link)
  Run.all[each(0..4)].until_year_5(tab)

  var expected = with_plan(World.for_class())
  world = kept_lesson(tab).world
  expected.advance(F32(world.steps - expected.steps) / 8)
  expect are_alike(world, expected) and tab.is_visible("1 of 6 done")
  expect yearbook_cells(tab)[..28].chunks(7).map(line => line.join(" ")) == [
    "1 45 720 466 107 0 204",
    "2 85 720 414 276 0 547",
    "3 35 720 529 210 0 416",
    "4 15 720 276 269 0 534",
  ]
}
