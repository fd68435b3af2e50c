// Undoing the last job, from the page.
import test_tabs { BrowserTab, css, wait }
import ../life/lesson { Lesson, starting_copy }
import ../life/world { World }
import ../playing {
  all_numbers, button_for, choose_file, click_on, has_loads, is_moon_pond_marked, is_paused,
  kept_lesson, moon_site, name_field, open_and_accept, open_paused, run_fast, run_until, save_copy,
  tap_on, toasts_in, use, yearbook_cells,
}
import ../rules/places {
  RouteId, lava_link, links_for_a_dry, moon_link, route_between, trapped_creek,
}

with test_tabs

fn about(tab: BrowserTab, id: RouteId) -> Text {
  tab.click("Channel")
  tab.focus(button_for("Channel", id))
  tab.texts(css(".hint span")).join("")
}

test "Undo takes a channel back once, says so, and the mark and the caption follow" {
  set_time_limit(4m)
  tab = open_paused()
  numbers = all_numbers(tab)
  expect tab.is_disabled("Undo")
  use(tab, "Channel", moon_link)
  expect has_loads(tab, 65) and not is_moon_pond_marked(tab)

  wait(1s)
  tab.click("Undo")
  expect has_loads(tab, 81) and is_moon_pond_marked(tab) and about(tab, moon_link) == "Dry land."
  expect toasts_in(tab) == ["Undid the last job on Moon Pond to Heron Pool."]
  tab.press("ctrl+z")
  expect toasts_in(tab).size == 1
  expect tab.is_disabled("Undo") and is_paused(tab) and all_numbers(tab) == numbers
}

test "Undo digs out a wall that was buried" {
  set_time_limit(2m)
  tab = open_paused()
  use(tab, "Channel", moon_link)
  use(tab, "Wall", moon_link)
  expect has_loads(tab, 57)
  tab.click("Channel")
  tab.type("Height of the bed", "130")
  use(tab, "Channel", moon_link)
  expect has_loads(tab, 74)

  tab.click("Undo")
  expect has_loads(tab, 57)
    and about(tab, moon_link) == "Bed at 40 cm, wall up to 120 cm, open now."
}

test "a trap that's removed or rewoven comes back with its eels, and three years go as they would" {
  set_time_limit(8m)
  tab = open_paused()
  (file, counts) = (save_copy(tab, ""), tab.texts(css("section:has(.fates)")))
  wait(1s)
  tab.click("Trap")
  tab.type("Weave", "50")
  for tool in ["Remove", "Trap"] {
    use(tab, tool, trapped_creek)
    expect tab.texts(css("section:has(.fates)")) != counts
    tab.click("Undo")
    expect about(tab, trapped_creek) == "Bed at 10 cm, open now. Its 45 mm trap holds 3 of 24."
    expect tab.texts(css("section:has(.fates)")) == counts
    expect Lesson { world: kept_lesson(tab).world }.to_bytes() == file.body
  }

  run_until(tab, "Year 4 · Rains")
  years = yearbook_cells(tab)[..21].list()
  open_and_accept(tab, file.body)
  run_until(tab, "Year 4 · Rains")
  expect yearbook_cells(tab)[..21] == years and years[20] == "169"
}

test "a trap that's put back while time passes has its eels, and the wetland opens again" {
  set_time_limit(2m)
  tab = open_paused()
  use(tab, "Remove", trapped_creek)
  run_fast(tab, 500ms)
  tab.click("Undo")
  tab.reload()
  expect toasts_in(tab) == ["Welcome back. This is year 1, in the Rains."]
  expect about(tab, trapped_creek) == "Bed at 10 cm, open now. Its 45 mm trap holds 3 of 24."
}

test "Undo passes over a refusal, a job that changed nothing and a saved copy, and is kept" {
  set_time_limit(4m)
  tab = open_paused()
  use(tab, "Channel", moon_link)
  use(tab, "Trap", route_between(:lava, :frog))
  expect toasts_in(tab) == ["There's no channel here yet. Cut one first."]
  use(tab, "Channel", moon_link)
  tab.click("Save a copy")
  tab.press_in(name_field, "ctrl+z")
  tab.type(name_field, "Swans")
  tab.click("Save")
  expect has_loads(tab, 65) and tab.downloads().size == 1

  wait(1s)
  tab.click("Undo")
  expect has_loads(tab, 81)
  tab.reload()
  expect has_loads(tab, 81) and kept_lesson(tab).group == "Swans"
}

test "a reload, a new start or a copy leaves nothing to undo, unless it's cancelled" {
  set_time_limit(4m)
  tab = open_paused()
  use(tab, "Channel", moon_link)
  tab.reload()
  expect has_loads(tab, 65) and tab.is_disabled("Undo")

  use(tab, "Channel", lava_link)
  for answer in ["Cancel", "Clear the wetland"] {
    tab.click("Start again")
    tab.click(answer)
    expect tab.is_enabled("Undo") == (answer == "Cancel")
  }

  use(tab, "Channel", moon_link)
  for answer in ["Cancel", "Replace"] {
    choose_file(tab, starting_copy())
    tab.click(answer)
    expect tab.is_enabled("Undo") == (answer == "Cancel")
  }
}

test "a wall that's undone within a pause leaves the Dry whole, and one that stood a day doesn't" {
  set_time_limit(4m)
  tab = open_paused()
  for link in links_for_a_dry { use(tab, "Channel", link) }
  expect has_loads(tab, 44)
  run_fast(tab, 13s)
  expect 279 <= kept_lesson(tab).world.days <= 285

  use(tab, "Wall", moon_link)
  pace = each("Pause", "Play")
  tab.click(pace)
  wait(500ms)
  tab.click("Pause")
  tab.click("Undo")
  expect has_loads(tab, 44)
  run_until(tab, "Year 2 · Rains")
  expect tab.texts(css(".met")).has("Done: Keep every pond from being cut off for a whole Dry.")
    == (pace == "Pause")
}

test "Ctrl+Z undoes just the last job, a season later, and the wetland plays on" {
  set_time_limit(4m)
  tab = open_paused()
  for link in [moon_link, lava_link] { use(tab, "Channel", link) }
  expect has_loads(tab, 56)
  tab.click("Play")
  while not tab.is_visible("Year 1 · Flood") { wait(1s) }

  tab.press("ctrl+z")
  expect has_loads(tab, 65) and tab.is_visible("Year 1 · Flood")
  expect tab.attribute("Play", "aria-pressed") == "true"
  expect about(tab, lava_link).starts_with("Bed at 130 cm,")
  expect about(tab, moon_link) == "Bed at 40 cm, open now."
}

test "Ctrl+Z and Cmd+Z work after a click on the map or from a slider, and keys like them don't" {
  set_time_limit(2m)
  tab = open_paused()
  for shortcut in ["ctrl+z", "meta+z"] {
    click_on(tab, moon_site)
    if shortcut == "meta+z" { tab.focus("Height of the bed") }
    for other in ["z", "ctrl+shift+z", "ctrl+alt+z", "ctrl+y"] { tab.press(other) }
    expect has_loads(tab, 65)
    tab.press(shortcut)
    expect has_loads(tab, 81)
  }
}

test "Ctrl+Z ends a finger's choice only if there's a job to undo" {
  set_time_limit(2m)
  tab = open_paused()
  use(tab, "Channel", lava_link)
  for has_job in [true, false] {
    tap_on(tab, moon_site)
    tab.press("ctrl+z")
    expect tab.has_text(css(".hint"), "Tap again") == not has_job
  }
}

test "Ctrl+Z does nothing while any dialog is open, wherever the focus goes" {
  set_time_limit(4m)
  tab = open_paused()
  use(tab, "Channel", moon_link)
  for opener in ["Yearbook", "About", "Start again", "Save a copy", "Open a copy"] {
    use(tab, "Trap", route_between(:lava, :frog))
    if opener == "Open a copy" { choose_file(tab, starting_copy()) } else { tab.click(opener) }
    tab.press("ctrl+z")
    tab.click("Dismiss")
    tab.press("ctrl+z")
    for _ in 0..5 {
      tab.press("tab")
      tab.press("ctrl+z")
    }

    expect tab.count(css("dialog[open]")) == 1
    tab.press("escape")
    expect (opener, has_loads(tab, 65)) == (opener, true)
  }

  tab.press("ctrl+z")
  expect has_loads(tab, 81)
}

fn first_three_catches(tab: BrowserTab) -> Text {
  yearbook_cells(tab)[..21].chunks(7).map(line => "{line[4]} eels, {line[6]} kg").join("; ")
}

test "in a copy from the Flood, a trap that's set to its own weave leaves three years as they were" {
  set_time_limit(8m)
  var world = World.for_class()
  world.advance(26.875)
  tab = open_paused()
  open_and_accept(tab, Lesson { world }.to_bytes())
  tab.click("Trap")
  tab.type("Weave", "45")
  use(tab, "Trap", trapped_creek)
  expect tab.is_disabled("Undo")

  run_until(tab, "Year 4 · Rains")
  expect first_three_catches(tab) == "74 eels, 139 kg; 123 eels, 248 kg; 88 eels, 169 kg"
}

test "a trap that's put back after a second has its eels, and after twenty it has none" {
  set_time_limit(8m)
  (time, held, years) = each(
    (1s, 3, "82 eels, 154 kg; 129 eels, 258 kg; 78 eels, 154 kg"),
    (20s, 0, "50 eels, 96 kg; 128 eels, 257 kg; 88 eels, 165 kg"),
  )
  tab = open_paused()
  use(tab, "Remove", trapped_creek)
  tab.click("Play")
  wait(time)
  tab.click("Pause")
  tab.click("Undo")
  expect about(tab, trapped_creek).ends_with("Its 45 mm trap holds {held} of 24.")

  run_until(tab, "Year 4 · Rains")
  expect first_three_catches(tab) == years
}
