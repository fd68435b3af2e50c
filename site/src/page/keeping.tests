import random
import test_tabs { css, wait }
import ../life/forgery { Forgery }
import ../life/world { World }
import ../playing {
  all_numbers, clear_wetland, enter_on, has_loads, is_paused, kept_lesson, new_tab,
  not_kept_warning, open_page, open_paused, run_fast, toasts_in, use,
}
import ../rules/places {
  lagoon_mouth, lava_link, links_for_a_dry, moon_link, routes, trapped_creek,
}

with test_tabs

// The number of a tab that opened in the year 2255.
const far_ahead = 9_000_000_000_000_000

test "a first visit plays, and has no welcome or warning" {
  set_time_limit(2m)
  tab = open_page()
  expect not is_paused(tab)
    and tab.count(css(".toast")) == 0
    and not tab.is_visible(not_kept_warning)
}

test "a return visit is paused where the last left off, until the class starts again" {
  set_time_limit(4m)
  tab = open_paused()
  use(tab, "Channel", moon_link)
  tab.click("Trap")
  tab.type("Weave", "30")
  use(tab, "Trap", lagoon_mouth)
  run_fast(tab, 30s)
  (numbers, kept) = (all_numbers(tab), kept_lesson(tab))
  expect tab.is_visible("1 of 6 done") and kept.world.traffic.during(:rains)[lagoon_mouth].down > 0

  tab.reload()
  wait(1s)
  expect tab.browser_messages() == [] and is_paused(tab) and has_loads(tab, 65)
  expect toasts_in(tab) == ["Welcome back. This is year 2, in the Ebb."]
  expect all_numbers(tab) == numbers

  // The new page has written all that it holds, with the trails, under a key of its own.
  expect kept_lesson(tab).to_bytes() == kept.to_bytes()
  run_fast(tab, 1s)
  expect not toasts_in(tab).any(toast => toast.contains("Challenge met!"))

  clear_wetland(tab)
  tab.reload()
  expect tab.is_visible("Year 1 · Rains") and has_loads(tab, 81) and tab.is_visible("0 of 6 done")
}

test "a Dry that a wall has spoiled is still spoiled after a reload, and one that's whole is whole" {
  set_time_limit(4m)
  tab = open_paused()
  for link in links_for_a_dry { use(tab, "Channel", link) }
  expect has_loads(tab, 44)
  run_fast(tab, 13s)
  expect 279 <= kept_lesson(tab).world.days <= 285

  is_walled = each(true, false)
  if is_walled { use(tab, "Wall", moon_link) }
  tab.click("Play")
  wait(500ms)
  if is_walled { use(tab, "Remove", moon_link) }
  tab.click("Pause")
  tab.reload()
  run_fast(tab, 5s)
  expect tab.is_visible("Year 2 · Rains") and has_loads(tab, 44)
  expect tab.texts(css(".met")).has("Done: Keep every pond from being cut off for a whole Dry.")
    == not is_walled
}

test "what's kept may be half a wetland, or break a rule, and a visit then begins afresh" {
  set_time_limit(4m)
  tab = open_paused()
  use(tab, "Channel", moon_link)
  [key] = tab.stored_keys(:local) else panic("there should be one wetland")
  text = tab.stored(:local, key) else ""
  forged = Forgery.thin_eel_in_trap.of(kept_lesson(tab).to_bytes())
  tab.store(
    :local,
    key,
    each(text[..text.size / 2], text[..text.size / 8 * 4 + 1], "", codec.base64(forged)),
  )
  tab.reload()
  expect toasts_in(tab) == ["The saved wetland couldn't be read, so this is a new one."]
  expect tab.is_visible("Year 1 · Rains") and has_loads(tab, 81) and not is_paused(tab)
  expect kept_lesson(tab).world.works.stone_left == 81
}

test "an older tab says that it isn't being saved, and never overwrites a newer one" {
  set_time_limit(4m)
  first = open_paused()
  use(first, "Channel", moon_link)
  expect not first.is_visible(not_kept_warning)
  second = open_paused()
  expect has_loads(second, 65) and first.is_visible(not_kept_warning)
  use(second, "Channel", lava_link)
  expect has_loads(second, 56) and not second.is_visible(not_kept_warning)

  use(first, "Remove", moon_link)
  expect has_loads(first, 81)
  first.click("Play")
  wait(10s)
  expect first.is_visible(not_kept_warning)
  first.close()
  second.reload()
  expect has_loads(second, 56) and not second.is_visible(not_kept_warning)
}

test "of three tabs that all play, build and start again, the one loaded last is the one that's kept" {
  set_time_limit(8m)
  tabs = [open_paused(), open_paused(), open_paused()]
  var rng = random.new(1), newest = 2
  for _ in 0..24 {
    index = rng.below(3)
    tab = tabs[index]
    match rng.below(6) {
      0 => {
        tab.reload()
        newest = index
      }
      1 => clear_wetland(tab)
      2 => tab.click("Play")
      3 => use(tab, "Remove", moon_link)
      else => use(tab, "Channel", [moon_link, lava_link][rng.below(2)])
    }

    wait(1s)
    expect has_loads(tabs[newest], kept_lesson(tab).world.works.stone_left)
    for other, shown in tabs {
      expect shown.is_visible(not_kept_warning) == (other != newest)
    }
  }
}

test "a tab that never heard of a newer one still doesn't overwrite it" {
  set_time_limit(2m)
  tab = open_paused()
  newer = key_of(far_ahead)
  tab.store(:local, newer, "a newer tab's", is_heard: false)
  use(tab, "Channel", moon_link)
  expect tab.is_visible(not_kept_warning) and tab.stored(:local, newer) == "a newer tab's"
}

test "a wetland that was kept while the clock was ahead is brought back, and kept again" {
  set_time_limit(2m)
  var world = World.for_class()
  world.work(moon_link, :cut(40))
  tab = new_tab()
  tab.store(:local, key_of(far_ahead), codec.base64(Lesson { world }.to_bytes()))
  tab.visit("/")
  use(tab, "Channel", lava_link)
  tab.reload()
  expect has_loads(tab, 56) and not tab.is_visible(not_kept_warning)
}

test "while the browser stores nothing there's a warning, which goes once it stores again" {
  set_time_limit(4m)
  tab = new_tab()
  is_full_at_first = each(true, false)
  tab.set_storage_full(is_full_at_first)
  tab.visit("/")
  expect tab.is_visible(not_kept_warning) == is_full_at_first
  tab.set_storage_full(true)
  tab.click("Pause")
  use(tab, "Channel", moon_link)
  expect has_loads(tab, 65) and tab.is_visible(not_kept_warning)

  tab.set_storage_full(false)
  use(tab, "Channel", lava_link)
  expect not tab.is_visible(not_kept_warning)
  tab.reload()
  expect has_loads(tab, 56) and tab.browser_messages() == []
}

test "a paused page tries again by itself, until the browser keeps it" {
  set_time_limit(2m)
  tab = open_paused()
  tab.set_storage_full(true)
  use(tab, "Channel", moon_link)
  wait(10s)
  expect tab.is_visible(not_kept_warning) and kept_lesson(tab).world.works.stone_left == 81
  tab.set_storage_full(false)
  wait(5s)
  expect not tab.is_visible(not_kept_warning) and kept_lesson(tab).world.works.stone_left == 65
}

test "on Fast, a job is kept at once, and what's kept is never five seconds behind" {
  set_time_limit(8m)
  tab = open_paused()
  tab.click("Fast")
  use(tab, "Channel", moon_link)
  tab.reload()
  expect has_loads(tab, 65)

  start = kept_lesson(tab).world.days
  tab.click("Fast")
  for half_seconds in 1..=120 {
    wait(500ms)
    expect kept_lesson(tab).world.days + 90 > start + 9 * half_seconds
  }

  tab.reload()
  world = kept_lesson(tab).world
  expect world.days + 90 > start + 1080
  expect tab.is_visible("Year {world.year_number() + 1} · {world.season().title}")
}

test "a challenge is kept as soon as it's met" {
  set_time_limit(4m)
  tab = open_paused()
  use(tab, "Channel", moon_link)
  tab.click("Fast")
  while not tab.is_visible("1 of 6 done") { wait(250ms) }
  expect kept_lesson(tab).world.challenges_met == [:new_pond]
}

test "a job that's done while a timed save is under way isn't undone by it" {
  set_time_limit(2m)
  tab = open_paused()
  tab.click("Play")
  wait(4020ms)
  enter_on(tab, "Channel", moon_link)
  wait(500ms)
  expect kept_lesson(tab).world.works.stone_left == 65
}

test "the browser asks before a reload just when there's a student's work that isn't being saved" {
  set_time_limit(4m)
  tab = open_page()
  tab.set_storage_full(true)

  // This job is refused, since the route is dry land.
  tab.click("Pause")
  use(tab, "Trap", moon_link)
  tab.reload()
  expect tab.browser_messages() == []

  enter_on(tab, "Channel", moon_link)
  clear_wetland(tab)
  tab.reload()
  expect tab.browser_messages() == []

  tab.set_storage_full(false)
  enter_on(tab, "Channel", moon_link)
  tab.reload()
  expect tab.browser_messages() == []

  // The channel was cut on the visit before, and is still work to lose.
  tab.set_storage_full(true)
  tab.click("Play")
  wait(5s)
  tab.reload()
  expect tab.browser_messages() == ["Leave site?"]
}

test "a job that changes nothing leaves nothing to undo, but the browser still asks before a reload" {
  set_time_limit(2m)
  tab = open_paused()
  tab.set_storage_full(true)
  tab.click("Trap")
  tab.type("Weave", "45")
  use(tab, "Trap", trapped_creek)
  expect tab.is_disabled("Undo")
  tab.reload()
  expect tab.browser_messages() == ["Leave site?"]
}
