import shading { vec2 }
import test_tabs
import ../playing { caption, has_loads, open_paused, toasts_in, use }
import ../rules/places { lagoon_mouth, lava_link, moon_link, route_between, swan_mouth }

test "each route can be picked by its middle, and each pond by its center" {
  for id in 0..route_count {
    expect target_at(curves[id].point(0.5)) is some(:route(found, _)) and found == id
  }

  for pond in places.ponds { expect target_at(basin_of(pond).center) == :pond(pond) }
  expect target_at(vec2(98, 118)) is none
}

test "the advice gives a route's heights, and a job's cost or the reason against it" {
  world = World.for_class()
  (walled, land) = (route_between(:spring, :heron), moon_link)
  expect about_route(world, walled) == "Bed at 30 cm, wall up to 90 cm, open now."
  expect about_job(world, land, :cut(40), "Click")
    == "Click to cut it to 40 cm, which leaves 65 loads of stone."
  expect about_job(world, land, :wall(40), "Click") == "There's no channel here yet. Cut one first."
  expect about_pond(world, :moon)
    == "It has 0 eels, and food for 320. No exit is open, so food is short."
}

test "a sill that's level with the water counts as open" {
  year = Year { start: 0, high: 150, low: 40 }
  expect when_open(40, year) == "It stays open through this year's dry."
  expect when_open(each(41, 150), year) == "It's open in the flood, and closed at low water."
  expect when_open(151, year) == "Even this year's flood won't reach it."
}

test "a pond has a way to the sea until both mouths are walled" with test_tabs {
  set_time_limit(2m)
  tab = open_paused()
  tab.click("Wall")
  tab.type("Height of the wall", "200")
  use(tab, "Wall", lagoon_mouth)
  tab.focus("Look at Great Swamp")
  expect caption(tab).ends_with("The way to the sea is open.")

  use(tab, "Wall", swan_mouth)
  tab.focus("Look at Great Swamp")
  expect has_loads(tab, 48)
  expect caption(tab).ends_with("It's linked to another pond, but not to the sea.")
}

test "the page says why a job is refused, and Undo passes over it" with test_tabs {
  set_time_limit(2m)
  tab = open_paused()
  tab.type("Height of the bed", "140")
  for tool in ["Channel", "Wall"] { use(tab, tool, lava_link) }
  expect toasts_in(tab) == [
    "A wall has to stand higher than the bed.",
    "This creek is already lower than that. To raise it, build a wall.",
  ]
  expect tab.is_disabled("Undo")

  tab.click("Channel")
  tab.type("Height of the bed", "0")
  ids = [
    route_between(:sedge, :sea),
    route_between(:duck, :sea),
    moon_link,
    route_between(:moon, :spring),
  ]
  for id in ids { use(tab, "Channel", id) }

  expect tab.is_visible("1 load of stone left")
  use(tab, "Channel", route_between(:heron, :duck))
  expect toasts_in(tab).first() == "There isn't enough stone. Remove something to get some back."
  tab.click("Undo")
  expect toasts_in(tab).first() == "Undid the last job on Moon Pond to Spring Pond."
  expect has_loads(tab, 21)
}
