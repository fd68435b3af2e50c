// These tests work on the map. Most open it in a tab that has a GPU, and look at the picture.
import shading { Vec2, vec2 }
import test_tabs { css, role, wait }
import ./draw/camp
import ./draw/plants
import ./draw/swans
import ./life/shapes { basin_of, curves, sill_along, trap_along }
import ./looking {
  color_of, colors_around, is_basalt, is_chalk, is_earth, is_gold, is_green, is_mint, is_ringed,
  is_silver, is_water, ringed_ponds,
}
import ./playing {
  click_on, moon_site, open_page, open_paused, open_with_gpu, point_to_route, skip, tap_on, use,
  wait_for_drawing,
}
import ./rules/places { lagoon_mouth, lava_link, moon_link, route_between, trapped_creek }

with test_tabs

// No tree grows beside a route.
const meadow: Vec2 = curves[route_between(:sedge, :sea)].point(0.45, 3)

test "a high creek runs in the flood and empties in the dry, while the grass turns to straw" {
  set_time_limit(8m)
  tab = open_with_gpu()
  high_creek = curves[lava_link].point(0.5)
  skip(tab, 17s)
  expect is_water(color_of(tab, high_creek))
  expect is_green(color_of(tab, meadow))

  skip(tab, 76s)
  expect is_earth(color_of(tab, high_creek))
  expect is_earth(color_of(tab, meadow))
  expect is_water(color_of(tab, basin_of(:moon).center))
  expect is_water(color_of(tab, vec2(100, 145)))
}

test "the picture comes back after the GPU is lost" {
  set_time_limit(8m)
  tab = open_with_gpu()
  tab.lose_gpu(missing_for: 1s)
  wait(3s)
  expect is_water(color_of(tab, basin_of(:moon).center))
}

test "a browser without WebGPU is told so" {
  set_time_limit(2m)
  expect open_page().is_visible("This browser has no WebGPU, so it can't draw the wetland.")
}

test "eels of each age show in a stocked pond, and none in the pond that has no channel" {
  set_time_limit(8m)
  tab = open_with_gpu()
  swamp = colors_around(tab, basin_of(:swamp).center, 6)
  expect swamp.any(is_gold) and swamp.any(is_silver) and swamp.any(is_mint)
  moon = colors_around(tab, basin_of(:moon).center, 4)
  expect not moon.any(color => is_gold(color) or is_silver(color) or is_mint(color))
}

test "the example channel, wall and trap are drawn where they stand" {
  set_time_limit(8m)
  tab = open_with_gpu()
  (cut, walled) = (curves[route_between(:reed, :lagoon)], curves[route_between(:spring, :heron)])
  (trapped, plain) = (curves[trapped_creek], curves[route_between(:heron, :swan)])
  expect colors_around(tab, cut.point(0.5, 3), 1).count(is_basalt) > 30
  expect colors_around(tab, plain.point(0.5, 3), 1).count(is_basalt) < 10
  expect colors_around(tab, walled.point(sill_along), 0.7).sum(color => color.b - color.r)
    < colors_around(tab, walled.point(0.6), 0.7).sum(color => color.b - color.r) * 3 / 4
  expect colors_around(tab, trapped.point(trap_along), 1).count(is_gold) > 40
  expect colors_around(tab, plain.point(trap_along), 1).count(is_gold) < 20
}

test "just the ponds whose exits are all above this year's low water are ringed" {
  set_time_limit(8m)
  tab = open_with_gpu()
  expect ringed_ponds(tab) == [:reed, :lava, :spring, :moon, :duck]
}

// Each look is early in the Rains, while the water is still near the year before's low.
test "the rings follow each year's own low water, in a wet year, a dry one and a drought" {
  set_time_limit(15m)
  tab = open_with_gpu()
  skip(tab, 108s)
  expect tab.is_visible("Year 2 · Rains") and tab.is_visible("A wet year")
  expect ringed_ponds(tab) == [:lava, :moon]

  skip(tab, 120s)
  expect tab.is_visible("Year 3 · Rains") and tab.is_visible("A dry year")
  expect ringed_ponds(tab) == [:reed, :heron, :sedge, :lava, :spring, :moon, :duck]

  skip(tab, 120s)
  expect tab.is_visible("Year 4 · Rains") and tab.is_visible("A drought")
  expect ringed_ponds(tab) == [:swan, :reed, :heron, :sedge, :lava, :frog, :spring, :moon, :duck]
}

test "a creek has silver trails for a season when eels used it, and not for one when none did" {
  set_time_limit(8m)
  tab = open_with_gpu()
  skip(tab, 70s)
  var redness = List<Int>()
  for season in ["Rains", "Ebb"] {
    tab.set_gpu_drawing(false)
    tab.click(role(:button, season))
    wait(8s)
    tab.set_gpu_drawing(true)
    wait_for_drawing()
    mouth = curves[lagoon_mouth].point(0.45)
    redness.push(colors_around(tab, mouth, 1).sum(color => color.r))
  }

  // Silver has far more red in it than water has.
  expect redness[0] > redness[1] * 3 / 2
}

test "zooming in enlarges the picture about its middle" {
  set_time_limit(8m)
  tab = open_with_gpu()
  beside_swamp = vec2(102, 36)
  expect not colors_around(tab, beside_swamp, 1).any(is_water)
  tab.click("Zoom in")
  wait_for_drawing()

  // The same pixels now show the swamp, where eels hide about half of the water.
  expect colors_around(tab, beside_swamp, 1).count(is_water) > 50
}

test "a click on a dotted line cuts a channel, and the pond keeps its ring unless that's low" {
  set_time_limit(8m)
  tab = open_with_gpu()
  expect colors_around(tab, moon_site, 1).any(is_chalk) and not is_water(color_of(tab, moon_site))

  tab.type("Height of the bed", "50")
  click_on(tab, moon_site)
  wait_for_drawing()
  expect is_water(color_of(tab, moon_site)) and is_ringed(tab, :moon)
  expect tab.is_visible("66 loads of stone left") and tab.is_visible("Bed at 50 cm, open now.")

  tab.type("Height of the bed", "40")
  click_on(tab, moon_site)
  wait_for_drawing()
  expect not is_ringed(tab, :moon)
}

test "Undo brings back the dry land and the ring at once" {
  set_time_limit(8m)
  tab = open_with_gpu()
  tab.click("Pause")
  click_on(tab, moon_site)
  wait_for_drawing()
  expect is_water(color_of(tab, moon_site)) and not is_ringed(tab, :moon)
  tab.click("Undo")
  wait(250ms)
  expect not is_water(color_of(tab, moon_site)) and is_ringed(tab, :moon)
}

test "a route is highlighted from a finger's first tap until its second" {
  set_time_limit(8m)
  tab = open_with_gpu()
  tab.click("Pause")
  tab.click("Remove")
  creek = curves[lava_link]
  var is_lit = List<Bool>()
  for _ in 0..2 {
    tap_on(tab, creek.point(0.5))
    wait_for_drawing()
    is_lit.push(colors_around(tab, creek.point(0.5, 4), 0.5).any(color => color.r > 160))
  }

  expect is_lit == [true, false]
}

test "the highlight goes to the route that a zoom by the wheel brings under the pointer" {
  set_time_limit(8m)
  tab = open_with_gpu()
  for button in ["Pause", "Remove", "Zoom in"] { tab.click(button) }
  ids = [trapped_creek, route_between(:reed, :lagoon)]
  point_to_route(tab, ids[0])
  while tab.is_enabled("Show all") { tab.scroll_by(css("canvas"), 0, 1000) }
  wait_for_drawing()
  expect ids.map(
    id => colors_around(tab, curves[id].point(0.35, 4), 0.5).any(color => color.r > 160)
  ) == [false, true]
}

test "a wall and a trap can be put on one creek, and each is removed by a click on it" {
  set_time_limit(2m)
  tab = open_paused()
  creek = curves[route_between(:frog, :swamp)]
  tab.click("Wall")
  tab.type("Height of the wall", "150")
  click_on(tab, creek.point(0.5))
  tab.click("Trap")
  tab.type("Weave", "30")
  expect tab.is_visible("Eels under 60 cm long slip through.")
  click_on(tab, creek.point(0.5))
  expect tab.is_visible(
    "Bed at 20 cm, wall up to 150 cm, closed now. Its 30 mm trap holds 0 of 24."
  )
  expect tab.is_visible("Frog Marsh is cut off")

  tab.click("Remove")
  click_on(tab, creek.point(sill_along))
  expect tab.is_visible("Bed at 20 cm, open now. Its 30 mm trap holds 0 of 24.")
  click_on(tab, creek.point(trap_along))
  expect tab.is_visible("Bed at 20 cm, open now.") and tab.is_visible("81 loads of stone left")
}

test "the keyboard can work on a route, and is told why a job is refused" {
  set_time_limit(2m)
  tab = open_page()
  use(tab, "Trap", moon_link)
  expect tab.has_text(css(".toast"), "There's no channel here yet.")
  use(tab, "Channel", moon_link)
  expect tab.is_visible("65 loads of stone left")
}

test "the scenery is drawn" {
  set_time_limit(8m)
  tab = open_with_gpu()
  tree = plants.trees().last_where(tree => 10 < tree.at.x < 190 and tree.at.y > 10)
    else panic("no trees")
  expect colors_around(tab, tree.at, 2).count(color => color.r < 50 and color.g < 80) > 10
  expect is_earth(color_of(tab, camp.huts[0])) and color_of(tab, shapes.camp_at).r > 240

  // The page opens about 16 seconds into the world, with the water at 1.33 metres.
  expect swans.flock(16, 1.33).all(swan => color_of(tab, swan.at).b < 60)
}

test "a finer weave is drawn closer" {
  set_time_limit(8m)
  tab = open_with_gpu()
  tab.click("Pause")
  tab.click("Trap")
  site = curves[route_between(:reed, :swamp)].point(trap_along)
  var strands = List<Int>()
  for weave in ["50", "5"] {
    tab.type("Weave", weave)
    click_on(tab, site)
    wait_for_drawing()
    strands.push(colors_around(tab, site, 0.8).sum(color => color.r))
  }

  expect strands[1] > strands[0] * 5 / 4
}

test "this season's trails show by day, and fade once it's over" {
  set_time_limit(8m)
  tab = open_with_gpu()
  mouth = curves[lagoon_mouth].point(0.45)

  // By the end of the flood the young have all come in, so only their trails are left in the creek.
  skip(tab, 42s)
  in_flood = colors_around(tab, mouth, 1).sum(color => color.r)
  skip(tab, 60s)
  expect in_flood > colors_around(tab, mouth, 1).sum(color => color.r) * 5 / 4
}

test "a basket shows its eels until it's emptied" {
  set_time_limit(8m)
  tab = open_with_gpu()
  tab.click("Pause")
  basket = curves[trapped_creek].point(trap_along + 0.03)
  expect colors_around(tab, basket, 0.7).any(is_silver)

  // In the rains it fills again at once, so this waits for the dry.
  skip(tab, 100.5s)
  expect colors_around(tab, basket, 0.7).count(is_silver) == 0
  tab.focus("Channel: Great Swamp to Tea-tree Lagoon")
  expect tab.has_text(css(".hint"), "holds 0 of 24")
}
