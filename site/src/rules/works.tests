import ./places { route_between }

test "a pond is cut off once the water is under its lowest exit, and not when it's level with it" {
  works = Works()
  expect works.cut_off_at(80) == [:reed, :lava, :moon]
  expect works.cut_off_at(79) == [:reed, :lava, :moon, :duck]
}

test "a pond that has no exits is cut off at any level" {
  expect Works().cut_off_at(max_height) == [:moon]
}

test "a low channel keeps a pond linked, and a high one doesn't" {
  var works = Works()
  works.cut(route_between(:moon, :heron), 50)
  expect works.cut_off_at(45).has(:moon)
  works.cut(route_between(:moon, :heron), 40)
  expect not works.cut_off_at(45).has(:moon)
  expect works.stone_left == 84
}

test "a wall closes a creek until the water tops it" {
  var works = Works()
  id = route_between(:frog, :swamp)
  works.build_wall(id, 90)
  expect works.stone_left == 93
  expect works.cut_off_at(89).has(:frog) and not works.cut_off_at(90).has(:frog)
  works.remove_wall(id)
  expect works == Works()
}

test "a new bed keeps a wall that stands above it, and buries one that doesn't" {
  var works = Works()
  id = route_between(:moon, :heron)
  works.cut(id, 20)
  works.build_wall(id, 90)
  works.cut(id, 80)
  expect works.channels[id] == Channel { bed: 80, wall: 90 }
  works.cut(id, 90)
  expect works.channels[id] == Channel { bed: 90 }
}

test "work that makes no sense is refused" {
  var works = Works()
  expect works.build_wall(route_between(:moon, :heron), 90) fails Refusal.no_channel
  expect works.build_wall(route_between(:lava, :reed), 130) fails Refusal.wall_too_low
  expect works.cut(route_between(:lava, :reed), 140) fails Refusal.creek_is_lower
}

test "the stone runs out, and filling a channel in gives it back" {
  var works = Works()
  for id in [2, 3, 5, 7, 10] { works.cut(id, 0) }
  expect works.stone_left == 0
  expect works.cut(12, 190) fails Refusal.not_enough_stone
  works.fill_in(2)
  expect works.stone_left == 20
}
