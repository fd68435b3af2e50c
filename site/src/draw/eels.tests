import ../rules/places { lagoon_mouth }

fn figures_by_tag(world: World) -> List<Figure?> {
  var figures: List<Figure?> = List.filled(world.stock.entered, none)
  for index, figure in swimming_in(world) { figures[world.stock.swimming[index].tag] = figure }
  figures
}

// The fastest eel swims 17.3 units a second, and a step would take it over 2 at once.
test "on Play, the eels glide in every frame, and none jumps, even as a wall turns it back" {
  var world = World.for_class()
  for frame in 0..120 {
    if frame == 60 { world.work(lagoon_mouth, :wall(200)) }
    before = figures_by_tag(world)
    world.advance(1.0 / 60.0)
    var gliding = 0
    for tag, figure in figures_by_tag(world) {
      (some(was), some(now)) = (before[tag], figure) else continue
      expect (now.head - was.head).length() < 17.3 / 60
      expect (now.heading - was.heading).length() < 0.27
      gliding += Int(now.head != was.head)
    }

    expect gliding > world.stock.swimming.size * 95 / 100
  }
}
