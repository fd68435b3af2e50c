import ../rules/places { trapped_creek }
import ./world { step_seconds }

const creek = trapped_creek

// Swims an eel until it reaches a pond, in a creek that closes after this many steps.
fn journey(toward: Place, open_steps: Int) -> (List<Landmark>, Place) {
  var eel = Eel {
    length: 600,
    course: :in_channel(Passage { route: creek, toward, progress: 0 }),
    at: basin_of(routes[creek].beyond(toward)).center,
  }

  var passed = List<Landmark>()
  for step in 0..1000 {
    :in_channel(passage) = eel.course else break
    passed.push(follow(edit eel, passage, step < open_steps, 0.125) else continue)
    if passed.last() == :far_end { return (passed, passage.toward) }
  }

  panic("the eel never arrived")
}

expect journey(:lagoon, 1000) == ([:sill, :trap, :far_end], :lagoon)
expect journey(:swamp, 1000) == ([:trap, :sill, :far_end], :swamp)

test "when a channel closes, an eel only gets through if it's already over the sill" {
  toward = each(Place.lagoon, Place.swamp)
  (passed, reached) = journey(toward, each(0..30))
  expect passed.has(:sill) == (reached == toward)
  expect journey(toward, 0).1 != toward
}

test "on every route, the fastest eel can't pass both the sill and the trap in one step" {
  stride = 12 * pace(Eel { length: 600, quirk: 0.9999 / 91 }) * step_seconds
  expect curves.all(curve => curve.span() * (trap_along - sill_along) > stride)
}
