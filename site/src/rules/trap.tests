test "an eel as thick as the gap is held, and one a hair thinner gets through" {
  var trap = Trap(35)
  expect not trap.catch_eel(Eel { length: 699 })
  expect trap.catch_eel(Eel { length: 700 })
  expect trap.held.map(eel => eel.length) == [700]
}

test "a full basket takes no more" {
  var trap = Trap(10)
  for _ in 0..24 { expect trap.catch_eel(Eel { length: 900 }) }
  expect not trap.catch_eel(Eel { length: 900 })
}

test "a wider weave lets the smaller eels out" {
  var trap = Trap(10)
  for length in [300, 900, 799, 800] { _ = trap.catch_eel(Eel { length }) }
  expect trap.reweave(40).map(eel => eel.length) == [300, 799]
  expect trap.held.map(eel => eel.length) == [900, 800]
}
