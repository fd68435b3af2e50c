fn stock_of(lengths: [eel.Length]) -> Stock {
  var stock = Stock()
  for length in lengths { stock.admit(Eel { length }) }
  stock
}

test "a large eel is caught, a young one swims on, and a third goes to sea" {
  var stock = stock_of([200, 900, 1000])
  stock.set_trap(4, 35)
  stock.go_to_sea(2)
  expect not stock.meet_trap(1, 5)
  expect stock.meet_trap(1, 4)
  expect not stock.meet_trap(0, 4)
  expect stock.census() == Census { entered: 3, swimming: 1, caught: 1, gone_to_sea: 1 }
}

test "removing a trap frees the eels in it, but not those already carried home" {
  var stock = stock_of([800, 900])
  stock.set_trap(4, 35)
  _ = stock.meet_trap(1, 4)
  expect stock.lift_trap(4).map(eel => eel.length) == [900]
  _ = stock.meet_trap(0, 4)
  stock.remove_trap(4)
  expect stock.census() == Census { entered: 2, swimming: 1, caught: 1, gone_to_sea: 0 }
}

test "a trap that's put back takes its freed eels only while it has room" {
  var stock = stock_of([600, 700] + List.filled(23, eel.Length(1000)))
  stock.set_trap(4, 30)
  for index in [1, 0] { _ = stock.meet_trap(index, 4) }
  earlier = copy stock
  stock.set_trap(4, 50)
  for index in reverse 0..25 { _ = stock.meet_trap(index, 4) }
  stock.put_trap_back(4, earlier.traps.get(4))
  expect stock.census() == Census { entered: 25, swimming: 1, caught: 24, gone_to_sea: 0 }
  expect stock.traps.get(4)?.weave == 30 and stock.swimming[0].length == 600
}

type Spot = Int where 0 <= it <= 1
type Step = set(Spot, Weave) | meet(Spot, u8) | leave(u8) | lift(Spot) | remove(Spot)

// The claims follow each eel by its tag. This follows it by its length, which is its own too.
test "each eel is in exactly one place, whatever is done" (steps: List<Step>) {
  lengths = List.filled_by(21, k => eel.Length(100 + 50 * k))
  var stock = stock_of(lengths), found = List<Eel>()
  stock.set_trap(0, 10)
  for step in steps {
    count = stock.swimming.size
    match step {
      :set(route, weave) => stock.set_trap(route, weave)
      :meet(route, pick) => if count > 0 { _ = stock.meet_trap(pick % count, route) }
      :lift(route) => found.append(stock.lift_trap(route))
      :remove(route) => stock.remove_trap(route)
      :leave(pick) => if count > 0 {
        found.push(stock.swimming[pick % count])
        stock.go_to_sea(pick % count)
      }
    }
  }

  found.extend(stock.swimming)
  for _, trap in stock.traps { found.extend(trap.held) }
  expect found.map(eel => eel.length).sorted() == lengths
  expect found.all(eel => lengths[eel.tag] == eel.length)
}
