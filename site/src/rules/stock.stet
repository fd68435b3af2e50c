// All the eels that have ever entered the wetland. Other modules can only move an eel from one fate
// to another through these methods, so none is lost or counted twice, whatever they do.
import ./eel { Eel }
import ./places { RouteId }
import ./trap { Trap, Weave, capacity }

// `at_camp` counts the eels that have been lifted out of the baskets and carried home. `departed`
// has their tags, and those of the eels that have gone to sea.
pub type Stock {
  pub readonly entered: Int = 0,
  pub readonly swimming: List<Eel> = [],
  pub readonly traps: Map<RouteId, Trap> = Map(),
  pub readonly at_camp: Int = 0,
  pub readonly gone_to_sea: Int = 0,
  departed: ProofOnly<List<Int>> = proof_only([]),
}
  // Every eel that enters is swimming, caught or gone to sea.
  claim @entered
    == @swimming.size + @traps.values().sum(trap => trap.held.size) + @at_camp + @gone_to_sea
  claim @at_camp >= 0 and @gone_to_sea >= 0
  // They're the same eels. Each tag that has been given out is in just one place, and no other is.
  claim every tag: Int {
    tagged(@swimming, tag)
        + @traps.values().sum(trap => tagged(trap.held, tag))
        + @departed.count(gone => gone == tag)
      == (if 0 <= tag < @entered { 1 } else { 0 })
  }
  claim @departed.size == @at_camp + @gone_to_sea

// A saved stock has no list of the departed, who are all those that aren't in it.
pub data SavedStock {
  entered: Int,
  swimming: List<Eel>,
  traps: Map<RouteId, Trap>,
  at_camp: Int,
  gone_to_sea: Int,
}

// A saved stock is only read if it keeps the claims above.
pub Stock is StandIn {
  fn stand_in(self) -> SavedStock {
    SavedStock {
      entered: @entered,
      swimming: @swimming,
      traps: @traps,
      at_camp: @at_camp,
      gone_to_sea: @gone_to_sea,
    }
  }

  fn from_stand_in(take saved: SavedStock) -> Stock? {
    SavedStock { entered, swimming, traps, at_camp, gone_to_sea } = take saved
    tags = tags_of(swimming, traps.values())
    if at_camp < 0 or gone_to_sea < 0 { return none }
    if entered != i128(at_camp) + gone_to_sea + tags.size { return none }
    if not are_distinct_below(tags, entered) { return none }

    proof others_make_up_the_rest(tags, entered)
    spec departed = others_below(tags, entered)
    Stock { entered, swimming, traps, at_camp, gone_to_sea, departed: proof_only(departed) }
  }
}

// No stock is refused, and each comes back with the same eels in the same places.
pub proof fn stock_comes_back(stock: Stock) {
  claim Stock.from_stand_in(stock.stand_in()) is some(back)
    and identical(back.swimming, stock.swimming)
    and identical(back.traps, stock.traps)
    and (back.entered, back.at_camp, back.gone_to_sea)
      == (stock.entered, stock.at_camp, stock.gone_to_sea)
}

fn tags_of(swimming: [Eel], traps: [Trap]) -> List<Int> {
  claim result.size == swimming.size + traps.sum(trap => trap.held.size)
  claim every tag: Int {
    result.count(other => other == tag)
      == tagged(swimming, tag) + traps.sum(trap => tagged(trap.held, tag))
  }

  var tags = swimming.map(eel => eel.tag)
  for done, trap in traps {
    invariant tags.size == swimming.size + traps[..done].sum(basket => basket.held.size)

    tags.append(trap.held.map(eel => eel.tag))
  }

  tags
}

fn are_distinct_below(tags: [Int], limit: Int) -> Bool {
  claim result == every tag: Int { tags.count(other => other == tag) <= Int(0 <= tag < limit) }

  var seen = Set<Int>()
  for done, tag in tags {
    invariant every known: Int {
      tags[..done].count(other => other == known) == Int(seen.has(known))
        and (0 <= known < limit or not seen.has(known))
    }

    prove tags.count(other => other == tag) >= tags[..done].count(other => other == tag) + 1
    if tag < 0 or tag >= limit or seen.has(tag) { return false }
    seen.add(tag)
  }

  true
}

spec fn others_below(tags: [Int], limit: Int) -> [Int] {
  range_list(0, limit).filter(tag => not tags.has(tag))
}

proof fn others_make_up_the_rest(tags: [Int], limit: Int) {
  require limit >= 0, every tag: Int { tags.count(other => other == tag) <= 1 }
  claim others_below(tags, limit).size + tags.count(tag => 0 <= tag < limit) == limit
  claim every tag: Int {
    others_below(tags, limit).count(other => other == tag)
      == Int(0 <= tag < limit and not tags.has(tag))
  }

  if limit > 0 {
    others_make_up_the_rest(tags, limit - 1)
    prove tags.count(tag => 0 <= tag < limit)
      == tags.count(tag => 0 <= tag < limit - 1) + tags.count(tag => tag == limit - 1)
    prove tags.count(tag => tag == limit - 1) == Int(tags.has(limit - 1))
  }
}

spec fn tagged(eels: [Eel], tag: Int) -> Int { eels.count(eel => eel.tag == tag) }

pub spec fn Stock.held_at(self, route: RouteId) -> [Eel] {
  if @traps.get(route) is some(trap) { trap.held } else { [] }
}

spec fn are_other_traps_alike(a: Stock, b: Stock, route: RouteId) -> Bool {
  every other: RouteId {
    other == route or identical(a.traps.get(other), b.traps.get(other))
  }
}

pub fn Stock.new() -> Stock { Stock {} }

pub data Census { entered: Int, swimming: Int, caught: Int, gone_to_sea: Int }

// The four numbers that the page shows.
pub fn Stock.census(self) -> Census {
  claim result.entered == result.swimming + result.caught + result.gone_to_sea
  claim result.entered == @entered and result.swimming == @swimming.size
  claim result.gone_to_sea == @gone_to_sea

  caught = @traps.values().sum(trap => trap.held.size) + @at_camp
  Census { entered: @entered, swimming: @swimming.size, caught, gone_to_sea: @gone_to_sea }
}

pub fn Stock.admit(edit self, eel: Eel) {
  claim @entered == old @entered + 1 and @swimming.size == old @swimming.size + 1
  claim identical(@swimming, old @swimming + [Eel { ..eel, tag: old @entered }])

  @swimming.push(Eel { ..eel, tag: @entered })
  @entered += 1
}

// Lets the caller move or feed each swimming eel, but not add or remove one, or make it another.
pub fn Stock.tend(edit self, change: fn(Int, edit Eel)) {
  claim @swimming.size == old @swimming.size
  claim every index, eel in @swimming { eel.is_later_self_of((old @swimming)[index]) }

  for index in 0..@swimming.size { change(index, edit @swimming[index]) }
}

// Here and in `meet_trap`, the last eel takes the index of the one that leaves.
pub fn Stock.go_to_sea(edit self, index: Size) {
  require index < @swimming.size
  claim @gone_to_sea == old @gone_to_sea + 1 and @entered == old @entered
  claim identical(@swimming, (old @swimming).swap_removed(index)) and identical(@traps, old @traps)

  @departed = proof_only(@departed + [@swimming[index].tag])
  _ = @swimming.swap_remove(index)
  @gone_to_sea += 1
}

// Returns true if there's a trap on the route, and it holds the eel.
pub fn Stock.meet_trap(edit self, index: Size, route: RouteId) -> Bool {
  require index < @swimming.size
  spec thickness = old @swimming[index].thickness()
  claim result
    == ((old @traps).get(route) is some(basket)
      and thickness >= basket.weave
      and basket.held.size < capacity)
  claim @swimming.size == old @swimming.size - (if result { 1 } else { 0 })
  claim @gone_to_sea == old @gone_to_sea and @entered == old @entered
  claim if result {
    identical(@held_at(route), (old self).held_at(route) + [(old @swimming)[index]])
      and identical(@swimming, (old @swimming).swap_removed(index))
      and are_other_traps_alike(self, old self, route)
  } else {
    identical(self, old self)
  }

  if edit @traps.get(route) is some(trap) and trap.catch_eel(@swimming[index]) {
    _ = @swimming.swap_remove(index)
    return true
  }

  false
}

// Sets a new trap, or changes the weave of the one that's there.
pub fn Stock.set_trap(edit self, route: RouteId, weave: Weave) {
  claim @traps.get(route)?.weave == weave
  claim is_permutation(@swimming + @held_at(route), old @swimming + (old self).held_at(route))
  claim are_other_traps_alike(self, old self, route)

  var trap = @traps.swap_remove(route) else Trap(weave)
  @swimming.append(trap.reweave(weave))
  @traps[route] = trap
}

// The eels that were in it swim on.
pub fn Stock.remove_trap(edit self, route: RouteId) {
  claim not @traps.has(route) and @at_camp == old @at_camp
  claim identical(@swimming, old @swimming + (old self).held_at(route))
  claim are_other_traps_alike(self, old self, route)

  trap = @traps.swap_remove(route) else return
  @swimming.extend(trap.held)
}

// Puts a route's trap back as it once was, or removes it if there was none. Of the eels that it
// held then, those that are still swimming go back in while there's room.
pub fn Stock.put_trap_back(edit self, route: RouteId, earlier: read Trap?) {
  claim @traps.get(route)?.weave == earlier?.weave and are_other_traps_alike(self, old self, route)
  claim @entered == old @entered and @at_camp == old @at_camp and @gone_to_sea == old @gone_to_sea

  // It frees no eel that its gaps can hold, and leaves none of its old catch out that it could
  // hold.
  claim if earlier is some(basket) {
    (old self).held_at(route)
      .filter(eel => eel.thickness() >= basket.weave)
      .is_prefix_of(@held_at(route))
  }

  claim if earlier is some(basket) and @held_at(route).size < capacity {
    every freed in basket.held { holdable(@swimming, freed.tag, basket.weave) == 0 }
  }

  trap = earlier else return @remove_trap(route)
  @set_trap(route, trap.weave)
  spec kept = @held_at(route)
  for done, freed in trap.held {
    invariant kept.is_prefix_of(@held_at(route)) and @traps.get(route)?.weave == trap.weave
    invariant @held_at(route).size == capacity
      or every index in 0..done { holdable(@swimming, trap.held[index].tag, trap.weave) == 0 }

    @catch_again(route, freed)
  }
}

spec fn holdable(eels: [Eel], tag: Int, weave: Weave) -> Int {
  eels.count(eel => eel.tag == tag and eel.thickness() >= weave)
}

// The eel may have grown and swum far since. It keeps its length, and goes back to where it lay.
fn Stock.catch_again(edit self, route: RouteId, earlier: Eel) {
  claim @traps.get(route)?.weave == (old @traps).get(route)?.weave
    and are_other_traps_alike(self, old self, route)
  claim (old self).held_at(route).is_prefix_of(@held_at(route))
  claim if @traps.get(route) is some(basket) {
    every tag: Int {
      holdable(@swimming, tag, basket.weave) <= holdable(old @swimming, tag, basket.weave)
    }
  }

  claim if @traps.get(route) is some(basket) and basket.held.size < capacity {
    holdable(@swimming, earlier.tag, basket.weave) == 0
  }

  prove tagged(@swimming, earlier.tag) <= 1
  index = @swimming.find_where(eel => eel.tag == earlier.tag) else return
  prove tagged(@swimming.swap_removed(index), earlier.tag) == 0
  returned = Eel { ..@swimming[index], course: earlier.course, at: earlier.at }
  if edit @traps.get(route) is some(trap) and trap.catch_eel(returned) {
    _ = @swimming.swap_remove(index)
  }
}

// Empties a basket, and returns the eels that are carried to the camp.
pub fn Stock.lift_trap(edit self, route: RouteId) -> List<Eel> {
  claim @at_camp == old @at_camp + result.size and @swimming.size == old @swimming.size
  claim identical(result, (old self).held_at(route)) and @held_at(route).size == 0
  claim identical(@swimming, old @swimming)
    and @traps.get(route)?.weave == (old @traps).get(route)?.weave
  claim are_other_traps_alike(self, old self, route)

  trap = @traps.swap_remove(route) else return []
  @traps[route] = Trap(trap.weave)
  @at_camp += trap.held.size
  @departed = proof_only(@departed + trap.held.map(eel => eel.tag))
  trap.held
}
