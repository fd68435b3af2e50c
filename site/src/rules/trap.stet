// A woven basket, which holds the eels that are too thick to slip through its gaps.
import bytes { Bytes }
import ./eel { Eel, slenderness }

// The gap between two reeds, in millimetres.
pub const finest_weave = 5
pub const widest_weave = 50
pub type Weave = Int where finest_weave <= it <= widest_weave

// Eels swim round a basket that's full.
pub const capacity = 24

pub fn shortest_held_by(weave: Weave) -> Int { weave * slenderness }

pub type Trap { pub readonly weave: Weave, pub readonly held: List<Eel> = [] }
  // A trap never holds an eel smaller than its weave.
  claim every eel in @held { eel.thickness() >= @weave }
  // Nor does it hold one that's shorter than the page says it will.
  claim every eel in @held { eel.length >= shortest_held_by(@weave) }
  // With gaps of 25 millimetres or more, all of the young get through.
  claim every eel in @held { @weave < 25 or eel.stage() != :young }
  claim @held.size <= capacity

pub Trap is Bytes

pub fn Trap.new(weave: Weave) -> Trap { Trap { weave } }

// Returns false if the eel gets past.
pub fn Trap.catch_eel(edit self, eel: Eel) -> Bool {
  claim result == (eel.thickness() >= @weave and old @held.size < capacity)
  claim @held.size == old @held.size + (if result { 1 } else { 0 })
  claim identical(@held, if result { old @held + [eel] } else { old @held })
  claim @weave == old @weave

  if eel.thickness() < @weave or @held.size == capacity { return false }
  @held.push(eel)
  true
}

// Returns the eels that slip out through the new gaps.
pub fn Trap.reweave(edit self, weave: Weave) -> List<Eel> {
  claim @weave == weave
  claim @held.size + result.size == old @held.size
  claim every eel in result { eel.thickness() < weave }
  claim is_permutation(@held + result, old @held)

  freed = @held.filter(eel => eel.thickness() < weave)
  @held.retain(eel => eel.thickness() >= weave)
  @weave = weave
  freed
}
