// What a student can do to a route.
import ../rules/places { RouteId, routes }
import ../rules/stock { Stock }
import ../rules/trap { Weave }
import ../rules/water { Height }
import ../rules/works { Refusal, Works }

pub type Piece = trap | wall | channel
pub type Job = cut(Height) | wall(Height) | trap(Weave) | remove(Piece)

// Only the heights and the stone have a say in this. It can't see the date or the eels.
pub spec fn Job.is_allowed(self, id: RouteId, works: Works) -> Bool {
  match self {
    :cut(bed) => works.can_cut(id, bed)
    :wall(top) => works.can_wall(id, top)
    :trap(_) => works.channels[id].bed is not none
    :remove(_) => true
  }
}

pub fn Job.carry_out(self, id: RouteId, edit works: Works, edit stock: Stock) {
  claim succeeds == @is_allowed(id, old works)

  // A trap is set wherever there's a channel, with the weave that was chosen, and nowhere else.
  claim if self is :trap(weave) {
    succeeds == (works.channels[id].bed is not none)
      and (fails or stock.traps.get(id)?.weave == weave)
  }

  // Filling a channel in leaves no trap on dry land.
  claim if self is :remove(:trap) | :remove(:channel) { succeeds and not stock.traps.has(id) }

  match self {
    :cut(bed) => works.cut(id, bed)
    :wall(top) => works.build_wall(id, top)
    :trap(weave) => {
      if works.channels[id].bed is none { fail Refusal.no_channel }
      stock.set_trap(id, weave)
    }
    :remove(:trap) => stock.remove_trap(id)
    :remove(:wall) => works.remove_wall(id)
    :remove(:channel) => {
      stock.remove_trap(id)
      works.fill_in(id)
    }
  }
}

// What people have put on a route, from the top down.
pub fn pieces_on(id: RouteId, works: Works, stock: Stock) -> List<Piece> {
  Piece.all.filter(piece => match piece {
    :trap => stock.traps.has(id)
    :wall => works.channels[id].wall is not none
    :channel => works.channels[id].bed != routes[id].creek
  })
}
