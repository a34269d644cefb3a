// Yarn that's laid in an empty needle has nothing below it. Inside the fabric that leaves a hole,
// but when casting on or widening it doesn't. A hole that's meant to be there is an eyelet.
import ./loops { LoopId, Loops, Place }
import ./needles { Offset }
import ./spans { along }

// What became of the loops that a needle gave up.
pub type Fate =
  // They were dropped, fastened off or handed to no needle.
  | off_needles
  // They were handed to an empty needle. They stay or leave there together, so this is just one.
  | parked(LoopId)
  // They were handed to a needle that had loops of its own.
  | joined

pub data Emptying { step: Size, fate: Fate }

// The positions of the outermost knitted stitches on the needles.
pub data Edges { left: Int, right: Int }

pub fn Edges.surround(self, position: Int) -> Bool { @left < position < @right }

pub fn Edges.include(self, position: Int) -> Bool { @left <= position <= @right }

pub spec fn is_between(edges: Edges?, position: Int) -> Bool {
  edges is some(both) and both.left < position < both.right
}

pub spec fn is_at_or_between(edges: Edges?, position: Int) -> Bool {
  edges is some(both) and both.left <= position <= both.right
}

// Whether the needles, on either bed, have a knitted stitch on each side of this position. That's
// a loop which holds another.
spec fn is_inside_fabric(places: [Place], offset: Int, position: Int) -> Bool {
  (any place in places {
    holder_position(place, places, offset) is some(at) and at < position
  })
    and any place in places {
      holder_position(place, places, offset) is some(at) and at > position
    }
}

// Whether either bed has a knitted stitch at this position.
pub spec fn has_stitch_at(places: [Place], offset: Int, position: Int) -> Bool {
  any place in places { holder_position(place, places, offset) == position }
}

// Whether these edges have just the inside of the fabric between them, and a stitch at each.
pub spec fn are_edges_of(edges: Edges?, places: [Place], offset: Int) -> Bool {
  opaque

  every position: Int {
    is_inside = is_inside_fabric(places, offset, position)
    is_between(edges, position) == is_inside
      and is_at_or_between(edges, position)
        == (is_inside or has_stitch_at(places, offset, position))
  }
}

spec fn holder_position(place: Place, places: [Place], offset: Int) -> Int? {
  :held_by(later) = place else return none
  if places.get(later) is some(:on(needle)) { along(needle, offset) } else { none }
}

// Loops that have only been cast on don't count, since a cast-on often takes two passes, and the
// second fills the gaps in the first.
pub fn fabric_edges(loops: Loops, offset: Offset) -> Edges? {
  claim are_edges_of(result, loops.places, offset)

  positions = loops.hooks.filter_map((needle, hook) => {
    if hook.any(id => not loops.below[id].is_empty()) { needle.position(offset) } else { none }
  })

  prove every at in positions {
    any place in loops.places { holder_position(place, loops.places, offset) == at }
  } by {
    prove every needle, hook in loops.hooks {
      every id in hook {
        if not loops.below[id].is_empty() {
          holder_position(loops.places[loops.below[id][0]], loops.places, offset)
            == along(needle, offset)
        }
      }
    }
  }

  prove every place in loops.places {
    if holder_position(place, loops.places, offset) is some(at) { positions.has(at) }
  }

  Edges { left: try positions.min(), right: try positions.max() }
}
