// Yarn that's laid in an empty needle has nothing below it. That leaves a hole if the needle is
// inside the fabric, or was emptied and faces a knitted stitch. Casting on doesn't, and nor does
// widening onto an unused needle at an outer edge. A hole that's meant to be there, and forms as it
// should, is an eyelet. An opening is either of them.
import ./extents { Extent }
import ./loops { LoopId, Loops, Place }
import ./needles { Needle, Offset }
import ./spans { along }
import ./stitches { Stitch }
import ./warnings { Problem }

// What became of the loops that a needle gave up.
pub type Fate =
  // They were dropped, fastened off or handed to no needle.
  | off_needles
  // They were handed to an empty needle. They stay or leave there together, so this is just one.
  | parked(LoopId)
  // They were handed to a needle that had loops of its own.
  | joined

pub data Emptying { step: Size, fate: Fate }

// What the machine remembers in order to judge the yarn that it lays.
pub type Holes {
  // The positions of the outermost knitted stitches on the needles, as the latest pass began.
  pub readonly edges: Extent? = none,
  // When and how each needle last gave up its loops. Those that a shift passes through it aren't
  // its own.
  pub readonly emptied: Map<Needle, Emptying> = Map(),
}

pub fn Holes.new() -> Holes { Holes {} }

pub fn Holes.begin_pass(edit self, loops: Loops, offset: Offset) {
  @edges = fabric_edges(loops, offset)
}

pub fn Holes.note_emptied(edit self, needle: Needle, step: Size, fate: Fate) {
  @emptied[needle] = Emptying { step, fate }
}

// `began_at` is the step where an opening began, if there's one under the loop.
pub data Finding { fault: Problem?, began_at: Size?, is_eyelet: Bool }

// Judges a loop that's about to be made, so `loops` and `stitches` don't have it yet.
pub fn Holes.judge(
  self,
  new: Stitch,
  is_marked: Bool,
  loops: Loops,
  stitches: [Stitch],
) -> Finding {
  expects_eyelet = is_marked and not @has_lost_its_loops(new.needle, loops)
  fault = if expects_eyelet {
    @eyelet_fault(new.needle, loops, stitches)
  } else {
    @hole_fault(new.needle, new.position, loops)
  }

  is_eyelet = expects_eyelet and fault is none
  is_open = is_eyelet or fault is some(:hole(_, _) | :unfinished_eyelet(_, _, _))
  began_at = if is_open { @emptied.get(new.needle)?.step else new.made_at } else { none }
  Finding { fault, began_at, is_eyelet }
}

// Whether a needle is empty because its loops left the machine, which no mark makes an eyelet of.
fn Holes.has_lost_its_loops(self, needle: Needle, loops: Loops) -> Bool {
  loops.on(needle).is_empty() and @emptied.get(needle)?.fate == :off_needles
}

// What would be wrong with laying yarn in this needle, if no eyelet is expected there.
fn Holes.hole_fault(self, needle: Needle, position: Int, loops: Loops) -> Problem? {
  edges = try @edges
  if not loops.on(needle).is_empty() { return none }

  // An empty needle at an edge faces the outermost stitch. That's only widening if it's unused.
  emptied_at = @emptied.get(needle)?.step
  is_hole = if emptied_at is none { edges.surrounds(position) } else { edges.covers(position) }
  if is_hole { :hole(needle, emptied_at) } else { none }
}

// What would keep an eyelet from forming at this needle.
fn Holes.eyelet_fault(self, needle: Needle, loops: Loops, stitches: [Stitch]) -> Problem? {
  count = loops.on(needle).size
  if count > 0 { return :no_eyelet(needle, count) }

  Emptying { step, fate: :parked(id) } = (try @emptied.get(needle)) else return none
  :on(now) = loops.places[id] else return none
  if stitches[id].arrived_at() == step { :unfinished_eyelet(needle, step, now) } else { none }
}

pub spec fn is_between(edges: Extent?, position: Int) -> Bool {
  edges is some(both) and both.left < position < both.right
}

pub spec fn is_at_or_between(edges: Extent?, position: Int) -> Bool {
  edges is some(both) and both.left <= position <= both.right
}

// Whether the needles, on either bed, have a knitted stitch on each side of this position. That's
// a loop which holds another.
spec fn is_inside_fabric(places: [Place], offset: Int, position: Int) -> Bool {
  (any place in places {
    holder_position(place, places, offset) is some(at) and at < position
  })
    and any place in places {
      holder_position(place, places, offset) is some(at) and at > position
    }
}

// Whether either bed has a knitted stitch at this position.
pub spec fn has_stitch_at(places: [Place], offset: Int, position: Int) -> Bool {
  any place in places { holder_position(place, places, offset) == position }
}

// Whether these edges have just the inside of the fabric between them, and a stitch at each.
pub spec fn are_edges_of(edges: Extent?, places: [Place], offset: Int) -> Bool {
  opaque

  every position: Int {
    is_inside = is_inside_fabric(places, offset, position)
    is_between(edges, position) == is_inside
      and is_at_or_between(edges, position)
        == (is_inside or has_stitch_at(places, offset, position))
  }
}

spec fn holder_position(place: Place, places: [Place], offset: Int) -> Int? {
  :held_by(later) = place else return none
  if places.get(later) is some(:on(needle)) { along(needle, offset) } else { none }
}

// Loops that have only been cast on don't count, since a cast-on often takes two passes, and the
// second fills the gaps in the first.
fn fabric_edges(loops: Loops, offset: Offset) -> Extent? {
  claim are_edges_of(result, loops.places, offset)

  positions = loops.hooks.filter_map((needle, hook) => {
    if hook.any(id => not loops.below[id].is_empty()) { needle.position(offset) } else { none }
  })

  prove every at in positions {
    any place in loops.places { holder_position(place, loops.places, offset) == at }
  } by {
    prove every needle, hook in loops.hooks {
      every id in hook {
        if not loops.below[id].is_empty() {
          holder_position(loops.places[loops.below[id][0]], loops.places, offset)
            == along(needle, offset)
        }
      }
    }
  }

  prove every place in loops.places {
    if holder_position(place, loops.places, offset) is some(at) { positions.has(at) }
  }

  Extent { left: try positions.min(), right: try positions.max() }
}
