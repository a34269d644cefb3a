// Where every loop is. Only this module can move one, so its claims cover the whole program.
import ./needles { Needle }

// Loops are numbered from 0 in the order that they're made.
pub type LoopId = Size

pub type Place = on(Needle) | held_by(LoopId) | dropped | fastened_off

// The needle that a loop is on, or else the one that holds the top of its wale.
pub spec fn hangs_from(places: [Place], id: Int) -> Needle? {
  decreases places.size - id

  match try places.get(id) {
    :on(needle) => needle
    :held_by(later) if later > id => hangs_from(places, later)
    else => none
  }
}

// Whether a loop has been fastened off, or else the one at the top of its wale has.
pub spec fn is_in_fastened_wale(places: [Place], id: Int) -> Bool {
  decreases places.size - id

  match places.get(id) {
    some(:held_by(later)) if later > id => is_in_fastened_wale(places, later)
    some(:fastened_off) => true
    else => false
  }
}

pub type Loops {
  pub readonly places: List<Place> = [],
  // For each loop, the loops that it was drawn through.
  pub readonly below: List<List<LoopId>> = [],
  // The loops in each needle's hook. An empty needle may have no entry.
  pub readonly hooks: Map<Needle, List<LoopId>> = Map(),
  // For each loop, itself or one higher in its wale, so that a search for the top can skip rows.
  shortcuts: List<LoopId> = [],
}
  claim @below.size == @shortcuts.size == @places.size
  claim every id, higher in @shortcuts {
    id <= higher < @places.size and hangs_from(@places, higher) == hangs_from(@places, id)
  }
  // A loop that's on a needle is in that needle's hook exactly once.
  claim every id, place in @places {
    if place is :on(needle) {
      @hooks.has(needle) and @hooks[needle].count(each => each == id) == 1
    }
  }
  // A hook has no other loops.
  claim every needle, hook in @hooks {
    every id in hook { id < @places.size and @places[id] == :on(needle) }
  }
  // A held loop is held by a later one, which was drawn through it and hasn't been dropped.
  claim every id, place in @places {
    if place is :held_by(later) {
      id < later < @places.size and @below[later].has(id) and @places[later] != :dropped
    }
  }
  // A loop keeps hold of those that it was drawn through, until it's dropped.
  claim every later, held in @below {
    every id in held {
      id < later and (@places[id] == :held_by(later) or @places[later] == :dropped)
    }
  }

// So a claim about the loops that hang from needles leaves out only dropped and fastened wales.
pub proof fn only_dropped_and_fastened_wales_hang_from_nothing(loops: Loops, id: LoopId) {
  require id < loops.places.size
  claim (hangs_from(loops.places, id) is none)
    == (loops.places[id] == :dropped or is_in_fastened_wale(loops.places, id))
}

pub fn Loops.new() -> Loops {
  claim result.places.is_empty()

  Loops {}
}

pub fn Loops.on(self, needle: Needle) -> [LoopId] {
  claim every id in result { id < @places.size and result.count(each => each == id) == 1 }
  claim every id, place in @places { result.has(id) == (place == :on(needle)) }

  if @hooks.get(needle) is some(hook) { hook } else { [] }
}

// Whether each earlier loop is where it was or has left the needles.
pub spec fn Loops.stay_or_leave(self, earlier: Loops) -> Bool {
  @places.size >= earlier.places.size
    and every id, was in earlier.places { @places[id] == was or @places[id] is not :on(_) }
}

// Returns the loops that are on any needle.
pub fn Loops.on_needles(self) -> List<LoopId> {
  claim every id, place in @places {
    if place is :on(_) { result.has(id) }
  }

  claim every id in result { id < @places.size and @places[id] is :on(_) }

  @hooks.values().flat_map(hook => hook)
}

// The needle that a loop is on or hangs from, if there still is one. A stitch may wait for
// thousands of rows and racks, so each search lengthens the shortcuts that it takes.
pub fn Loops.find_needle(edit self, id: LoopId) -> Needle? {
  claim result == hangs_from(@places, id)

  var top = id
  while @places[top] is :held_by(later) {
    higher = max(later, @shortcuts[top])
    @shortcuts[top] = @shortcuts[higher]
    top = higher
  }

  if @places[top] is :on(needle) { needle } else { none }
}

// Draws a new loop through all that the needle holds, and releases those.
pub fn Loops.knit(edit self, needle: Needle) -> LoopId {
  claim result == (old @places).size and @places.size == result + 1
  claim @places[result] == :on(needle)
  claim every id, was in old @places {
    @places[id] == if was == :on(needle) { :held_by(result) } else { was }
  }

  claim every id, _ in old @places { hangs_from(@places, id) == hangs_from(old @places, id) }

  new = @places.size
  released = empty_hook(edit @hooks, needle)
  move_all(edit @places, released, :held_by(new))
  @places.push(:on(needle))
  @below.push(released)
  @shortcuts.push(new)
  @hooks[needle] = [new]
  new
}

// Adds a new loop to those that the needle holds.
pub fn Loops.tuck(edit self, needle: Needle) -> LoopId {
  claim result == (old @places).size and @places == old @places + [:on(needle)]
  claim every id, _ in old @places { hangs_from(@places, id) == hangs_from(old @places, id) }

  new = @places.size
  @places.push(:on(needle))
  @below.push([])
  @shortcuts.push(new)
  @hooks.get_or_insert(needle, []).push(new)
  new
}

// Adds all of one needle's loops to another's.
pub fn Loops.hand_over(edit self, from: Needle, to: Needle) {
  claim @places.size == (old @places).size
  claim every id, was in old @places {
    @places[id] == if was == :on(from) { :on(to) } else { was }
  }

  claim every id, _ in old @places {
    hangs_from(@places, id)
      == if hangs_from(old @places, id) == from { to } else { hangs_from(old @places, id) }
  }

  moved = empty_hook(edit @hooks, from)
  move_all(edit @places, moved, :on(to))
  @hooks.get_or_insert(to, []).extend(moved)
}

// Takes a needle's only loop off it. That loop keeps hold of those below it, so none of them runs.
pub fn Loops.fasten_off(edit self, needle: Needle) {
  require @on(needle).size == 1
  claim @places.size == (old @places).size
  claim every id, was in old @places {
    @places[id] == if was == :on(needle) { :fastened_off } else { was }
  }

  claim every id, _ in old @places {
    hangs_from(@places, id)
      == if hangs_from(old @places, id) == needle { none } else { hangs_from(old @places, id) }
  }

  move_all(edit @places, empty_hook(edit @hooks, needle), :fastened_off)
}

// Lets a needle's loops fall. Nothing then holds the loops below them, so those run too, all the
// way down. Returns every loop that fell or ran, beginning with those from the needle.
pub fn Loops.drop(edit self, needle: Needle) -> List<LoopId> {
  claim @places.size == (old @places).size
  claim every id, was in old @places {
    @places[id] == if result.has(id) { :dropped } else { was }
  }

  claim every id, was in old @places {
    result.has(id) == (was == :on(needle) or (was is :held_by(later) and result.has(later)))
  }

  claim every id, _ in old @places { result.has(id) == (hangs_from(old @places, id) == needle) }
  claim every id, _ in old @places {
    hangs_from(@places, id)
      == if hangs_from(old @places, id) == needle { none } else { hangs_from(old @places, id) }
  }

  var fallen = empty_hook(edit @hooks, needle), done = 0
  while done < fallen.size {
    invariant done <= fallen.size
    invariant every id in fallen {
      id < @places.size
        and (@places[id] == :on(needle) or (@places[id] is :held_by(later) and fallen.has(later)))
    }

    invariant every id, place in @places {
      if place == :on(needle) { fallen.has(id) }
    }

    invariant every later in fallen[..done] {
      every id in @below[later] { fallen.has(id) }
    }

    fallen.extend(@below[fallen[done]])
    done += 1
  }

  move_all(edit @places, fallen, :dropped)
  prove every id, _ in old @places {
    fallen.has(id) == (hangs_from(old @places, id) == needle)
      and hangs_from(@places, id) == if fallen.has(id) { none } else { hangs_from(old @places, id) }
  } by {
    whole_wales_fall(old @places, @places, fallen, needle, id)
  }

  fallen
}

// A drop takes just the loops that hang from its needle, and the rest hang where they did.
proof fn whole_wales_fall(
  before: [Place],
  after: [Place],
  fallen: [LoopId],
  needle: Needle,
  id: Int,
) {
  require 0 <= id < before.size and before.size == after.size
  require every each, was in before {
    after[each] == (if fallen.has(each) { :dropped } else { was })
      and fallen.has(each) == (was == :on(needle) or (was is :held_by(later) and fallen.has(later)))
      and if was is :held_by(later) { each < later < before.size }
  }

  claim fallen.has(id) == (hangs_from(before, id) == needle)
  claim hangs_from(after, id) == if fallen.has(id) { none } else { hangs_from(before, id) }
  decreases before.size - id

  if before[id] is :held_by(later) { whole_wales_fall(before, after, fallen, needle, later) }
}

fn empty_hook(edit hooks: Map<Needle, List<LoopId>>, needle: Needle) -> List<LoopId> {
  edit hook = hooks.get(needle) else return []
  replace(edit hook, [])
}

fn move_all(edit places: List<Place>, ids: [LoopId], place: Place) {
  claim places.size == (old places).size
  claim every id, was in old places {
    places[id] == if ids.has(id) { place } else { was }
  }

  for id in ids { places[id] = place }
}
