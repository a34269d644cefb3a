// A yarn pass misses the loops that it goes past without using their needle. A loop that's missed
// too often is overdue, and has probably been left behind. The screen calls that a "Held loop", but
// in the code a held loop is one that a later loop was drawn through.
import ./extents { Extent }
import ./loops { LoopId, Loops, Place }
import ./needles { Needle, Offset }
import ./spans { along }

// The first loop that a yarn pass made, and the positions of its outermost needles.
pub data Sweep { first: LoopId, extent: Extent }

pub type Misses {
  // For each loop, how many passes have missed it.
  pub readonly counts: List<Size> = [],
  // How far the latest pass has got, if it has made any loops.
  pub readonly sweep: Sweep? = none,
}

// The earliest loop on a needle that has just gone over the limit.
pub data Overdue { needle: Needle, id: LoopId }

pub fn Misses.new() -> Misses { Misses {} }

pub fn Misses.begin_pass(edit self) { @sweep = none }

pub fn Misses.add_loop(edit self, position: Int) {
  so_far = @sweep else Sweep { first: @counts.size, extent: Extent.at(position) }
  @sweep = Sweep { ..so_far, extent: so_far.extent.widened_to(position) }
  @counts.push(0)
}

// Whether a loop is on a needle that a sweep covers and didn't use. `sweeps_follow_the_program`
// says what that means in terms of the pass's steps.
pub spec fn is_missed(id: Int, sweep: Sweep, places: [Place], offset: Int) -> Bool {
  places.get(id) is some(:on(needle))
    and sweep.extent.left <= along(needle, offset) <= sweep.extent.right
    and not has_loop_from(sweep.first, needle, places)
}

pub spec fn has_loop_from(first: Int, needle: Needle, places: [Place]) -> Bool {
  any id, place in places { id >= first and place == :on(needle) }
}

// `before` and `after` have each loop's count of misses.
pub spec fn goes_over(id: Int, before: [Size], after: [Size], limit: Int) -> Bool {
  (before.get(id) else 0) <= limit < (after.get(id) else 0)
}

// Whether this loop goes over the limit on this needle, and no earlier one does.
pub spec fn is_first_over(
  overdue: Overdue,
  places: [Place],
  before: [Size],
  after: [Size],
  limit: Int,
) -> Bool {
  places.get(overdue.id) == :on(overdue.needle)
    and goes_over(overdue.id, before, after, limit)
    and every id, place in places {
      if place == :on(overdue.needle) and goes_over(id, before, after, limit) { overdue.id <= id }
    }
}

// Counts the pass's misses, and returns those that took a loop over the limit, from left to right.
pub fn Misses.end_pass(edit self, loops: Loops, offset: Offset, limit: Size) -> List<Overdue> {
  require @counts.size == loops.places.size
  claim @counts.size == (old @counts).size
  claim every id, was in old @counts {
    @counts[id]
      == if @sweep is some(whole) and is_missed(id, whole, loops.places, offset) {
        was + 1
      } else {
        was
      }
  }

  claim every overdue in result {
    is_first_over(overdue, loops.places, old @counts, @counts, limit)
  }

  claim every id, place in loops.places {
    if goes_over(id, old @counts, @counts, limit) {
      any overdue in result { place == :on(overdue.needle) }
    }
  }

  sweep = @sweep else return []
  var found = List<Overdue>()
  for needle, hook in loops.hooks {
    invariant @counts.size == (old @counts).size
    invariant every id, was in old @counts {
      is_done = loops.places[id] is :on(each) and not _rest.has(each)
      @counts[id]
        == if is_done and is_missed(id, sweep, loops.places, offset) { was + 1 } else { was }
    }

    invariant every overdue in found {
      not _rest.has(overdue.needle)
        and is_first_over(overdue, loops.places, old @counts, @counts, limit)
    }

    invariant every id, place in loops.places {
      if goes_over(id, old @counts, @counts, limit) {
        any overdue in found { place == :on(overdue.needle) }
      }
    }

    prove every id, place in loops.places { hook.has(id) == (place == :on(needle)) }
    prove every id, place in loops.places {
      hook.count(each => each == id) == if place == :on(needle) { 1 } else { 0 }
    }

    prove has_loop_from(sweep.first, needle, loops.places) == any id in hook { id >= sweep.first }
    if not sweep.goes_past(needle.position(offset), hook) { continue }

    earliest = add_miss(edit @counts, hook, limit) else continue
    found.push(Overdue { needle, id: earliest })
  }

  found.sorted_by(overdue => (overdue.needle.position(offset), Int(overdue.needle.bed)))
}

// A needle that the pass used has one of its loops, which a search from the end finds at once.
fn Sweep.goes_past(self, position: Int, hook: [LoopId]) -> Bool {
  @extent.covers(position) and hook.find_last_where(id => id >= @first) is none
}

// Returns the earliest of these loops that this miss takes over the limit.
fn add_miss(edit counts: List<Size>, hook: [LoopId], limit: Size) -> LoopId? {
  claim counts.size == (old counts).size
  claim every id, was in old counts { counts[id] == was + hook.count(each => each == id) }
  claim if result is some(id) { hook.has(id) and (old counts).get(id) == limit }
  claim every id, was in old counts {
    if hook.has(id) and was == limit { result is some(first) and first <= id }
  }

  earliest = hook.filter(id => counts[id] == limit).min()
  for id in hook { counts[id] += 1 }
  earliest
}
