// A yarn pass misses the loops that it goes past without using their needle. A loop that's missed
// too often has probably been left behind.
import ./loops { LoopId, Loops }
import ./needles { Needle, Offset }

// The first loop that a yarn pass made, and the positions of its outermost needles.
pub data Sweep { first: LoopId, left: Int, right: Int }

pub type Misses {
  // For each loop, how many passes have missed it.
  pub readonly counts: List<Size> = [],
  // How far the latest pass has got, if it has made any loops.
  pub readonly sweep: Sweep? = none,
}

// The earliest loop on a needle that has just gone over the limit.
pub data Held { needle: Needle, id: LoopId }

pub fn Misses.new() -> Misses { Misses {} }

pub fn Misses.begin_pass(edit self) { @sweep = none }

pub fn Misses.add_loop(edit self, position: Int) {
  so_far = @sweep else Sweep { first: @counts.size, left: position, right: position }
  @sweep = Sweep { ..so_far, left: min(so_far.left, position), right: max(so_far.right, position) }
  @counts.push(0)
}

// Counts the pass's misses, and returns those that took a loop over the limit, from left to right.
pub fn Misses.end_pass(edit self, loops: Loops, offset: Offset, limit: Size) -> List<Held> {
  claim @counts.size == (old @counts).size

  sweep = @sweep else return []
  var found = List<Held>()
  for needle, hook in loops.hooks {
    if not sweep.goes_past(needle.position(offset), hook) { continue }

    earliest = add_miss(edit @counts, hook, limit) else continue
    found.push(Held { needle, id: earliest })
  }

  found.sorted_by(held => (held.needle.position(offset), Int(held.needle.bed)))
}

// A needle that the pass used has one of its loops, which a search from the end finds at once.
fn Sweep.goes_past(self, position: Int, hook: [LoopId]) -> Bool {
  @left <= position <= @right and hook.find_last_where(id => id >= @first) is none
}

// Returns the earliest of these loops that this miss takes over the limit.
fn add_miss(edit counts: List<Size>, hook: [LoopId], limit: Size) -> LoopId? {
  earliest = hook.filter(id => counts[id] == limit).min()
  for id in hook { counts[id] += 1 }
  earliest
}
