// A yarn pass misses the loops that it goes past without using their needle. A loop that's missed
// too often has probably been left behind.
import ./loops { LoopId, Loops }
import ./needles { Needle, Offset }

pub type Misses {
  // For each loop, how many passes have missed it.
  pub readonly counts: List<Size> = [],
  // The needles that the latest pass has knitted or tucked.
  pub readonly worked: List<Needle> = [],
}

// The earliest loop on a needle that has just gone over the limit.
pub data Held { needle: Needle, id: LoopId }

pub fn Misses.new() -> Misses { Misses {} }

pub fn Misses.begin_pass(edit self) { @worked.clear() }

pub fn Misses.add_loop(edit self, needle: Needle) {
  @counts.push(0)
  @worked.push(needle)
}

// Counts the pass's misses, and returns those that took a loop over the limit, from left to right.
pub fn Misses.end_pass(edit self, loops: Loops, offset: Offset, limit: Size) -> List<Held> {
  var found = List<Held>()
  for needle in missed_needles(loops, @worked, offset) {
    hook = loops.on(needle)
    for id in hook { @counts[id] += 1 }
    earliest = hook.filter(id => @counts[id] == limit + 1).min() else continue
    found.push(Held { needle, id: earliest })
  }

  found.sorted_by(held => (held.needle.position(offset), Int(held.needle.bed)))
}

fn missed_needles(loops: Loops, worked: [Needle], offset: Offset) -> List<Needle> {
  positions = worked.map(needle => needle.position(offset))
  (some(left), some(right)) = (positions.min(), positions.max()) else return []
  used = Set.of(worked)
  loops.hooks.keys()
    .filter(needle => left <= needle.position(offset) <= right and not used.has(needle))
}
