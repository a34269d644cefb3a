// Yarn that's laid in an empty needle has nothing below it. Inside the fabric that leaves a hole,
// but when casting on or widening it doesn't.
import ./loops { Loops }
import ./needles { Offset }

// The positions of the outermost knitted stitches on the needles.
pub data Edges { left: Int, right: Int }

pub fn Edges.surround(self, position: Int) -> Bool { @left < position < @right }

// Loops that have only been cast on don't count, since a cast-on often takes two passes, and the
// second fills the gaps in the first.
pub fn fabric_edges(loops: Loops, offset: Offset) -> Edges? {
  positions = loops.hooks.filter_map((needle, hook) => {
    if hook.any(id => not loops.below[id].is_empty()) { needle.position(offset) } else { none }
  })

  Edges { left: try positions.min(), right: try positions.max() }
}
