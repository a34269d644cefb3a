// A span is the yarn between one loop and the next. Its length is in needle spaces.
import ./loops { LoopId, Place, hangs_from }
import ./needles { Needle }

pub data Span {
  from: LoopId,
  // The needle that it was laid from, which had the top of that loop's wale.
  start: Needle,
  // The longest that it has been.
  length: Size,
}

// The straight distance, rounded up, if a row is as tall as a needle space is wide.
pub fn length(across: Size, rows: Size) -> Size {
  claim result >= across and is_rounded_distance(result, across, rows)

  if rows == 0 { return across }
  (across * across + rows * rows - 1).isqrt() + 1
}

// Whether this is the least whole length that reaches so far across and so many rows up.
pub spec fn is_rounded_distance(spaces: Int, across: Int, rows: Int) -> Bool {
  reaches(spaces, across, rows) and not reaches(spaces - 1, across, rows)
}

pub spec fn reaches(spaces: Int, across: Int, rows: Int) -> Bool {
  spaces >= 0 and spaces * spaces >= across * across + rows * rows
}

// How far apart the needles pull a span's ends. `to` is its later loop. Nothing pulls on a span
// that has no loop on a needle, or that has one in a dropped or fastened wale.
pub spec fn pull(from: Int, to: Int, places: [Place], offset: Int) -> Int {
  if (places.get(from) is some(:on(_)) or places.get(to) is some(:on(_)))
      and hangs_from(places, from) is some(start)
      and hangs_from(places, to) is some(end) {
    (along(start, offset) - along(end, offset)).abs()
  } else {
    0
  }
}

pub spec fn along(needle: Needle, offset: Int) -> Int {
  if needle.bed is :back { needle.number + offset } else { needle.number }
}

expect length(7, 0) == 7 and length(0, 7) == 7 and length(3, 4) == 5 and length(4, 1) == 5
