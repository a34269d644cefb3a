// Arranges the loops as a chart, with a row for each pass that lays yarn. It's built once from the
// finished machine, and each question takes the machine as it is now.
import ./extents { Extent }
import ./loops { LoopId }
import ./machine { Machine }
import ./needles { Needle, Offset }
import ./program { Program }
import ./stitches { Stitch }

// A row has the loops from `start` up to `end`, which were made at this bed offset.
pub data Row { pass: Size, offset: Offset, start: LoopId, end: LoopId }

// A loop was made on a needle, or handed to it.
type Arrival { step: Size, id: LoopId }

// A loop was made outside all of the earlier ones, and the fabric then reached this far.
type Widening { id: LoopId, reach: Extent }

pub type Chart {
  // The oldest row is first.
  rows: List<Row>,
  arrivals: Map<Needle, List<Arrival>>,
  widenings: List<Widening>,
}

pub fn Chart.new(whole: Program, finished: Machine) -> Chart {
  var rows = List<Row>(), offset: Offset = 0, made = 0
  for number, pass in whole.passes {
    // A shift may rack several times, and only its last step says where the bed ends up.
    match whole.steps[pass.end - 1].action {
      :knit(_, _) | :tuck(_, _) => {
        end = made + pass.end - pass.start
        rows.push(Row { pass: number, offset, start: made, end })
        made = end
      }
      :rack(to) => offset = to
      :transfer(_, _) | :drop(_) | :cut(_) | :refuse_shift(_) => {}
    }
  }

  var arrivals = Map<Needle, List<Arrival>>()
  for id, stitch in finished.stitches {
    arrivals.get_or_insert(stitch.needle, []).push(Arrival { step: stitch.made_at, id })
    for move in stitch.moves {
      arrivals.get_or_insert(move.to, []).push(Arrival { step: move.step, id })
    }
  }

  for _, edit list in arrivals { list.sort_by_int(arrival => arrival.step) }
  Chart { rows, arrivals, widenings: find_widenings(finished.stitches) }
}

fn find_widenings(stitches: [Stitch]) -> List<Widening> {
  var found = List<Widening>()
  for id, stitch in stitches {
    (at, so_far) = (stitch.position, found.last()?.reach)
    reach = so_far?.widened_to(at) else Extent.at(at)
    if so_far != reach { found.push(Widening { id, reach }) }
  }

  found
}

// From the leftmost to the rightmost of the stitches made so far and the needles that hold loops.
pub fn Chart.fabric_reach(self, now: Machine) -> Extent? {
  count = @widenings.partition_point(widening => widening.id < now.stitches.size)
  var reach = try @widenings.get(count - 1)?.reach
  for needle, hook in now.loops.hooks {
    if not hook.is_empty() { reach = reach.widened_to(needle.position(now.offset)) }
  }

  reach
}

// How many rows have been begun.
pub fn Chart.height(self, now: Machine) -> Size {
  @rows.partition_point(row => row.start < now.stitches.size)
}

// As much of a row as has been knitted.
pub fn Chart.row(self, index: Size, now: Machine) -> Row {
  require index < @height(now)

  Row { ..@rows[index], end: min(@rows[index].end, now.stitches.size) }
}

pub fn Chart.row_of(self, id: LoopId) -> Size { @rows.partition_point(row => row.end <= id) }

// The row's own stitch on this needle, or else an older loop there that the row passed by.
pub fn Chart.loop_at(self, row: Row, needle: Needle, now: Machine) -> LoopId? {
  @loop_after(now.stitches[row.end - 1].made_at, needle, now)
}

// The last loop to have reached this needle, if it was still there just after a step.
pub fn Chart.loop_after(self, step: Size, needle: Needle, now: Machine) -> LoopId? {
  arrivals = try @arrivals.get(needle)
  latest = try arrivals.get(arrivals.partition_point(arrival => arrival.step <= step) - 1)
  if now.needle_after(latest.id, step) == needle { latest.id } else { none }
}

// Orders the stitches of a row from left to right.
pub fn slot(stitch: Stitch) -> Int { stitch.position * 2 + Int(stitch.needle.bed) }

pub fn Row.nearest(self, aim: Int, now: Machine) -> LoopId {
  at = now.stitches[@start..@end].find_min_by(stitch => (slot(stitch) - aim).abs())
  @start + (at else panic("a row has a stitch"))
}

// The loop that's this many stitches to the right, or else the last one in that direction.
pub fn Chart.beside(self, id: LoopId, stitches: Int, now: Machine) -> LoopId {
  row = @row(@row_of(id), now)
  is_rightward = slot(now.stitches[row.start]) < slot(now.stitches[row.end - 1])
  (if is_rightward { id + stitches } else { id - stitches }).clamp(row.start, row.end - 1)
}
