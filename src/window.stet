// Which part of the machine fits on the screen. The beds and the fabric share one window, so that
// each wale hangs below its needle.
import ./app { App }
import ./extents { Extent }

// Each position has a cell for a front stitch, one for a back stitch, and a gap.
pub const cells_per_position = 3

// `gutter` is the room for labels on the left. Then come `count` positions, from `first`.
pub data Window { gutter: Size, first: Int, count: Size }

// Where the picture goes. It starts around the cursor or the carriage. From there it slides to show
// the needle of a warning that was jumped to, and then all of the fabric if that fits.
pub fn Window.placed(app: App, gutter: Size, columns: Size) -> Window {
  now = app.timeline.now
  var shown = Window.around(app.focus(), app.reach, gutter, columns)
  if app.watched_needle() is some(needle) { shown = shown.slid_to(needle.position(now.offset)) }
  if app.timeline.chart.fabric_reach(now) is some(fabric) { shown = shown.slid_over(fabric) }
  shown
}

pub fn Window.around(focus: Int, reach: Extent, gutter: Size, columns: Size) -> Window {
  positions = reach.right - reach.left + 1
  count = min(max(columns - gutter, 0) / cells_per_position, positions)
  Window { gutter, first: reach.left + start(positions, count, focus - reach.left), count }
}

pub fn Window.end(self) -> Int { @first + @count }

pub fn Window.shows(self, position: Int) -> Bool { @first <= position < @end() }

// Slides just far enough to show a position, so that whatever fits beside it stays in view.
fn Window.slid_to(self, position: Int) -> Window {
  claim result.gutter == @gutter and result.count == @count
  claim if @count > 0 { result.first <= position < result.first + @count }
  claim every other in @first..@first + @count {
    if (other - position).abs() < @count { result.first <= other < result.first + @count }
  }

  Window { ..self, first: min(max(@first, position - @count + 1), position) }
}

// Slides just far enough to show all of these positions, or stays put if they don't fit.
fn Window.slid_over(self, wanted: Extent) -> Window {
  require wanted.left <= wanted.right
  claim result.gutter == @gutter and result.count == @count
  claim if wanted.right - wanted.left < @count {
    covers(result.first, @count, wanted)
  } else {
    result.first == @first
  }

  claim every other: Int {
    if covers(other, @count, wanted) { (result.first - @first).abs() <= (other - @first).abs() }
  }

  if wanted.right - wanted.left >= @count { return self }
  @slid_to(wanted.left).slid_to(wanted.right)
}

spec fn covers(first: Int, count: Int, wanted: Extent) -> Bool {
  first <= wanted.left and wanted.right < first + count
}

pub fn Window.column(self, position: Int) -> Int {
  @gutter + (position - @first) * cells_per_position
}

pub fn Window.position_at(self, column: Int) -> Int? {
  position = @first + (column - @gutter).floor_div(cells_per_position)
  if @shows(position) { position } else { none }
}

// The first of `count` items to show, so that `focus` is as near the middle of `room` as it can be.
pub fn start(count: Size, room: Size, focus: Int) -> Size {
  claim if 0 <= focus < count and room > 0 { result <= focus < result + room }

  (focus - room / 2).clamp(0, max(count - room, 0))
}
