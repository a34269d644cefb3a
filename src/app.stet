// The state of the interface, and what the user can do to it.
import ./extents { Extent }
import ./loops { LoopId }
import ./machine {
  ladder_begins_at, ladders_know_where_they_began, loops_know_their_steps, makes, opening_begins_at,
  openings_know_where_they_began,
}
import ./needles { Needle }
import ./program { Program }
import ./timeline { Origin, Timeline }
import ./warnings { Limits }
import ./chart

// Where the user was before a jump.
type Bookmark { steps_taken: Size, cursor: LoopId? }

pub type App {
  pub readonly file_name: Text,
  pub timeline: Timeline,
  pub readonly reach: Extent,
  // This outlasts a step back to before its loop was made, so read it through `pointed`.
  cursor: LoopId? = none,
  // Moves up and down aim for this slot, so that a short row doesn't pull the cursor aside.
  aim: Int = 0,
  bookmarks: List<Bookmark> = [],
  // The warning that was last jumped to. A step can have several.
  visited_warning: Size? = none,
  // Whether the cursor has been left alone since that jump.
  is_cursor_at_warning: Bool = false,
  // This is shown until the next key.
  pub notice: Text? = none,
  pub is_showing_keys: Bool = false,
}

pub fn App.new(file_name: Str, take whole: Program, limits: Limits) -> App {
  claim result.timeline.program == old whole and result.timeline.now.limits == limits

  App { file_name, reach: whole.reach(), timeline: Timeline.new(whole, limits) }
}

// Checks the program again. The same loops are made, so the user keeps her place.
pub fn App.set_limits(edit self, limits: Limits) {
  claim @timeline.program == old @timeline.program and @timeline.now.limits == limits
  claim @timeline.now.steps_taken == old @timeline.now.steps_taken

  steps_taken = @timeline.now.steps_taken
  @timeline = Timeline.new(@timeline.program, limits)
  @timeline.seek(steps_taken)
  @visited_warning = none
}

// Changes to an edited program, at the end of the same pass or else of its last.
pub fn App.reload(edit self, take whole: Program) {
  claim @timeline.program == old whole and @timeline.now.limits == old @timeline.now.limits

  steps_taken = if @timeline.pass() is some(pass) {
    whole.passes.get(pass)?.end else whole.steps.size
  } else {
    0
  }

  self = App.new(@file_name, whole, @timeline.now.limits)
  @timeline.seek(steps_taken)
}

// The stitch under the cursor, if it has been made yet.
pub fn App.pointed(self) -> LoopId? {
  if @cursor is some(id) and id < @timeline.now.stitches.size { id } else { none }
}

// The position of the cursor, or else of the carriage. The picture starts from there, but may slide
// until it's out of view.
pub fn App.focus(self) -> Int {
  id = @pointed() else return @timeline.carriage_position()
  @timeline.now.stitches[id].position
}

// The needle of the overload or overdue loop that the user jumped to. It has to be in view, even if
// the cursor can't be.
pub fn App.watched_needle(self) -> Needle? {
  problem = @timeline.finished.warnings[try @current_warning()].problem
  if not @is_cursor_at_warning { return none }
  if problem is :overloaded(needle, _) | :overdue(needle, _, _) { needle } else { none }
}

pub fn App.point_at(edit self, id: LoopId?) {
  @cursor = id
  @is_cursor_at_warning = false
  if id is some(chosen) { @aim = chart.slot(@timeline.finished.stitches[chosen]) }
}

// Brings the cursor back into view, and returns the stitch to move from. The first move of any kind
// has none, and only puts the cursor on the newest stitch.
fn App.begin_move(edit self) -> LoopId? {
  @is_cursor_at_warning = false
  from = @pointed()
  if from is none { @point_at(Size.of(@timeline.now.stitches.size - 1)) }
  from
}

// Moves this many stitches to the right, and stops at the end of the row.
pub fn App.move_across(edit self, stitches: Int) {
  id = @begin_move() else return
  @point_at(@timeline.chart.beside(id, stitches, @timeline.now))
}

// Moves this many rows toward the needles, and stops at the top or the bottom.
pub fn App.move_up(edit self, rows: Int) {
  id = @begin_move() else return
  (layout, now) = (@timeline.chart, @timeline.now)
  row = layout.row((layout.row_of(id) + rows).clamp(0, layout.height(now) - 1), now)
  @cursor = row.nearest(@aim, now)
}

// Moves to the loop that holds this one.
pub fn App.follow_up(edit self) {
  id = @begin_move() else return
  if @timeline.now.stitches[id].holder is some(later) { @point_at(later) }
}

// Moves to the loop that this one holds, or the one that had been on its needle longest.
pub fn App.follow_down(edit self) {
  id = @begin_move() else return
  if @timeline.now.loops.below[id].first() is some(held) { @point_at(held) }
}

// Jumps to the pass that made a stitch, and stops there just as it has been made.
pub fn App.select(edit self, id: LoopId) {
  claim @timeline.program == old @timeline.program
  claim makes(@timeline.program.steps, @timeline.now.steps_taken - 1, id)
  claim @pointed() == id and @timeline.now.stitches.size == id + 1

  proof loops_know_their_steps(@timeline.finished, @timeline.program.steps)
  @jump(@timeline.finished.stitches[id].made_at, id)
  proof loops_know_their_steps(@timeline.now, @timeline.program.steps[..@timeline.now.steps_taken])
}

// Where the hole, eyelet or ladder under the cursor begins.
pub fn App.origin(self) -> Origin? { @timeline.origin(try @pointed()) }

pub fn App.visit_origin(edit self) {
  spec was = old @timeline.now
  spec steps = (old @timeline.program.steps)[..was.steps_taken]
  claim if (old self).pointed() is some(id) {
    latest = @timeline.now.steps_taken - 1
    if was.loops.places[id] == :dropped {
      ladder_begins_at(latest, id, was, steps)
    } else if was.stitches[id].opening_began_at is not none {
      latest >= 0 and opening_begins_at(latest, was.stitches[id], was, steps)
    }
  }

  proof if @pointed() is some(id) {
    ladders_know_where_they_began(was, steps, id)
    openings_know_where_they_began(was, steps, id)
  }

  if @origin() is some(found) { @jump(found.step, found.subject) }
}

// The warning that the user jumped to, as long as the machine is still there.
pub fn App.current_warning(self) -> Size? {
  index = try @visited_warning
  if @timeline.finished.warnings[index].step + 1 == @timeline.now.steps_taken {
    index
  } else {
    none
  }
}

pub fn App.visit_warning(edit self, index: Size) {
  warning = @timeline.finished.warnings[index]
  @jump(warning.step, warning.subject)
  @visited_warning = index
  @is_cursor_at_warning = true
}

// After the last warning comes the first again.
pub fn App.next_warning(edit self) {
  count = @timeline.finished.warnings.size
  next = if @current_warning() is some(index) { index + 1 } else { @timeline.now.warnings.size }
  if count > 0 { @visit_warning(next % count) }
}

pub fn App.previous_warning(edit self) {
  count = @timeline.finished.warnings.size
  previous = (@current_warning() else @timeline.now.warnings.size) - 1
  if count > 0 { @visit_warning(previous.floor_mod(count)) }
}

// Goes to just after a step, with the cursor on `subject`.
fn App.jump(edit self, step: Size, subject: LoopId?) {
  if @timeline.now.steps_taken != step + 1 {
    @bookmarks.push(Bookmark { steps_taken: @timeline.now.steps_taken, cursor: @cursor })
  }

  @timeline.seek(step + 1)
  @point_at(subject)
}

pub fn App.go_back(edit self) {
  bookmark = @bookmarks.pop() else return
  @timeline.seek(bookmark.steps_taken)
  @point_at(bookmark.cursor)
}
