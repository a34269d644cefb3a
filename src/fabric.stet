// Draws the fabric as it hangs from the needles, with the newest row at the top.
import extra/tui { Frame, Style }
import ./chart { Chart, Row }
import ./loops { LoopId }
import ./machine { Machine }
import ./needles { Bed, Needle }
import ./stitches { Stitch }
import ./styles { alarm, caution, muted, yarn_color }
import ./window { Window }

pub table Symbol | glyph: Str | meaning: Str {
  front_knit     | "V"        | "front knit"
  back_knit      | "∩"        | "back knit"
  tuck           | "U"        | "tuck"
  moved_left     | "\\"       | "moved left"
  moved_right    | "/"        | "moved right"
  waiting        | "│"        | "missed"
  hole           | "O"        | "hole"
  eyelet         | "o"        | "eyelet"
  fell           | "X"        | "dropped"
  ran            | "="        | "ladder"
  long_span      | "━"        | "long span"
  fastened_off   | "*"        | "fastened off"
}

fn symbol(stitch: Stitch, now: Machine) -> Symbol {
  if stitch.dropped_at is not none {
    return if stitch.holder is none { :fell } else { :ran }
  }

  if stitch.fastened_at is not none { return :fastened_off }
  if stitch.is_eyelet { return :eyelet }
  if stitch.opening_began_at is not none { return :hole }

  lean = lean_of(stitch, now)
  if lean != 0 {
    return if lean < 0 { :moved_left } else { :moved_right }
  }

  if stitch.is_tuck { return :tuck }
  if stitch.needle.bed is :front { :front_knit } else { :back_knit }
}

// How many needle spaces a loop has been moved to the right. Along its own bed that's a count of
// needles. On the other bed, it goes by where the loop was knitted off, or else where it is now.
fn lean_of(stitch: Stitch, now: Machine) -> Int {
  last = stitch.last_needle()
  if last.bed == stitch.needle.bed { return last.number - stitch.needle.number }
  if stitch.holder is some(later) { return now.stitches[later].position - stitch.position }
  last.position(now.offset) - stitch.position
}

// The room that a row's label needs: its pass, its yarn, a mark for a long span, and a gap.
pub fn label_width(pass_count: Size) -> Size { "{pass_count} A! ".size }

// Draws the rows below `height`, from the top of the frame down.
pub fn draw(
  edit frame: Frame,
  shown: Window,
  layout: Chart,
  now: Machine,
  height: Size,
  cursor: LoopId?,
) {
  for line in 0..min(frame.rows, height) {
    row = layout.row(height - 1 - line, now)
    draw_yarn(edit frame, line, shown, row, now)
    draw_loops(edit frame, line, shown, layout, row, now)
    draw_label(edit frame, line, shown, row, now)
  }

  id = cursor else return
  stitch = now.stitches[id]
  if not shown.shows(stitch.position) { return }

  drawn = symbol(stitch, now)
  frame.put(
    cell(shown, stitch.position, stitch.needle.bed),
    height - 1 - layout.row_of(id),
    drawn.glyph,
    Style { ..style_of(drawn, stitch), reverse: true },
  )
}

// The loop that's drawn at a column of a row, or else the one on the needle opposite.
pub fn loop_under(column: Int, shown: Window, layout: Chart, row: Row, now: Machine) -> LoopId? {
  position = try shown.position_at(column)
  beds = Bed.all.sorted_by(bed => (cell(shown, position, bed) - column).abs())
  beds
    .filter_map(bed => {
      layout.loop_at(row, try needles.at(bed, position, row.offset, now.width), now)
    })
    .first()
}

fn cell(shown: Window, position: Int, bed: Bed) -> Int { shown.column(position) + Int(bed) }

fn is_long(id: LoopId, now: Machine) -> Bool {
  now.spans[id] is some(span) and span.length > now.limits.span
}

fn draw_yarn(edit frame: Frame, line: Int, shown: Window, row: Row, now: Machine) {
  (first, last) = (now.stitches[row.start], now.stitches[row.end - 1])
  plain = Style { color: yarn_color(first.yarn), dim: true }
  draw_between(edit frame, line, shown, row, (first.needle, last.needle), "─", plain)

  for id in row.start..row.end {
    if is_long(id, now) and now.spans[id] is some(span) {
      ends = (span.start, now.stitches[id].needle)
      draw_between(edit frame, line, shown, row, ends, Symbol.long_span.glyph, alarm)
    }
  }
}

// Draws a line between two needles, where they were as the row was knitted.
fn draw_between(
  edit frame: Frame,
  line: Int,
  shown: Window,
  row: Row,
  ends: (Needle, Needle),
  glyph: Str,
  style: Style,
) {
  a = cell(shown, ends.0.position(row.offset), ends.0.bed)
  b = cell(shown, ends.1.position(row.offset), ends.1.bed)
  left = max(min(a, b), shown.gutter)
  right = min(max(a, b), shown.column(shown.end()))
  if left < right { frame.put(left, line, glyph.repeat(right - left), style) }
}

fn draw_loops(edit frame: Frame, line: Int, shown: Window, layout: Chart, row: Row, now: Machine) {
  for position in shown.first..shown.end() {
    for bed in Bed.all {
      needle = needles.at(bed, position, row.offset, now.width) else continue
      id = layout.loop_at(row, needle, now) else continue
      stitch = now.stitches[id]
      drawn = if id < row.start { Symbol.waiting } else { symbol(stitch, now) }
      frame.put(cell(shown, position, bed), line, drawn.glyph, style_of(drawn, stitch))
    }
  }
}

fn style_of(drawn: Symbol, stitch: Stitch) -> Style {
  if stitch.dropped_at is not none { return alarm }
  if drawn is :hole { return caution }
  Style { color: yarn_color(stitch.yarn), dim: drawn is :waiting }
}

fn draw_label(edit frame: Frame, line: Int, shown: Window, row: Row, now: Machine) {
  yarn = now.stitches[row.start].yarn
  frame.put(0, line, "{row.pass + 1}".pad_start(shown.gutter - 4), muted)
  frame.put(shown.gutter - 3, line, yarn.letter(), Style { color: yarn_color(yarn) })

  // A span that runs straight up, or lies outside the window, has no other mark.
  for id in row.start..row.end {
    if is_long(id, now) { return frame.put(shown.gutter - 2, line, "!", alarm) }
  }
}
