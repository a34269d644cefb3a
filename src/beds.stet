// Draws the two beds from above, with what each needle holds.
import extra/tui { Frame, Style }
import ./loops { LoopId }
import ./machine { Machine }
import ./needles { Bed, Needle }
import ./styles { alarm, muted, yarn_color }
import ./window { Window }

pub const rows = 4

// `active` is the needle that has just been used.
pub fn draw(edit frame: Frame, shown: Window, now: Machine, active: Needle?, cursor: LoopId?) {
  for bed in Bed.all {
    (number_row, hook_row) = if bed is :back { (0, 1) } else { (3, 2) }
    frame.put(0, hook_row, bed.name, muted)
    for position in shown.first..shown.end() {
      needle = needles.at(bed, position, now.offset, now.width) else continue
      column = shown.column(position)
      draw_hook(edit frame, column, hook_row, now, needle, cursor)
      if has_label(needle, active) {
        style = if needle == active { Style { reverse: true } } else { muted }
        label = "{needle.number}"

        // If the edge cut a number short, it would read as another needle's.
        frame.put(min(column, frame.columns - label.size), number_row, label, style)
      }
    }
  }
}

// From 100 up, a number needs its neighbor's room too. The active needle always has its own.
fn has_label(needle: Needle, active: Needle?) -> Bool {
  needle.number < 100 or needle.number % 2 == (active?.number else 0) % 2
}

fn draw_hook(
  edit frame: Frame,
  column: Int,
  row: Int,
  now: Machine,
  needle: Needle,
  cursor: LoopId?,
) {
  hook = now.loops.on(needle)
  if hook.is_empty() { return frame.put(column, row, "·", muted) }

  if hook.size > now.limits.loops {
    return frame.put(column, row, count(hook.size), Style { ..alarm, reverse: true })
  }

  if hook.size > 2 {
    style = Style { bold: true, reverse: hook.any(id => id == cursor) }
    return frame.put(column, row, count(hook.size), style)
  }

  for at, id in hook {
    stitch = now.stitches[id]
    style = Style { color: yarn_color(stitch.yarn), reverse: id == cursor }
    frame.put(column + at, row, if stitch.is_tuck { "○" } else { "●" }, style)
  }
}

fn count(loops: Size) -> Text {
  if loops > 99 { "99+" } else { "{loops}" }
}
