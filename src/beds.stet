// Draws the two beds from above, with what each needle holds.
import extra/tui { Frame, Style }
import ./machine { Machine }
import ./needles { Bed, Needle }
import ./styles { alarm, muted, yarn_color }
import ./window { Window }

pub const rows = 4

const overloaded = Style { ..alarm, reverse: true }

// `active` is the needle that has just been used.
pub fn draw(edit frame: Frame, shown: Window, now: Machine, active: Needle?) {
  for bed in Bed.all {
    (number_row, hook_row) = if bed is :back { (0, 1) } else { (3, 2) }
    frame.put(0, hook_row, bed.name, muted)
    for position in shown.first..shown.end() {
      needle = needles.at(bed, position, now.offset, now.width) else continue
      column = shown.column(position)
      draw_hook(edit frame, column, hook_row, now, needle)
      if has_label(needle, active) {
        style = if needle == active { Style { reverse: true } } else { muted }
        frame.put(column, number_row, "{needle.number}", style)
      }
    }
  }
}

// From 100 up, a number needs its neighbor's room too. The active needle always has its own.
fn has_label(needle: Needle, active: Needle?) -> Bool {
  needle.number < 100 or needle.number % 2 == (active?.number else 0) % 2
}

fn draw_hook(edit frame: Frame, column: Int, row: Int, now: Machine, needle: Needle) {
  hook = now.loops.on(needle)
  if hook.is_empty() { return frame.put(column, row, "·", muted) }

  is_overloaded = hook.size > now.limits.loops
  if hook.size > 2 {
    count = if hook.size > 99 { "99+" } else { "{hook.size}" }
    return frame.put(
      column,
      row,
      count,
      if is_overloaded { overloaded } else { Style { bold: true } },
    )
  }

  for at, id in hook {
    stitch = now.stitches[id]
    style = if is_overloaded { overloaded } else { Style { color: yarn_color(stitch.yarn) } }
    frame.put(column + at, row, if stitch.is_tuck { "○" } else { "●" }, style)
  }
}
