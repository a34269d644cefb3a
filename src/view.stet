// What the screen shows, and what each key does.
import extra/term_ui as ui
import extra/tui { Style }
import ./app { App }
import ./beds
import ./fabric
import ./styles { muted }
import ./window { Window }
import ./wording

// This runs again after every key, so the state changes only inside a handler.
pub fn show(edit app: App) {
  ui.row(gap: 2, () => {
    ui.label(wording.progress(app.timeline), style: Style { bold: true })
    ui.label(app.file_name, style: muted, align: :right, width: :fill)
  })

  ui.row(height: :fill, () => {
    ui.panel("Passes", width: :percent(38), () => pass_list(edit app))
    machine_panel(app)
  })

  ui.key_help()

  stepping_keys(edit app)
  if ui.is_pressed(:char('q'), help: "quit") { ui.quit() }
}

fn stepping_keys(edit app: App) {
  if ui.is_pressed(:char('n'), help: "next") or ui.is_pressed(:char(' ')) {
    app.timeline.next_pass()
  }

  if ui.is_pressed(:char('p'), help: "previous") { app.timeline.previous_pass() }
  if ui.is_pressed(:char('.')) { app.timeline.next_step() }
  if ui.is_pressed(:char(',')) { app.timeline.previous_step() }
  if ui.is_pressed(:home) or ui.is_pressed(:char('g')) { app.timeline.seek(0) }
  if ui.is_pressed(:end) or ui.is_pressed(:char('G')) {
    app.timeline.seek(app.timeline.program.steps.size)
  }
}

// Shows as many of `count` one-line items as fit, around the one at `focus`.
fn scrolled_lines(count: Size, focus: Size, line: fn(Size)) {
  ui.with_size((_, rows) => {
    first = window.start(count, rows, focus)
    for at in first..min(first + rows, count) { ui.row(() => line(at)) }
  })
}

fn pass_list(edit app: App) {
  count = app.timeline.program.passes.size
  current = app.timeline.pass()
  scrolled_lines(count, current else 0, at => {
    number = "{at + 1}".pad_start("{count}".size)
    is_ahead = current is none or (current is some(pass) and at > pass)
    style = Style { reverse: current == at, dim: is_ahead }
    ui.label("{number} {app.timeline.program.passes[at].text}", style: style, width: :fill)
    if ui.is_clicked() { app.timeline.seek(app.timeline.program.passes[at].end) }
  })
}

fn machine_panel(app: App) {
  timeline = app.timeline
  ui.panel("Needles: bed offset {wording.signed(timeline.now.offset)}", width: :fill, () => {
    ui.with_size((columns, _) => {
      gutter = max("front ".size, fabric.label_width(timeline.program.passes.size))
      shown = Window.around(timeline.carriage_position(), app.reach, gutter, columns)
      active = timeline.latest_step()?.action.needle()
      ui.canvas(height: :fixed(beds.rows), (edit frame) => {
        beds.draw(edit frame, shown, timeline.now, active)
      })

      fabric_area(app, shown)
    })
  })
}

fn fabric_area(app: App, shown: Window) {
  (layout, now) = (app.timeline.chart, app.timeline.now)
  height = layout.height(now)
  if height == 0 {
    return ui.text("\nPress n to knit a pass, or G to knit them all.", style: muted)
  }

  ui.canvas((edit frame) => fabric.draw(edit frame, shown, layout, now, height))
}
