// What the screen shows, and what each key does.
import extra/term_ui as ui
import extra/tui { MouseEvent, Run, Style }
import ./app { App }
import ./beds
import ./fabric { Symbol }
import ./loops { LoopId }
import ./styles { alarm, caution, muted }
import ./warnings { Limits }
import ./window { Window }
import ./wording

// How many stitches or rows the cursor's fast keys move.
const long_move = 10

// This runs again after every key, so the state changes only inside a handler.
pub fn show(edit app: App) {
  ui.row(gap: 2, () => {
    ui.label(wording.progress(app.timeline), style: Style { bold: true })
    ui.label(app.file_name, style: muted, align: :right, width: :fill)
  })

  ui.row(height: :fill, () => {
    ui.column(width: :percent(38), () => {
      ui.panel("Passes", height: :fill, () => pass_list(edit app))
      stitch_panel(app)
    })

    machine_panel(edit app)
  })

  warnings_panel(edit app)
  status_line(edit app)

  stepping_keys(edit app)
  cursor_keys(edit app)
  warning_keys(edit app)
  limit_keys(edit app)
  if ui.is_pressed(:char('q'), help: "quit") { ui.quit() }
  if ui.is_pressed(:char('?'), help: "keys") { app.is_showing_keys = true }
  if app.is_showing_keys { keys_dialog(edit app) }
}

fn status_line(edit app: App) {
  if app.notice is some(text) {
    ui.text(text, style: Style { reverse: true })
  } else {
    ui.key_help()
  }

  ui.intercept_keys(_ => {
    app.notice = none
    false
  })
}

const key_list: List<(Text, Text)> = [
  ("n or Space, p", "next pass, previous pass"),
  (". ,", "next needle, previous needle"),
  ("g G, Home End", "the start, the end"),
  ("arrows, h j k l", "move over the stitches"),
  ("H J K L", "move ten at a time"),
  ("u d", "follow a loop up or down its wale"),
  ("Esc", "put the cursor away"),
  ("Enter, a click", "jump to the pass that made a stitch"),
  ("o", "jump to where a hole, eyelet or ladder begins"),
  ("w W", "jump to the next or previous warning"),
  ("b", "go back from a jump"),
  ("+ -", "raise or lower the limit on spans"),
  ("] [", "raise or lower the limit on loops"),
  (`} {`, "raise or lower the limit on misses"),
  ("r", "reload the file"),
  ("q", "quit"),
]

fn keys_dialog(edit app: App) {
  ui.dialog("keys", "Keys (Esc closes this)", width: :fixed(66), () => {
    for (keys, meaning) in key_list { ui.label("{keys.pad_end(17)}{meaning}") }
    if ui.is_pressed(:escape) or ui.is_pressed(:char('?')) { app.is_showing_keys = false }
    if ui.is_pressed(:char('q')) { ui.quit() }
  })
}

fn stepping_keys(edit app: App) {
  if ui.is_pressed(:char('n'), help: "next") or ui.is_pressed(:char(' ')) {
    app.timeline.next_pass()
  }

  if ui.is_pressed(:char('p'), help: "previous") { app.timeline.previous_pass() }
  if ui.is_pressed(:char('.')) { app.timeline.next_step() }
  if ui.is_pressed(:char(',')) { app.timeline.previous_step() }
  if ui.is_pressed(:home) or ui.is_pressed(:char('g')) { app.timeline.seek(0) }
  if ui.is_pressed(:end) or ui.is_pressed(:char('G')) {
    app.timeline.seek(app.timeline.program.steps.size)
  }
}

fn cursor_keys(edit app: App) {
  if ui.is_pressed(:left) or ui.is_pressed(:char('h')) { app.move_across(-1) }
  if ui.is_pressed(:right) or ui.is_pressed(:char('l')) { app.move_across(1) }
  if ui.is_pressed(:up) or ui.is_pressed(:char('k')) { app.move_up(1) }
  if ui.is_pressed(:down) or ui.is_pressed(:char('j')) { app.move_up(-1) }
  if ui.is_pressed(:char('H')) { app.move_across(-long_move) }
  if ui.is_pressed(:char('L')) { app.move_across(long_move) }
  if ui.is_pressed(:page_up) or ui.is_pressed(:char('K')) { app.move_up(long_move) }
  if ui.is_pressed(:page_down) or ui.is_pressed(:char('J')) { app.move_up(-long_move) }
  if ui.is_pressed(:char('u')) { app.follow_up() }
  if ui.is_pressed(:char('d')) { app.follow_down() }
  if ui.is_pressed(:escape) { app.point_at(none) }
  if app.pointed() is some(id) and ui.is_pressed(:enter, help: "its pass") { app.select(id) }
  if app.origin() is not none and ui.is_pressed(:char('o'), help: "origin") { app.visit_origin() }
  if ui.is_pressed(:char('b'), help: "back") { app.go_back() }
}

fn warning_keys(edit app: App) {
  if ui.is_pressed(:char('w'), help: "warning") { app.next_warning() }
  if ui.is_pressed(:char('W')) { app.previous_warning() }
}

// A key does nothing if it would take its limit out of range.
fn limit_keys(edit app: App) {
  limits = app.timeline.now.limits
  for (key, change) in [('+', 1), ('=', 1), ('-', -1)] {
    if ui.is_pressed(:char(key)) and Size.of(limits.span + change) is some(span) {
      app.set_limits(Limits { ..limits, span })
    }
  }

  for (key, change) in [(']', 1), ('[', -1)] {
    if ui.is_pressed(:char(key)) and Size.of(limits.loops + change) is some(loops) {
      app.set_limits(Limits { ..limits, loops })
    }
  }

  for (key, change) in [('}', 1), ('{', -1)] {
    if ui.is_pressed(:char(key)) and Size.of(limits.misses + change) is some(misses) {
      app.set_limits(Limits { ..limits, misses })
    }
  }
}

// Pads a pass's number, so that a column of them lines up.
fn pass_label(app: App, number: Size) -> Text {
  "{number}".pad_start("{app.timeline.program.passes.size}".size)
}

// Shows as many of `count` one-line items as fit, around the one at `focus`.
fn scrolled_lines(count: Size, focus: Size, line: fn(Size)) {
  ui.with_size((_, rows) => {
    first = window.start(count, rows, focus)
    for at in first..min(first + rows, count) { ui.row(() => line(at)) }
  })
}

fn pass_list(edit app: App) {
  count = app.timeline.program.passes.size
  current = app.timeline.pass()
  scrolled_lines(count, current else 0, at => {
    number = pass_label(app, at + 1)
    is_ahead = current is none or (current is some(pass) and at > pass)
    style = Style { reverse: current == at, dim: is_ahead }
    mark = if app.timeline.has_warning(at) { "!" } else { " " }
    ui.styled_text(
      [
        Run { text: number, style },
        Run { text: mark, style: Style { ..alarm, reverse: style.reverse } },
        Run { text: app.timeline.program.passes[at].text, style },
      ],
      wraps: false,
      width: :fill,
    )
    if ui.is_clicked() { app.timeline.seek(app.timeline.program.passes[at].end) }
  })
}

// The life of the loop under the cursor, or else the key to the fabric's symbols.
fn stitch_panel(app: App) {
  // The key has two symbols to a line, inside a border.
  height: ui.Length = :fixed(Symbol.all.size.ceil_div(2) + 2)
  id = app.pointed() else return ui.panel("Symbols", height: height, () => legend())
  now = app.timeline.now.steps_taken
  events = wording.story(id, app.timeline.finished)
  ui.panel("Loop: {wording.place(app.timeline.now.loops.places[id])}", height: height, () => {
    scrolled_lines(events.size, events.count(event => event.step < now), at => {
      event = events[at]
      style = Style { dim: event.step >= now }
      ui.label("{pass_label(app, app.timeline.pass_number(event.step))} {event.text}", style: style)
    })
  })
}

fn legend() {
  for pair in Symbol.all.chunks(2) {
    ui.row(() => {
      for symbol in pair { ui.label("{symbol.glyph} {symbol.meaning}", width: :fill) }
    })
  }
}

fn machine_panel(edit app: App) {
  ui.panel("Needles: bed offset {wording.signed(app.timeline.now.offset)}", width: :fill, () => {
    ui.with_size((columns, _) => {
      gutter = max("front ".size, fabric.label_width(app.timeline.program.passes.size))
      shown = Window.placed(app, gutter, columns)
      active = app.timeline.latest_step()?.action.needle()
      ui.canvas(height: :fixed(beds.rows), (edit frame) => {
        beds.draw(edit frame, shown, app.timeline.now, active, app.pointed())
      })

      if app.timeline.now.stitches.is_empty() {
        ui.text("\nPress n to knit a pass, or G to knit them all.", style: muted)
      } else {
        fabric_area(edit app, shown)
      }
    })
  })
}

fn fabric_area(edit app: App, shown: Window) {
  var clicked: LoopId? = none
  ui.with_size((_, rows) => {
    (layout, now) = (app.timeline.chart, app.timeline.now)
    total = layout.height(now)
    cursor_line = if app.pointed() is some(id) { total - 1 - layout.row_of(id) } else { 0 }
    height = total - window.start(total, rows, cursor_line)
    ui.canvas((edit frame) => fabric.draw(edit frame, shown, layout, now, height, app.pointed()))

    ui.on_event(event => {
      :mouse(MouseEvent { act: :press(:left), column, row, .. }) = event else return false
      if 0 <= row < height {
        clicked = fabric.loop_under(column, shown, layout, layout.row(height - 1 - row, now), now)
      }

      true
    })
  })

  if clicked is some(id) { app.select(id) }
}

// Lists the whole program's warnings. Those that the machine hasn't reached are dim.
fn warnings_panel(edit app: App) {
  count = app.timeline.finished.warnings.size
  reached = app.timeline.now.warnings.size
  current = app.current_warning()
  limits = app.timeline.now.limits
  title = "Warnings: {reached} of {count} so far "
    + "(limits: span {limits.span}, loops {limits.loops}, misses {limits.misses})"
  ui.panel(title, height: :percent(25), () => {
    if count == 0 { return ui.label("This program has none.", style: muted) }
    scrolled_lines(count, current else max(reached - 1, 0), at => {
      raised = app.timeline.finished.warnings[at]
      color = if raised.problem.is_opening_fault() { caution.color } else { alarm.color }
      style = Style { color, dim: at >= reached, reverse: current == at }
      number = pass_label(app, app.timeline.pass_number(raised.step))
      ui.label("{number} {wording.warning(raised, app.timeline)}", style: style, width: :fill)
      if ui.is_clicked() { app.visit_warning(at) }
    })
  })
}
