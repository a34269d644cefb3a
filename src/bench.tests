// A Bench runs the view with no terminal, so that a test can type, click and read the screen.
import extra/term_ui as ui
import extra/tui { Frame, MouseEvent }
import ./app { App }
import ./fabric { Symbol }
import ./program { Program }
import ./view
import ./warnings { Limits }

pub type Bench { pub app: App, session: ui.Session }

pub fn Bench.new(
  take whole: Program,
  size: (Int, Int) = (80, 24),
  limits: Limits = Limits {},
) -> Bench {
  Bench { app: App.new("test.knit", whole, limits), session: ui.Session.new(size) }
}

pub fn Bench.frame(edit self) -> Frame {
  @session.render((edit provider) => with ui.View = edit provider { view.show(edit @app) })
}

// Returns the text on the screen after these keys are typed.
pub fn Bench.press(edit self, keys: Str) -> Text {
  @session.send_keys(keys)
  @frame().text()
}

// Clicks the first cell of the first place where the screen shows `text`.
pub fn Bench.click(edit self, text: Str) -> Text {
  lines = @frame().text().lines().map(line => "{line}")
  row = lines.find_where(line => line.contains(text)) else panic("{text} isn't on the screen")
  column = lines[row].cut_text(text).0.char_count()
  @click_at(column, row)
}

pub fn Bench.click_at(edit self, column: Int, row: Int) -> Text {
  @session.send_event(:mouse(MouseEvent { act: :press(:left), column, row, mods: :plain }))
  @frame().text()
}

pub fn Bench.is_dim(edit self, text: Str) -> Bool {
  runs = @frame().runs().flat_map(line => line)
  run = runs.first_where(each => each.text.contains(text)) else panic("{text} isn't on the screen")
  run.style.dim
}

// Returns the first rows inside the machine's panel.
pub fn picture(screen: Str, rows: Size) -> Text {
  left = screen.lines()[1].cut_text("╭ Needles").0.char_count() + 1
  lines =
    screen.lines()[2..2 + rows].map(line => line.char_list()[left..].map(cell => "{cell}").join(""))
  lines.map(line => line.trim_suffix("│").trim_end()).join("\n")
}

// The stitches that are drawn with the cursor on them.
pub fn Bench.cursors(edit self) -> List<Text> {
  runs = @frame().runs()[6..].flat_map(line => line)
  runs
    .filter(run => run.style.reverse and Symbol.all.any(symbol => symbol.glyph == run.text))
    .map(run => run.text)
}
