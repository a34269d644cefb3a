// needles FILE
//
// Steps through the knitting program in FILE on a full screen.
import cli
import io
import screen_io { ScreenIo }
import system
import terminal
import extra/term_ui as ui
import ./app { App }
import ./parser
import ./program { Program }
import ./view
import ./warnings { Limits }

// Steps a knitting program across two needle beds, and finds holes and dropped stitches.
data Options {
  file: cli.File,
  span: Size = Limits {}.span,      // flag spans of yarn longer than N needle spaces
  loops: Size = Limits {}.loops,    // flag needles that hold more than N loops
  misses: Size = Limits {}.misses,  // flag loops that more than N passes miss
}

Options is cli.Cli {
  file as "FILE", span as "--max-span", loops as "--max-loops", misses as "--max-misses"
}

// How long the program has to finish after a signal such as SIGTERM.
const time_to_stop = 5s

type LoadFailure { message: Text }

fn load(path: Path) -> Program {
  text = io.read_text(path) catch e { fail LoadFailure { message: "{e.unquoted()}" } }
  parser.parse(text) catch e {
    line = if e.line_number is some(number) { ":{number}" } else { "" }
    fail LoadFailure { message: "{path.display()}{line}: {e.message}" }
  }
}

// If the file can't be read now, the program that was loaded before stays on the screen.
fn reload(edit app: App, path: Path) {
  whole = load(path) catch e {
    app.notice = "Not reloaded: {e.message}"
    return
  }

  app.reload(whole)
  app.notice = "Reloaded"
}

// Takes over the terminal, runs the view until it ends, and then puts the terminal back.
fn run_on_screen(edit app: App, path: Path) -> ui.Ending {
  // `ui.run` would copy every loop at each key, and there's no unsaved work for it to protect.
  (ending, received) = terminal.full_screen(time_to_stop, screen => with ScreenIo = screen.io() {
    ui.run_without_undo(view: (edit provider) => with ui.View = edit provider {
      view.show(edit app)
      if ui.is_pressed(:char('r')) { reload(edit app, path) }
    })
  })

  // If a signal stopped the program, it exits by that signal once main has returned.
  if received is some(signal) { Signals.exit_with_signal(signal) }
  ending
}

fn main() -> u8 {
  options = cli.read<Options>("needles") catch e { return cli.report(e) }
  path = options.file.path()
  whole = load(path) catch e {
    return io.report(1, "needles: {system.unquoted_line(e.message)}")
  }

  limits = Limits { span: options.span, loops: options.loops, misses: options.misses }
  var app = App.new("{path.display()}", whole, limits)
  ending = run_on_screen(edit app, path) catch e {
    return io.report(1, "needles: can't use the terminal: {e}")
  }

  match ending {
    :quit => 0
    :interrupted => 130  // as a shell reports Ctrl-C
  }
}
