// Types into the built program, PROGRAM, on a terminal of its own, and reads what it draws.
import exec
import settings
import tasks
import extra/tui

const patience = 30s

// `screen` is a terminal emulator, which the program's output is played on.
pub type Driver { child: exec.Child, screen: tui.Pane }

// Opens swatch.knit.
pub fn Driver.start() -> Driver {
  program = settings.program("PROGRAM") else panic("PROGRAM isn't set")
  options = exec.Start {
    input: :terminal,
    output: :terminal,
    rows: 24,
    columns: 80,
    input_permit: exec.any_input(),
  }

  :started(child) = exec.start("{program} swatch.knit", options) else panic("it didn't start")
  Driver { child, screen: tui.Pane.new(80, 24, 0) }
}

pub fn Driver.wait_for(edit self, text: Str) {
  terminal = Exec.stream(@child, :input) else panic("it has no terminal")
  while not @screen.frame(0).text().contains(text) {
    output = tasks.limit_waits(patience, () => terminal.next()) catch _ { none }
    _ = @screen.push(output else panic("it didn't show {text}, but {@screen.frame(0).text()}"))
  }
}

// Types the keys, and waits until the screen shows `text`.
pub fn Driver.press(edit self, keys: Str, text: Str) {
  terminal = Exec.stream(@child, :input) else panic("it has no terminal")
  terminal.add(keys.bytes)
  @wait_for(text)
}

pub fn Driver.quit(edit self) {
  terminal = Exec.stream(@child, :input) else panic("it has no terminal")
  terminal.add("q".bytes)

  // Read to the end, since it can't end while the terminal's buffer is full.
  while tasks.limit_waits(patience, () => terminal.next()) is not none {}
  if not exec.wait_for_end(@child) is :exited(0) { panic("it didn't end cleanly") }
}
