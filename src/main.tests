// These tests run the real main on a fake terminal. Time is simulated, so waiting takes no time.
import sockets { FakeSignals }
import system { FakeDisk, FakeEnv, FakeLog, FakeStdin, FakeStdout }
import unix { FakeTerminal }
import extra/tui

fn disk_with_swatch() -> FakeDisk {
  var disk = FakeDisk.new()
  disk.files["swatch.knit"] = copy "needles 4\n> A knit f1 f4\n< A tuck f1 f4".bytes
  disk
}

with Env = FakeEnv { vars: Map(), arguments: ["swatch.knit"] },
  Fs, Disk = disk_with_swatch(),
  Log = FakeLog.new(),
  Signals = FakeSignals.new(),
  Stdin = FakeStdin { input: [], stays_open: true },
  Stdout, Console = FakeStdout.new(),
  Terminal = FakeTerminal.new()

test "q quits, and the terminal is put back" {
  // If the q were lost, the program would rightly keep running.
  run_as_written()
  Stdin.after(1s, "n")
  Stdin.after(2s, "q")
  expect main() == 0 and Terminal.mode is :normal
  expect Stdout.out.contains("knit f4 in A")
}

test "q quits while the keys are listed, too" {
  run_as_written()
  Fs.files["swatch.knit"] = copy "needles 4\n> A knit f1-4\n< A knit f1-4".bytes
  Stdin.after(1s, "?")
  Stdin.after(2s, "q")
  expect main() == 0 and Stdout.out.contains("reload the file")
}

test "Ctrl-C isn't a success" {
  run_as_written()
  Stdin.after(1s, "\x03")
  expect main() == 130
}

test "the terminal is put back after SIGTERM" {
  run_as_written()  // If the signal were lost, the program would rightly keep running.
  Signals.after(1s, :term)
  _ = main()
  expect Terminal.mode is :normal and Signals.exit_signal == :term
}

test "it says so if there's no terminal" {
  Terminal.attached = false
  expect main() == 1 and Log.lines.any(line => line.contains("can't use the terminal"))
}

test "a mistake in the file is reported with its line" {
  run_as_written()
  Fs.files["swatch.knit"] = copy "needles 4\n\n> A knit f5".bytes
  expect main() == 1
  expect Log.lines == ["needles: swatch.knit:3: f5 is off the bed, which has 1 to 4"]
}

test "a bad eyelet mark is refused with its line" {
  run_as_written()
  (line, reason) = each(
    ("> A knit f1-4 eyelet f5", "eyelet f5 isn't knitted or tucked in this pass"),
    ("> A knit f1-5 eyelet f3 f2-3", "eyelet f3 is marked twice"),
    ("> A knit f1-5 eyelet", "eyelet needs needles"),
    ("> A eyelet f3", "eyelet f3 isn't knitted or tucked in this pass"),
  )
  Fs.files["swatch.knit"] = copy "needles 5\n> A knit f1-5\n< A knit f1-5\n{line}".bytes
  expect main() == 1 and Log.lines == ["needles: swatch.knit:4: {reason}"]
}

test "a bad shift is refused with its line" {
  run_as_written()
  (line, reason) = each(
    ("shift f3", "shift takes a whole number of needles, as in: shift -1 f3"),
    ("shift 0 f3", "a shift's distance can't be 0"),
    ("shift 1.5 f3", "shift takes a whole number of needles, as in: shift -1 f3"),
    ("shift 1", "shift needs needles"),
    ("shift 1 f2 f1-3", "f2 is used twice in one pass"),
    ("shift 1 f2 b3", "a shift's needles have to be on one bed"),
    ("shift 1 f5", "f5 would be shifted off the bed, which has 1 to 5"),
    ("shift -1 f1", "f1 would be shifted off the bed, which has 1 to 5"),
  )
  Fs.files["swatch.knit"] = copy "needles 5\n> A knit f1-5\n< A knit f1-5\n{line}".bytes
  expect main() == 1 and Log.lines == ["needles: swatch.knit:4: {reason}"]
}

test "a missing file is reported" {
  run_as_written()
  Fs.files.clear()
  expect main() == 1 and Log.lines == ["needles: swatch.knit: no such file or folder"]
}

test "the limits can be given as options" {
  run_as_written()
  Env.arguments = ["swatch.knit", "--max-span", "2", "--max-loops", "1", "--max-misses", "0"]
  Stdin.after(1s, "q")
  expect main() == 0 and Stdout.out.contains("0 of 4 so far (limits: span 2, loops 1, misses 0)")
}

test "a reload keeps the limit on misses" {
  run_as_written()
  rows = "> A knit f1-5\n< A knit f1-5\n"
  Fs.files["swatch.knit"] = copy "needles 5\n{rows}transfer f1\n{rows.repeat(4)}".bytes
  Stdin.after(1s, "}}r")
  Stdin.after(2s, "q")
  expect main() == 0

  // Only the cells that change are written, so the output is played on a screen.
  var screen = tui.Pane.new(80, 24, 0)
  (drawn, some(_)) = Stdout.out.cut_bytes("Reloaded") else panic("it didn't reload")
  _ = screen.push(drawn)
  expect screen.frame(0).text().contains("0 of 1 so far (limits: span 4, loops 3, misses 8)")
  expect screen.frame(0).text().contains("4 Hole at f1")
}
