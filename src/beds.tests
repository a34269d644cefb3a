import ./bench { Bench, picture }
import ./extents { Extent }
import ./needles { Number }
import ./swatches { program_of }
import ./warnings { Limits }

test "the beds show what each needle holds, and the back bed slides" {
  var bench =
    Bench.new(program_of("needles 4; > A knit f1-3 b2; < A tuck f2-3; > A tuck f3; rack 1"))
  expect picture(bench.press("G"), 4) == """
             1  2  3  4
    back     ·  ●  ·  ·
    front ●  ●○ 3  ·
          1  2  3  4
    """
}

test "an overloaded needle is marked" {
  var bench = Bench.new(program_of("needles 4; {"> A tuck f1;".repeat(4)}"))
  _ = bench.press("nnn")
  expect not bench.frame().runs()[4].any(run => run.text == "3" and run.style.color == :red)
  _ = bench.press("n")
  expect bench.frame().runs()[4].any(run => run.text == "4" and run.style.color == :red)

  // The mark goes by the user's limit.
  _ = bench.press("]")
  expect bench.frame().runs()[4].any(run => run.text == "4" and run.style.color != :red)
  _ = bench.press("[[[pp")
  expect bench.frame().runs()[4].any(run => run.text == "2" and run.style.color == :red)
}

test "a heap of more than 99 loops is shown as 99+" {
  (tucks, shown) = each((99, "front 99 ·"), (100, "front  99+·"))
  var bench = Bench.new(program_of("needles 2; {"> A tuck f1;".repeat(tucks)}"))
  expect picture(bench.press("G"), 4).lines()[2] == shown
}

test "a four-digit needle at the window's edge has its whole number" {
  var bench = Bench.new(program_of("needles 1200; > A knit f1200"))
  expect picture(bench.press("n"), 4).ends_with(" 1200")
}

type Columns = Int where 9 <= it <= 100

test "every label is the whole number of a needle that it's at, and the active needle has one" (
  active: Needle,
  other: Number,
  columns: Columns,
) {
  width = max(active.number, other)
  shown = Window.around(active.number, Extent { left: 1, right: width }, 6, columns)
  var frame = Frame.new((columns, rows))
  draw(edit frame, shown, Machine.new(width, Limits {}), active, none)

  screen = frame.text()
  for line in [screen.lines()[0], screen.lines()[3]] {
    expect line.words().has("{active.number}")
    for label in line.words() {
      start = " {line} ".cut_text(" {label} ").0.size
      expect label.to_int() is some(number) and start <= shown.column(number) < start + label.size
    }
  }
}
