import ./needles { Number }
import ./warnings { Limits }
import ./window { Reach }

type Columns = Int where 9 <= it <= 100

test "every label is the whole number of a needle that it's at, and the active needle has one" (
  active: Needle,
  other: Number,
  columns: Columns,
) {
  width = max(active.number, other)
  shown = Window.around(active.number, Reach { left: 1, right: width }, 6, columns)
  var frame = Frame.new((columns, rows))
  draw(edit frame, shown, Machine.new(width, Limits {}), active, none)

  screen = frame.text()
  for line in [screen.lines()[0], screen.lines()[3]] {
    expect line.words().has("{active.number}")
    for label in line.words() {
      start = " {line} ".cut_text(" {label} ").0.size
      expect label.to_int() is some(number) and start <= shown.column(number) < start + label.size
    }
  }
}
