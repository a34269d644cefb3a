import ./generated { Line, program_of }
import ./needles { back, front }
import ./warnings { Limits }

test "each row shows what the needles held when it ended" (lines: List<Line>) {
  whole = program_of(lines.first_items(20))
  finished = machine.run(whole, Limits {})
  layout = Chart.new(whole, finished)

  var now = Machine.new(whole.width, Limits {})
  for at, step in whole.steps {
    now.apply(step)
    if step.action is not :knit(_, _) | :tuck(_, _) { continue }

    index = layout.height(now) - 1
    row = layout.row(index, now)
    expect row.pass == step.pass and row.offset == now.offset
    expect layout.row_of(now.stitches.size - 1) == index
    for number in 1..=5 {
      for needle in [front(number), back(number)] {
        found = layout.loop_at(row, needle, now)
        hook = now.loops.on(needle)
        expect if found is some(id) { hook.has(id) } else { hook.is_empty() }

        // Later knitting doesn't change a row that's complete.
        if at + 1 == whole.passes[step.pass].end {
          expect layout.loop_at(row, needle, finished) == found
        }
      }
    }
  }
}
