import ./generated { Draft }
import ./needles { back, front }
import ./warnings { Limits }

test "each row shows what the needles held when it ended" (draft: Draft) {
  whole = draft.program(20)
  finished = machine.run(whole, Limits {})
  layout = Chart.new(whole, finished)

  // Every needle of a narrow bed, and the ends of a wide one, where a draft's rows are.
  numbers = List.filled_by(whole.width, i => i + 1).filter(n => n <= 12 or n > whole.width - 12)
  var now = Machine.new(whole.width, Limits {})
  for at, step in whole.steps {
    now.apply(step)
    if step.action is not :knit(_, _) | :tuck(_, _) { continue }

    index = layout.height(now) - 1
    row = layout.row(index, now)
    expect row.pass == step.pass and row.offset == now.offset
    expect layout.row_of(now.stitches.size - 1) == index
    for number in numbers {
      for needle in [front(number), back(number)] {
        found = layout.loop_at(row, needle, now)
        hook = now.loops.on(needle)
        expect if found is some(id) { hook.has(id) } else { hook.is_empty() }

        // Later knitting doesn't change a row that's complete.
        if at + 1 == whole.passes[step.pass].end {
          expect layout.loop_at(row, needle, finished) == found
        }
      }
    }
  }
}
