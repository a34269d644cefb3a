import ./generated { Draft }
import ./timeline { Timeline }
import ./warnings { Limits }
import ./window { Reach }

// The fabric as it's drawn now, newest row first. All of a narrow bed is in sight.
type Picture { shown: Window, frame: Frame, lines: List<List<Char>> }

fn Picture.of(timeline: Timeline) -> Picture {
  (columns, height) = (120, timeline.chart.height(timeline.now))
  gutter = label_width(timeline.program.passes.size)
  shown = Window.around(1, Reach.of(timeline.program), gutter, columns)
  var frame = Frame.new((columns, height))
  draw(edit frame, shown, timeline.chart, timeline.now, height, none)
  Picture {
    shown,
    frame,
    lines: frame.text().lines().map(line => line.pad_end(columns).char_list()),
  }
}

test "a new row has a heavy line just where its warnings say that the yarn floats" (draft: Draft) {
  whole = draft.program(15)
  var timeline = Timeline.new(whole, Limits { span: 2 })
  for pass in whole.passes {
    earlier = timeline.now.warnings.size
    timeline.seek(pass.end)
    if pass.text[0] is not '<' | '>' { continue }

    (picture, now) = (Picture.of(timeline), timeline.now)
    for position in picture.shown.first + 1..picture.shown.end() {
      is_crossed = now.warnings[earlier..].any(warning => {
        warning.problem is :long_span(_, _, _, (start, end))
          and (start.position(now.offset) < position) != (end.position(now.offset) < position)
      })

      gap_on_left = picture.lines[0][picture.shown.column(position) - 1]
      expect (gap_on_left == '━') == is_crossed
    }
  }
}

test "a stitch leans toward where its wale goes on, if the bed is where it was" (draft: Draft) {
  whole = draft.program(15)
  var timeline = Timeline.new(whole, Limits {})
  for pass in whole.passes {
    timeline.seek(pass.end)
    (picture, layout, now) = (Picture.of(timeline), timeline.chart, timeline.now)
    for id, stitch in now.stitches {
      (above, offset) = match now.loops.places[id] {
        :on(needle) => (needle, now.offset)
        :held_by(later) =>
          (now.stitches[later].needle, layout.row(layout.row_of(later), now).offset)
        :dropped | :fastened_off => continue
      }

      row = layout.row_of(id)
      if offset != layout.row(row, now).offset { continue }
      if not (picture.shown.first <= stitch.position < picture.shown.end()) { continue }

      line = picture.lines[layout.height(now) - 1 - row]
      expect match line[cell(picture.shown, stitch.position, stitch.needle.bed)] {
        'O' => stitch.hole_began_at is not none and not stitch.is_eyelet
        'o' => stitch.is_eyelet
        '\\' => above.position(offset) < stitch.position
        '/' => above.position(offset) > stitch.position
        'V' | '∩' | 'U' => above.position(offset) == stitch.position
        else => false
      }
    }
  }
}

test "fastening off turns that loop into a star, and leaves the rest as it was" (draft: Draft) {
  var timeline = Timeline.new(draft.program(15), Limits {})
  for warning in copy timeline.finished.warnings {
    if warning.problem is not :fastened_off(_) { continue }
    id = warning.subject else panic("a loop was fastened off")
    (layout, stitch) = (timeline.chart, timeline.finished.stitches[id])

    timeline.seek(warning.step)
    var expected = Picture.of(timeline).frame
    shown = Picture.of(timeline).shown
    if shown.first <= stitch.position < shown.end() {
      line = layout.height(timeline.now) - 1 - layout.row_of(id)
      style = Style { color: yarn_color(stitch.yarn) }
      expected.put(cell(shown, stitch.position, stitch.needle.bed), line, "*", style)
    }

    timeline.next_step()
    expect Picture.of(timeline).frame.runs() == expected.runs()
  }
}
