import ./bench { Bench, picture }
import ./generated { Draft }
import ./swatches { mistakes, program_of }
import ./timeline { Timeline }
import ./warnings { Limits }

test "the fabric shows each kind of stitch and mistake" {
  var bench = Bench.new(program_of(mistakes), (80, 40))
  expect picture(bench.press("G"), 19) == """
          1  2  3  4  5  6  7  8  9  10 11 12
    back  ·  ·  ·  ·  ·  ·  ·  ·  ·  ·  ·  ·
    front ●  ●  ●  ●  ●  ●  ●  ●  ●  ●  ●  ●
          1  2  3  4  5  6  7  8  9  10 11 12
    23 B  V──V──V──V──V──V──V──V──V──V──V──V
    22 B  V──V──V──V──V──V──V──V──V──V──V──V
    18 B  X──V──V──V──V──V──V──V──V──V──V──V
    17 B  =──V──V──V──V──V──V──U──V──V──V──V
    16 B  =──V──V──V──V──V──V──U──V──V──V──V
    15 B  =──V──V──V──V──V──V──U──V──V──V──V
    13 B  =──V──V──V──V──V──V──V──V──V──V──V
    12 A  │  │  V──V──V──V──V──V  │  │  │  │
    11 B! =──V━━│━━│━━│━━│━━│━━│━━V──V──V──V
    10 A  =──V──V──V──V──V──V──V──V──V──V──V
     9 A  =──V──V──O──V──V──V──V──V──V──V──V
     4 A  =──V──V──/──V──V──V──V──V──V──V──V
     3 A  =──V──V──V──V──V──V──V──V──V──V──V
     2 A  │  U──│──U──│──U──│──U──│──U──│──U
     1 A  =─────U─────U─────U─────U─────U
    """
}

test "a back stitch is drawn where its needle was, and a row grows a stitch at a time" {
  var bench = Bench.new(program_of("needles 3; > A knit f1 b2; rack 1; < A knit f1 b2"))
  expect picture(bench.press("nn."), 6).ends_with("""
     3 A  │      ∩
     1 A  V───∩
    """)
}

const cable: Str = embed "../examples/cable.knit"

test "a cable's stitches lean across each other, and the crossing stretches a span" {
  var bench = Bench.new(program_of(cable))
  expect bench.press("G").contains("Long span of C from b4 to f7: racked to 5 needle spaces")
  screen = bench.press("+")
  expect screen.contains("Warnings: 0 of 0")
  expect screen.contains(` 5 C        V──V───∩──∩─/──/──\──\───∩──∩─V──V`)
}

test "a stitch that ends on the back bed leans the way that it went" {
  (passes, row) = each(
    ("knit b1-4; transfer b3; rack 1; transfer f3>b2", `∩──∩──\──∩`),
    ("knit b1-4; rack 1; transfer b3>f4; rack 2; transfer f4>b2", `∩──∩──\──∩`),
    ("knit b1-4; rack 1; transfer b3>f4; transfer f4>b3", "∩──∩──∩──∩"),
    ("knit f1-4; rack -1; transfer f3>b4", "V──V──/──V"),
    // Racking alone doesn't move a stitch along its own bed, or one that's been knitted off.
    ("knit b1-4; transfer b3; transfer f3; rack 1; > B knit b3", "∩──∩──∩──∩"),
    ("knit f1-4; rack 1; transfer f3>b2; > B knit b2", "V──V──V──V"),
  )
  var bench = Bench.new(program_of("needles 4; > A {passes}; rack 0"))
  expect bench.press("G").contains(row)
}

// The fabric as it's drawn now, newest row first. All of a narrow bed is in sight.
type Picture { shown: Window, frame: Frame, lines: List<List<Char>> }

fn Picture.of(timeline: Timeline) -> Picture {
  (columns, height) = (120, timeline.chart.height(timeline.now))
  gutter = label_width(timeline.program.passes.size)
  shown = Window.around(1, timeline.program.reach(), gutter, columns)
  var frame = Frame.new((columns, height))
  draw(edit frame, shown, timeline.chart, timeline.now, height, none)
  Picture {
    shown,
    frame,
    lines: frame.text().lines().map(line => line.pad_end(columns).char_list()),
  }
}

test "a new row has a heavy line just where its warnings say that the yarn floats" (draft: Draft) {
  whole = draft.program(15)
  var timeline = Timeline.new(whole, Limits { span: 2 })
  for pass in whole.passes {
    earlier = timeline.now.warnings.size
    timeline.seek(pass.end)
    if pass.text[0] is not '<' | '>' { continue }

    (picture, now) = (Picture.of(timeline), timeline.now)
    for position in picture.shown.first + 1..picture.shown.end() {
      is_crossed = now.warnings[earlier..].any(warning => {
        warning.problem is :long_span(_, _, _, (start, end))
          and (start.position(now.offset) < position) != (end.position(now.offset) < position)
      })

      gap_on_left = picture.lines[0][picture.shown.column(position) - 1]
      expect (gap_on_left == '━') == is_crossed
    }
  }
}

test "a stitch leans toward where its wale goes on, if the bed is where it was" (draft: Draft) {
  whole = draft.program(15)
  var timeline = Timeline.new(whole, Limits {})
  for pass in whole.passes {
    timeline.seek(pass.end)
    (picture, layout, now) = (Picture.of(timeline), timeline.chart, timeline.now)
    for id, stitch in now.stitches {
      (above, offset) = match now.loops.places[id] {
        :on(needle) => (needle, now.offset)
        :held_by(later) =>
          (now.stitches[later].needle, layout.row(layout.row_of(later), now).offset)
        :dropped | :fastened_off => continue
      }

      row = layout.row_of(id)
      if offset != layout.row(row, now).offset { continue }
      if not (picture.shown.first <= stitch.position < picture.shown.end()) { continue }

      line = picture.lines[layout.height(now) - 1 - row]
      expect match line[cell(picture.shown, stitch.position, stitch.needle.bed)] {
        'O' => stitch.opening_began_at is not none and not stitch.is_eyelet
        'o' => stitch.is_eyelet
        '\\' => above.position(offset) < stitch.position
        '/' => above.position(offset) > stitch.position
        'V' | '∩' | 'U' => above.position(offset) == stitch.position
        else => false
      }
    }
  }
}

test "fastening off turns that loop into a star, and leaves the rest as it was" (draft: Draft) {
  var timeline = Timeline.new(draft.program(15), Limits {})
  for warning in copy timeline.finished.warnings {
    if warning.problem is not :fastened_off(_) { continue }
    id = warning.subject else panic("a loop was fastened off")
    (layout, stitch) = (timeline.chart, timeline.finished.stitches[id])

    timeline.seek(warning.step)
    var expected = Picture.of(timeline).frame
    shown = Picture.of(timeline).shown
    if shown.first <= stitch.position < shown.end() {
      line = layout.height(timeline.now) - 1 - layout.row_of(id)
      style = Style { color: yarn_color(stitch.yarn) }
      expected.put(cell(shown, stitch.position, stitch.needle.bed), line, "*", style)
    }

    timeline.next_step()
    expect Picture.of(timeline).frame.runs() == expected.runs()
  }
}
