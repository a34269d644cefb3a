// Which part of a wide bed the picture shows.
import extra/term_ui as ui
import ./bench { Bench, picture }
import ./needles { Bed, Needle, Number }
import ./swatches { program_of }
import ./warnings { Limits }

// Following the carriage and the cursor.

test "the window follows the carriage along a wide bed" {
  var bench = Bench.new(program_of("needles 400; > A knit f1-301"))
  expect bench.press("n").contains("299   301   303")
  expect bench.press(",").contains("298   300   302")
}

test "the fabric scrolls both ways to the cursor, and clicks follow it" {
  rows = "< A knit f1-60; > A knit f1-60;".repeat(30)
  var bench = Bench.new(program_of("needles 60; > A knit f2-60 tuck f1; {rows}"))
  expect not bench.press("G").contains("U──V")
  _ = bench.press("kJJJJJJHHHHHH")
  expect ui.highlighted_text(bench.frame()).contains("U")
  expect bench.click("U──V").contains("Pass 1 of 61 (line 2), step 1 of 60: tuck f1 in A")
}

// Showing the needle of a warning that was jumped to.

// The loop that was made on f2 is handed to the needle that's `racked` to the right, and overloads
// it.
fn overloaded_from_afar(racked: Int) -> Bench {
  rows = "> A knit f1-30; < A knit f1-30"
  text = "needles 30; {rows}; transfer f2; rack {racked}; transfer b2"
  Bench.new(program_of(text), limits: Limits { span: 30, loops: 1 })
}

fn Bench.shows_overload(edit self) -> Bool {
  @frame().runs()[4].any(run => run.text == "2" and run.style.color == :red)
}

test "a jump to an overload shows its needle, until the cursor is moved" {
  var bench = overloaded_from_afar(18)
  screen = bench.press(each("w", "W"))
  expect screen.contains("1 of 1 so far")
    and screen.contains("5 Overloaded needle: f20 holds 2 loops")
  expect bench.shows_overload() and bench.cursors().is_empty()
  expect screen.contains("Loop: on f20") and screen.contains("│2 knitted on f2 in A")

  moved = bench.press("j")
  expect moved.contains("│1 knitted on f2 in A") and bench.cursors() == ["V"]
  expect picture(moved, 4).lines()[3].starts_with("      1  2  3")

  // It stays in view when it comes back to the same loop.
  expect bench.press("k").contains("Loop: on f20") and bench.cursors() == ["/"]
}

test "a cursor key brings the cursor back into view, even if it has nowhere to go" {
  var bench = overloaded_from_afar(18)
  expect bench.press("w{each("k", "K", "u")}").contains("Loop: on f20") and bench.cursors() == ["/"]
}

test "a jump to an overload shows its loop's stitch too, if both fit" {
  racked = each(1..=14)
  var bench = overloaded_from_afar(racked)
  _ = bench.press("w")
  expect bench.shows_overload() and bench.cursors().size == if racked < 14 { 1 } else { 0 }
}

test "a click on an overload shows its needle too, and the other jumps show their stitch" {
  var bench = overloaded_from_afar(18)
  _ = bench.click("Overloaded")
  expect bench.shows_overload()
  expect bench.press("\r").contains("knit f2 in A") and bench.cursors() == ["V"]
  expect bench.press("b").contains("transfer b2") and bench.cursors() == ["/"]

  moved = "needles 30; > A knit f2; transfer f2; rack 18; transfer b2"
  var other = Bench.new(program_of("{moved}; {each("drop f20", "cut A; drop f20")}"))
  expect other.press("w").contains("1 of 1 so far") and other.cursors().size == 1
}

// The positions that the screen has room for, and what's drawn for each of them on one bed. They're
// read from the needles' numbers.
fn hooks_on_screen(screen: Str, bed: Bed, offset: Int) -> Map<Int, Text> {
  drawn = picture(screen, 4)
  lines = drawn.split('\n').list()
  labels = [(lines[0], offset), (lines[3], 0)].filter_map(((line, shift)) => {
    number = try (try line.words().first()).to_int()
    (line.size - line.trim_start().size, number + shift)
  })

  (label_column, label_position) = labels.min() else panic("no needle has a number")
  border = screen.lines()[1].cut_text("╭ Needles").1 else panic("there's no panel")
  room = "╭ Needles".char_count() + border.char_count() - 2
  cells = lines[if bed is :back { 1 } else { 2 }].pad_end(room).char_list()
  var hooks = Map<Int, Text>()
  for column in "front ".size..=room - 3 by 3 {
    hooks[label_position + (column - label_column) / 3] =
      cells[column..column + 3].map(cell => "{cell}").join("")
  }

  hooks
}

test "a jump to a held loop shows its needle, until the cursor is moved" {
  passes = "> A knit f2; transfer f2; rack 18; transfer b2; > B knit f19 f21"
  var bench = Bench.new(program_of("needles 30; {passes}"), limits: Limits { misses: 0 })
  screen = if each(true, false) { bench.press("w") } else { bench.click("Held loop on f20") }
  expect screen.contains("Loop: on f20") and bench.cursors().is_empty()
  expect hooks_on_screen(screen, :front, 18).get(20)?.trim() == "●"

  _ = bench.press("h")
  expect bench.cursors() == ["/"]
}

type Roomy = Int where 40 <= it <= 100
type Near = Int where -25 <= it <= 25
type Hop = by(Near) | to(Number)

// The needles that a loop is on in turn, as it's handed from bed to bed.
fn journey(start: Needle, hops: [Hop], width: Number) -> List<Needle> {
  var stops: List<Needle> = [start]
  for hop in hops {
    last = stops[stops.size - 1]
    number = match hop {
      :by(spaces) => last.number + spaces
      :to(number) => number
    }

    stops.push(Needle {
      bed: if last.bed is :front { :back } else { :front },
      number: number.clamp(1, width),
    })
  }

  stops
}

test "on any screen, a jump shows any overloaded needle, and a cursor key then shows the cursor" (
  start: Needle,
  hops: List<Hop>,
  spare: u8,
  columns: Roomy,
  choice: u8,
) {
  width = min(start.number + Int(spare), needles.max_needles)
  stops = journey(start, hops.first_items(4), width)
  var text = "needles {width}; > A knit {start.name()}"
  for at in 1..stops.size {
    (from, to) = (stops[at - 1], stops[at])
    offset = (from.number - to.number) * if from.bed is :front { 1 } else { -1 }
    text.add("; rack {offset}; transfer {from.name()}>{to.name()}")
  }

  // At this limit, the loop overloads each needle that it comes to.
  var bench = Bench.new(program_of(text), (columns, 24), Limits { loops: 0 })
  for at, needle in stops {
    screen = bench.press("w")
    offset = bench.app.timeline.now.offset
    hooks = hooks_on_screen(screen, needle.bed, offset)
    expect hooks.get(needle.position(offset))?.trim() == "1" and bench.app.pointed() == 0

    // The cursor is drawn if there's room for both, and it doesn't stray into the margins if not.
    do_both_fit = (needle.position(offset) - start.number).abs() < hooks.size
    expect bench.cursors().size == if do_both_fit { 1 } else { 0 }

    keys = "hjklHJKLud"
    _ = bench.press("{Char(keys[(Int(choice) + at) % keys.size])}")
    expect bench.cursors().size == 1
  }
}

// Sliding to show all of the fabric.

// The first and last numbers that are shown along the front bed.
fn front_numbers(screen: Str) -> Text {
  drawn = picture(screen, 4)
  numbers = drawn.lines()[3].words().list()
  "{numbers[0]} to {numbers[numbers.size - 1]}"
}

test "the picture slides just far enough to show a swatch that fits" {
  var bench = Bench.new(program_of("needles 60; > A knit f21-32; < A knit f21-32"))
  expect front_numbers(bench.press("n")) == "21 to 34"
  expect front_numbers(bench.press("G")) == "19 to 32"
  expect bench.click("V──V").contains("Pass 2 of 2 (line 3), step 12 of 12: knit f21 in A")
}

test "the picture stays on the carriage if the swatch is a stitch too wide" {
  (last, shown) = each((34, "21 to 34"), (35, "14 to 27"))
  var bench = Bench.new(program_of("needles 60; > A knit f21-{last}; < A knit f21-{last}"))
  expect front_numbers(bench.press("G")) == shown
}

test "sliding to the fabric can leave the carriage out of view" {
  var bench = Bench.new(program_of("needles 60; > A knit f21-24; < A knit f21-24; drop f50"))
  expect front_numbers(bench.press("G")) == "21 to 34"
}

test "a long rack leaves the fabric in view, along with the needles that hold it" {
  var bench = Bench.new(program_of("needles 12; > A knit f1 b2; < B knit f1; > C knit b2; rack 9"))
  expect picture(bench.press("G"), 7) == """
                                     1  2  3  4  5
    back                             ·  ●  ·  ·  ·
    front ●  ·  ·  ·  ·  ·  ·  ·  ·  ·  ·  ·
          1  2  3  4  5  6  7  8  9  10 11 12
     3 C  │   ∩
     2 B  V   │
     1 A  V───∩
    """
}

// A draft's fabric reaches both ends of its bed, so these passes work near the middle of a wide
// one.
type Aside = Int where -9 <= it <= 9
type SwatchPass = row(is_leftward: Bool, Bed, Aside, Aside) | transfer(Bed) | drop(Bed) | rack(Near)

fn SwatchPass.written(self) -> Text {
  match self {
    :row(is_leftward, bed, one, other) => {
      range = "{bed.letter}{30 + min(one, other)}-{30 + max(one, other)}"
      "{if is_leftward { "<" } else { ">" }} A tuck {range}"
    }
    :transfer(bed) => "transfer {bed.letter}30-45"
    :drop(bed) => "drop {bed.letter}30-45"
    :rack(offset) => "rack {offset}"
  }
}

test "the picture slides no further than it must to show all the fabric, and only if that fits" (
  passes: List<SwatchPass>,
  choices: List<u8>,
  columns: Roomy,
) {
  lines = passes.first_items(6).map(pass => pass.written()).join("; ")
  var bench = Bench.new(program_of("needles 60; > A knit f29-32; {lines}"), (columns, 24), Limits {
    loops: 1,
  })

  keys = "np.,GhjklHLw"
  chosen = choices.first_items(8).map(choice => keys[Int(choice) % keys.size])
  for key in concat(["gnnnnnnn", chosen]) {
    screen = bench.press("{Char(key)}")
    now = bench.app.timeline.now
    shown = hooks_on_screen(screen, :front, now.offset).keys()
    wanted = now.stitches.map(stitch => stitch.position) + now.loops.places.filter_map(place => {
      if place is :on(needle) { needle.position(now.offset) } else { none }
    })

    // Where it would be with no regard for the fabric.
    var usual = Window.around(bench.app.focus(), bench.app.reach, 0, 3 * shown.size)
    if bench.app.watched_needle() is some(needle) {
      usual = usual.slid_to(needle.position(now.offset))
    }

    best = List
      .filled_by(shown.size, back => (wanted.first() else usual.first) - back)
      .filter(first => wanted.all(position => first <= position < first + shown.size))
      .min_by(first => (first - usual.first).abs())
    expect shown[0] == (best else usual.first)
  }
}
