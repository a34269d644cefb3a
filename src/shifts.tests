// Shifts: the steps that they take, what they leave on the needles, and their warnings.
import ./bench { Bench, picture }
import ./generated { Draft }
import ./swatches {
  actions_of, f3_onto_f4, listed, program_of, rib, tube, two_rows, two_rows_on, wide_rib,
}
import ./warnings { Limits }

// Finding a way across.

test "a shift takes the steps that she'd have written out" {
  (before, shift, written_out) = each(
    ("> A knit f1-6", "shift 1 f4 f1", "transfer f4 f1; rack 1; transfer b4 b1; rack 0"),
    ("> A knit b1-6; rack 1", "shift +2 b3", "transfer b3; rack -1; transfer f4; rack 1"),
    // An empty needle is left out, so the loop that it faces stays where it is.
    ("> A knit f1 b2", "shift 1 f1-2", "transfer f1; rack 1; transfer b1; rack 0"),
    ("> A knit f1 b2; rack 2", "shift 3 f2-3", "rack 2"),
  )
  expect actions_of("needles 6; {before}; {shift}")
    == actions_of("needles 6; {before}; {written_out}")
}

test "a shift first racks to the nearest offset that has room, if this one has none" {
  (before, shift, written_out) = each(
    ("> A knit f1; rack 1", "shift 1 f1", "rack 0; transfer f1; rack 1; transfer b1; rack 1"),
    ("> A knit f1; rack 4", "shift 5 f1", "rack 0; transfer f1; rack 5; transfer b1; rack 4"),
    ("> A knit f3 b3-4", "shift 1 f3", "rack 1; transfer f3; rack 2; transfer b2; rack 0"),
    // Both neighbors of the needle in the way are empty.
    ("> A knit f3 b3", "shift 1 f3", "rack -1; transfer f3; rack 0; transfer b4; rack 0"),
    ("> A knit f3 b3", "shift -1 f3", "rack 1; transfer f3; rack 0; transfer b2; rack 0"),
    ("> A knit f3 b3", "shift 1 b3", "rack 1; transfer b3; rack 0; transfer f4; rack 0"),
    // The only room is at the far end of the other bed.
    (
      "> A knit f1 b1-5; rack -1",
      "shift 1 f1",
      "rack -5; transfer f1; rack -4; transfer b6; rack -1",
    ),
  )
  expect actions_of("needles 6; {before}; {shift}")
    == actions_of("needles 6; {before}; {written_out}")
}

test "a shift takes the nearest room, even if another way would stretch the yarn less" {
  row = "A knit f1-12 b1-3 b5-8 b10-12;"
  rows = "needles 12; > {row} < {row}"
  expect listed("{rows} shift -2 f7").count(line => line.starts_with("3 Long span")) == 8
  expect listed("{rows} rack 3; transfer f7; rack 1; transfer b4; rack 0").is_empty()
}

test "a shift with room within 4 moves its loops, however far it goes" {
  (lines, bed, emptied, doubled) = each(
    ("{wide_rib} shift -1 f14", Bed.front, 14, 13),
    ("{wide_rib} shift 1 f11-13; shift 1 b11-13", Bed.front, 11, 14),
    ("{wide_rib} shift 1 f11-13; shift 1 b11-13", Bed.back, 11, 14),
    ("needles 8; > A knit f1-5; < A knit f1-5; rack 4; shift 1 f1", Bed.front, 1, 2),
    ("needles 30; > A knit f1; > B knit f30; rack 4; shift 29 f1", Bed.front, 1, 30),
  )
  var bench = Bench.new(program_of(lines))
  expect bench.press("G").contains("This program has none.")
  expect bench.loads(bed)[emptied - 1] == 0 and bench.loads(bed)[doubled - 1] == 2
}

// Moving the loops.

// How many loops each needle of a bed holds.
fn Bench.loads(self, bed: Bed) -> List<Size> {
  now = @app.timeline.now
  List.filled_by(now.width, at => now.loops.on(Needle { bed, number: at + 1 }).size)
}

test "a shift is one pass, and leaves a needle for an eyelet" {
  var bench = Bench.new(program_of("{two_rows} shift 1 f3; > A knit f1-5 eyelet f3; < A knit f1-5"))
  shifted = bench.press("nnn")
  expect shifted.contains("Pass 3 of 5") and shifted.contains("This program has none.")
  expect shifted.count("3 shift 1 f3") == 1 and shifted.contains("bed offset 0")
  expect bench.loads(:front) == [1, 1, 0, 2, 1] and bench.loads(:back).sum() == 0
  expect picture(bench.press("G"), 8).ends_with("""
     5 A  V──V──V──V──V
     4 A  V──V──o──V──V
     2 A  V──V──/──V──V
     1 A  V──V──V──V──V
    """)
  expect bench.click("/──V").contains("3 handed to f4")
}

test "a shift's loops all leave before any arrives, and p takes it all back" {
  var bench = Bench.new(program_of("{two_rows} shift 1 {each("f1-3", "f3 f1-2")}"))
  expect bench.press("G").contains("This program has none.")
  expect bench.loads(:front) == [0, 1, 1, 2, 1]
  _ = bench.press("p")
  expect bench.loads(:front) == [1, 1, 1, 1, 1]
}

test "a shift on the back bed goes by needle numbers, and keeps the offset" {
  var bench = Bench.new(program_of("needles 5; > A knit b1-5; < A knit b1-5; rack 1; shift -1 b3"))
  screen = bench.press("G")
  expect screen.contains("This program has none.") and screen.contains("bed offset +1")
  expect bench.loads(:back) == [1, 2, 0, 1, 1] and bench.loads(:front).sum() == 0
}

test "a shift misses no loop, and may name an empty needle" {
  lines = "needles 7; > A knit f1-4; < A knit f1-4; shift 2 f4-5"
  var bench = Bench.new(program_of(lines), limits: Limits { misses: 0 })
  expect bench.press("G").contains("This program has none.")
  expect bench.loads(:front) == [1, 1, 1, 0, 0, 1, 0]
}

test "a row that follows a shift is drawn at the offset that the shift left" {
  var bench = Bench.new(program_of("needles 3; > A knit f2 b2; shift 1 f2; < A knit f3 b2"))
  expect picture(bench.press("G"), 6).ends_with("""
     3 A         ∩─V
     1 A        /∩
    """)
}

test "a shift moves just its own loops, or is refused, and keeps the offset" (draft: Draft) {
  whole = draft.program(30)
  var now = Machine.new(whole.width, Limits {})
  for at, pass in draft.passes(30) {
    before = copy now
    for step in whole.steps[whole.passes[at].start..whole.passes[at].end] { now.apply(step) }
    :shift(distance, ranges) = pass else continue

    named = ranges.flat_map(range => range.needles())
    raised = now.warnings[before.warnings.size..].map(warning => warning.problem)
    expect now.offset == before.offset and now.misses.counts == before.misses.counts
    sources = named.filter(needle => not before.loops.on(needle).is_empty())
    nearby = List.filled_by(9, i => before.offset - 4 + i).filter_map(offset => Offset.of(offset))
    has_room = nearby.any(offset => sources.all(from => {
      from.opposite(offset, whole.width) is some(to) and before.loops.on(to).is_empty()
    }))

    if not has_room {
      expect raised is [:shift_refused(_, _)] and now.loops == before.loops
      continue
    }

    expect raised.all(problem => problem is :overloaded(_, _) | :long_span(_, _, :racked, _))
    expect now.loops.places == before.loops.places.map(place => {
      if place is :on(needle) and named.has(needle) {
        Place.on(Needle { ..needle, number: needle.number + distance })
      } else {
        place
      }
    })
  }
}

const shaped: Str = embed "../examples/shifts.knit"

test "the shifts example has no fault, and ends fastened off" {
  var bench = Bench.new(program_of(shaped), (80, 30))
  screen = bench.press("G")
  expect screen.contains("Warnings: 1 of 1") and screen.contains("20 Fastened off at f6")
  expect picture(screen, 15).ends_with("""
    18 A                    *
    16 A                 /  │
    14 A              /  │  │
    12 A           /  │  │  │
    10 A        /  │  │  │  │
     9 A        V──V──V──V──V
     8 A        V──V──V──V──V
     5 A     /──/──V──V──V──\\──\\
     4 A     V──o──V──V──o──V──V
     2 A     V──/──V──V──/──V──V
     1 A     V──V──V──V──V──V──V
    """)
}

// Refusals.

test "a shift is refused whole if no one offset has room for all of its loops" {
  expect actions_of("needles 6; > A knit f1-6 b2-6/2; shift 1 f1-2").last()
    == :refuse_shift(needles.front(2))
}

test "a shift is refused if the only room is more than 4 away" {
  passes = each(
    "> A knit f1; rack 6; shift 5 f1",
    "> A knit f1 b1-5; rack 6; shift 1 f1",
    "> A knit f1 b1-5; shift 1 f1",
  )
  expect actions_of("needles 6; {passes}").last() == :refuse_shift(needles.front(1))
}

test "a shift is refused if its loops have no way across" {
  expect listed("needles 5; > A knit f1-5 b1-5; shift 1 f3 f2")
    == ["2 Shift refused: f3 faces loops on b3, and no nearby offset has room"]
  expect listed("needles 5; > A knit f1-5 b1-5; rack 1; shift 1 f1")
    == ["3 Shift refused: f1 faces no needle, and no nearby offset has room"]
}

test "a shift in a wide rib is refused, and doesn't tear the fabric to find room" {
  (distance, number) = each((1, 30), (-1, 15))
  expect listed("{wide_rib} shift {distance} f{number}", Limits { span: each(4, 100) })
    == ["3 Shift refused: f{number} faces loops on b{number}, and no nearby offset has room"]
}

test "a shift is refused if the other bed has been racked too far away" {
  expect listed("{two_rows_on(8)} rack 5; shift 1 f1")
    == ["4 Shift refused: f1 faces no needle, and no nearby offset has room"]
}

test "a shift with no room nearby moves neither a loop nor the bed" {
  var bench = Bench.new(program_of("{wide_rib} shift {each("1 f30", "-1 f15")}"))
  _ = bench.press("nn")
  before = copy bench.app.timeline.now.loops
  screen = bench.press("n")
  expect screen.contains("step 1 of 1: can't shift") and screen.contains("bed offset 0")
  expect bench.app.timeline.now.loops == before
}

test "w goes to a refused shift, which has moved nothing" {
  var bench = Bench.new(program_of("needles 3; > A knit f1-3 b1-3; shift 1 f2"))
  screen = bench.press("w")
  expect screen.contains("step 1 of 1: can't shift f2") and screen.contains("2!shift 1 f2")
  expect screen.contains("Loop: on f2")
  expect bench.loads(:front) == [1, 1, 1] and bench.loads(:back) == [1, 1, 1]
}

test "stitches that can't be shifted together may go one at a time" {
  rows = "needles 8; > A knit f1-6 b1-6; < A knit f1-6 b1-6;"
  var together = Bench.new(program_of("{rows} shift 1 f4-6"))
  refused = together.press("G")
  expect refused.contains("Warnings: 1 of 1")
  expect refused.contains("3 Shift refused: f4 faces loops on b4, and no nearby offset has room")

  var in_turn = Bench.new(program_of("{rows} shift 1 f6; shift 1 f5; shift 1 f4"))
  moved = in_turn.press("G")
  expect moved.contains("Warnings: 2 of 2") and in_turn.loads(:front) == [1, 1, 1, 0, 1, 1, 1, 0]
  expect moved.contains("5 Long span of A from f7 to b5: racked to 5 needle spaces")
  expect moved.contains("5 Long span of A from f6 to b4: racked to 5 needle spaces")
}

// Warnings on the way.

test "a shift can overload the needle that it ends on" {
  expect listed("{two_rows} shift 1 f2; shift -1 f4", Limits { loops: 2 })
    == ["4 Overloaded needle: f3 holds 3 loops"]
}

test "a shift's rack stretches the yarn between the beds, though the bed goes back" {
  expect listed("needles 9; > A knit f1 b4; > B knit f2; shift 2 f2")
    == ["3 Long span of A from f1 to b4: racked to 5 needle spaces"]
}

test "a shift that racks to find room is flagged for the yarn that it stretches" {
  expect listed("needles 6; > A knit b1; > B knit f1 b2-4; > A knit f2; shift 1 f1")
    == ["4 Long span of A from b1 (pass 1) to f2: racked to 5 needle spaces"]
}

// The needles that a shift empties.

test "an unmarked needle that a shift emptied makes a hole, which begins in that pass" {
  var bench = Bench.new(program_of("{two_rows} shift -1 f3; > A knit f1-5"))
  screen = bench.press("G")
  expect screen.contains("Warnings: 1 of 1") and screen.contains(`V──V──\──V──V`)
  expect screen.contains("4 Hole at f3: it begins in pass 3, which emptied the needle")
  expect bench.press("wo").contains("Pass 3 of 4")
}

test "a shift onto an empty needle finishes its eyelet" {
  rows = two_rows_on(6)
  var bench = Bench.new(program_of("{rows} shift 1 f4-5; > A knit f1-6 eyelet f4"))
  screen = bench.press("G")
  expect screen.contains("This program has none.") and screen.contains("4 A  V──V──V──o──V──V")
}

test "a shift finishes an eyelet if it takes the stitch that was left behind" {
  var bench = Bench.new(program_of("{two_rows} transfer f3; shift 1 b3; > A knit f1-5 eyelet f3"))
  screen = bench.press("G")
  expect screen.contains("This program has none.") and screen.contains("5 A     V──V──o──V│─V")
  expect bench.loads(:back) == [0, 0, 0, 1, 0]
}

test "widening both faces of a tube makes two eyelets, each traced to its own shift" {
  rows = "> A knit f1-7 eyelet f6; < A knit b1-7 eyelet b6"
  var bench = Bench.new(program_of("{tube} shift 1 f6; shift 1 b6; {rows}"))
  screen = bench.press("G")
  expect screen.contains("This program has none.")
  expect picture(screen, 6).ends_with("""
     8 A     │∩─│∩─│∩─│∩─│∩─│o─│∩
     7 A     V│─V│─V│─V│─V│─o──V│
    """)

  (drawn, needle, pass) = each(("o──V", "f6", 5), ("o─│∩", "b6", 6))
  expect bench.click(drawn).contains("Loop: on {needle}")
  expect bench.press("o").contains("Pass {pass} of 8")
}

// The needles that its loops only pass through.

test "a shift through a marked needle doesn't hide the stitch that was left behind" {
  rows = "needles 6; > A knit f1-6 b4-5; < A knit f1-6 b4-5;"
  expect listed("{rows} transfer f3; shift 1 b4; > A knit f1-6 b5 eyelet f3")
    == ["5 Unfinished eyelet at f3: pass 3 left its stitch on b3"]
}

test "a shift through a dropped needle doesn't take the blame for its hole" {
  expect listed("{rib} drop b3; shift 1 f4; > A knit f1-6 b1-6 eyelet {each("f4", "f4 b3")}") == [
    "3 Dropped stitch at b3: 1 loop let go, and a ladder of 1",
    "5 Hole at b3: it begins in pass 3, which emptied the needle",
  ]
}

test "o goes to the drop that began a hole, and not to a shift through its needle" {
  marks = each("f4", "f4 b3")
  var bench = Bench.new(program_of("{rib} drop b3; shift 1 f4; > A knit f1-6 b1-6 eyelet {marks}"))
  expect bench.press("ww").contains("knit b3 in A")
  expect bench.press("o").contains("Pass 3 of 5 (line 4), step 1 of 1: drop b3")
}

test "a needle is still unused after a shift through it, but not after written transfers" {
  row = "> A knit f1-5 b3"
  expect listed("{two_rows_on(8)} shift 1 f3; {row} eyelet f3")
    == ["4 Hole at b3: it begins here, on a needle that was unused"]
  expect listed("{two_rows_on(8)}{f3_onto_f4}{row} eyelet f3")
    == ["7 Hole at b3: it begins in pass 5, which emptied the needle"]
  expect listed("{two_rows_on(8)} transfer f3 b3; {row}")
    == ["4 Hole at b3: it begins in pass 3, which emptied the needle"]
}

// What she'd be told if the next pass laid yarn in a needle. `emptied_at` is the step that a hole
// or an eyelet there is traced to, or none if the needle was unused.
type Told { is_open: Bool, is_eyelet: Bool, emptied_at: Size?, left_on: Needle? }

fn told_of(needle: Needle, is_marked: Bool, take now: Machine) -> Told {
  (id, earlier) = (now.stitches.size, now.warnings.size)
  now.apply(Step { pass: now.steps_taken, action: :tuck(needle, :a), is_marked, ends_pass: false })
  new = now.stitches[id]
  problem = now.warnings.get(earlier)?.problem
  Told {
    is_open: new.opening_began_at is not none,
    is_eyelet: new.is_eyelet,
    emptied_at: if new.opening_began_at == new.made_at { none } else { new.opening_began_at },
    left_on: if problem is some(:unfinished_eyelet(_, _, there)) { there } else { none },
  }
}

test "a shift doesn't change what she's told of a needle that it passes through" (draft: Draft) {
  whole = draft.program(30)
  var now = Machine.new(whole.width, Limits {})
  for at, pass in draft.passes(30) {
    before = copy now
    steps = whole.steps[whole.passes[at].start..whole.passes[at].end]
    for step in steps { now.apply(step) }
    :shift(_, ranges) = pass else continue

    named = ranges.flat_map(range => range.needles())
    for needle in steps.filter_map(step => step.action.needle()) {
      if named.has(needle) { continue }
      for is_marked in [false, true] {
        (was, told) = (told_of(needle, is_marked, before), told_of(needle, is_marked, now))

        // The shift may have moved the fabric's edge past the needle.
        if was.is_open and told.is_open { expect told.emptied_at == was.emptied_at }

        // It finishes an eyelet if it moves the very stitch that was left behind.
        if was.left_on is some(there) and named.has(there) {
          expect told.is_eyelet
        } else {
          expect told.is_eyelet == was.is_eyelet and told.left_on == was.left_on
        }
      }
    }
  }
}
