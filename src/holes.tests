// Holes and eyelets: when they're flagged, and how they're drawn and traced.
import extra/tui
import ./bench { Bench, picture }
import ./generated { Draft }
import ./machine { Machine }
import ./needles { back, front }
import ./program { Program, Step }
import ./swatches {
  f3_onto_f4, listed, machine_after, problems, program_of, rib, tube, two_rows, two_rows_on,
}
import ./warnings { Limits, Warning }

// Unmarked needles.

test "a hole begins at the step that emptied its needle" {
  knitted =
    machine_after("{two_rows_on(9)} transfer f3; transfer f3; > A {each("knit", "tuck")} f1-5")
  expect knitted.warnings == [Warning { step: 14, subject: 12, problem: :hole(front(3), 10) }]
  expect knitted.stitches[12].opening_began_at == 10
  expect problems("{two_rows_on(9)} drop f3; > A knit f1-5").last() == :hole(front(3), 10)
}

test "a needle that starts inside the fabric makes a hole there and then" {
  knitted = machine_after("{two_rows_on(9)} > A knit f1-5 b3")
  expect knitted.warnings == [Warning { step: 13, subject: 13, problem: :hole(back(3), none) }]
  expect knitted.stitches[13].opening_began_at == 13
}

test "casting on, widening and bringing a loop back make no hole" {
  expect problems("needles 9; > A tuck f1-5/2; < A tuck f2-4/2; > A knit f1-5").is_empty()
  expect problems("needles 9; > A tuck f1-5/2; < A knit f1-5").is_empty()
  expect problems("{two_rows_on(9)} > A knit f1-7").is_empty()
  expect problems("{two_rows_on(9)} transfer f3; transfer b3; > A knit f1-5").is_empty()
}

test "an eyelet straight after the cast-on isn't a hole" {
  eyelet = "transfer f3; rack 1; transfer b3; rack 0; < A knit f1-5"
  expect listed("needles 5; > A knit f1-5; {eyelet}").is_empty()
}

test "widening the inner edge of one of two pieces is a hole, unless it's marked" {
  pieces = "needles 12; > A knit f1-4; < A knit f1-4; > B knit f9-12; < B knit f9-12;"
  expect listed("{pieces} > A knit f1-5")
    == ["5 Hole at f5: it begins here, on a needle that was unused"]
  expect listed("{pieces} > A knit f1-5 eyelet f5").is_empty()
}

// The fabric's edges.

test "an emptied needle makes a hole where it faces the outermost stitch" {
  (needle, work) = (each("f1", "b1", "f6", "b6"), each("knit", "tuck"))
  expect listed("{rib} transfer {needle}; > A {work} f1-6 b1-6")
    == ["4 Hole at {needle}: it begins in pass 3, which emptied the needle"]
  expect listed("{two_rows_on(8)} transfer f1; > A {work} f1-5")
    == ["4 Hole at f1: it begins in pass 3, which emptied the needle"]
}

test "an emptied needle makes a hole at the side of a tube" {
  (needle, pass) = each(("f6", 6), ("b6", 7))
  expect listed("{tube} shift -1 {needle}; > A knit f1-6; < A knit b1-6")
    == ["{pass} Hole at {needle}: it begins in pass 5, which emptied the needle"]
}

test "widening isn't a hole if the needle was unused, or faced no knitted stitch" {
  lines = each(
    "needles 6; > A knit f1-6 b1-5; < A knit f1-6 b1-5; > A knit f1-6 b1-6",
    "{two_rows_on(8)} shift 1 f1-2; > A knit f1-5 b2",
    // The loop on f6 is only drawn through another after the last pass has begun.
    "{two_rows_on(8)} > C tuck b6; transfer b6; > B knit f1-6 b6",
  )
  expect listed(lines).is_empty()
}

test "widening back onto a needle is a hole if that faces a knitted stitch" {
  narrowed = "{rib} transfer b6; > A knit f1-6 b1-5; < A knit f1-6 b1-5;"
  expect listed("{narrowed} > A knit f1-6 b1-6")
    == ["6 Hole at b6: it begins in pass 3, which emptied the needle"]
}

test "a mark acts on a hole that faces the outermost stitch as on any other" {
  row = "> A knit f1-6 b1-6 eyelet f6"
  expect listed("{rib} transfer f6; {row}").is_empty()
  expect listed("{rib} drop f6; {row}") == [
    "3 Dropped stitch at f6: 1 loop let go, and a ladder of 1",
    "4 Hole at f6: it begins in pass 3, which emptied the needle",
  ]
}

// Marks.

const marked_row = "> A knit f1-5 eyelet f3;"

test "an eyelet that forms has no warning" {
  lines = each(
    "{two_rows}{f3_onto_f4}{marked_row} < A knit f1-5",
    "needles 5; > A knit f1-5 b3; < A knit f1-5 b3; transfer f3; > A knit f1-5 b3 eyelet f3",
    "needles 5; > A knit f1-5; {f3_onto_f4} < A eyelet f3 knit f1-2 f4-5 tuck f3",
    "{two_rows} > A knit f1-5 b3 eyelet b3",
  )
  expect listed(lines).is_empty()
}

test "a mark on a needle that holds loops is flagged, and so is the hole beside it" {
  expect listed("{two_rows}{f3_onto_f4} > A knit f1-5 eyelet f4") == [
    "7 Hole at f3: it begins in pass 3, which emptied the needle",
    "7 No eyelet at f4: the needle already held 2 loops",
  ]
  expect listed("{two_rows}{marked_row}") == ["3 No eyelet at f3: the needle already held 1 loop"]

  // An old drop is no excuse once the needle has been filled again.
  expect listed("{two_rows} drop f3; > A knit f1-5; {marked_row}").last()
    == "5 No eyelet at f3: the needle already held 1 loop"
}

test "an eyelet is unfinished while its stitch stays where it was handed, even at the edge" {
  unfinished = "Unfinished eyelet at f3: pass 3 left its stitch on b3"
  expect listed("{two_rows} transfer f3; {marked_row}") == ["4 {unfinished}"]
  expect listed("{two_rows} transfer f1; > A knit f1-5 eyelet f1")
    == ["4 Unfinished eyelet at f1: pass 3 left its stitch on b1"]

  between = each("> B tuck b3", "rack 1", "transfer f3", "drop f3")
  expect listed("{two_rows} transfer f3; {between}; {marked_row}") == ["5 {unfinished}"]
}

test "an eyelet is finished once its stitch has left the needle that it was handed to" {
  expect listed("{two_rows} transfer f3; > B knit b3; {marked_row}").is_empty()
  expect listed("{two_rows} transfer f3; drop b3; {marked_row}")
    == ["4 Dropped stitch at b3: 1 loop let go, and a ladder of 1"]

  // The stitch from f3 is back on b3, but only because f4 has now left it there.
  back_again = "transfer f3; rack 1; transfer b3; transfer f4; rack 0;"
  expect listed("{two_rows}{back_again} > A knit f1-5 eyelet f3-4")
    == ["8 Unfinished eyelet at f4: pass 6 left its stitch on b3"]
}

test "a mark changes nothing where the needle's loops left the machine" {
  expect listed("{two_rows} drop f3; {marked_row}") == [
    "3 Dropped stitch at f3: 1 loop let go, and a ladder of 1",
    "4 Hole at f3: it begins in pass 3, which emptied the needle",
  ]

  needle = each("f1", "f3")
  loss =
    each("drop {needle}", "> B knit {needle}; cut B; drop {needle}", "rack 3; transfer {needle}")
  unmarked = "{two_rows}{loss}; > A knit f1-5"
  expect listed("{unmarked} eyelet {needle}") == listed(unmarked)
}

fn Machine.other_warnings(self) -> List<Warning> {
  @warnings.filter(warning => {
    warning.problem is not :hole(_, _) | :no_eyelet(_, _) | :unfinished_eyelet(_, _, _)
  })
}

test "marks move no loop, and hide no warning but an eyelet's own hole" (draft: Draft) {
  whole = draft.program(30)
  limits = Limits { span: 2, loops: 1, misses: 1 }
  marked = machine.run(whole, limits)
  steps = whole.steps.map(step => Step { ..step, is_marked: false })
  plain = machine.run(Program { ..whole, steps }, limits)

  expect marked.loops == plain.loops and marked.spans == plain.spans
  expect marked.other_warnings() == plain.other_warnings()
  for id, was in plain.stitches {
    stitch = marked.stitches[id]
    expect Stitch { ..stitch, opening_began_at: was.opening_began_at, is_eyelet: false } == was
    if was.opening_began_at is none { continue }

    is_flagged = marked.warnings.any(warning => {
      warning.subject == id and warning.problem is :hole(_, _) | :unfinished_eyelet(_, _, _)
    })

    expect stitch.opening_began_at == was.opening_began_at and is_flagged != stitch.is_eyelet
    expect is_flagged or whole.steps[stitch.made_at].is_marked
  }
}

// On the screen.

fn Bench.top_row_has(edit self, glyph: Str, color: tui.Color) -> Bool {
  @frame().runs()[6].any(run => run.text == glyph and run.style.color == color)
}

test "an eyelet is an o in its yarn's color, and is traced like a hole" {
  var bench = Bench.new(program_of("{two_rows}{f3_onto_f4} > A knit f1-5 eyelet f3; < A knit f1-5"))
  screen = bench.press("G")
  expect screen.contains("This program has none.") and not screen.contains("!")
  expect picture(screen, 8).ends_with("""
     8 A  V──V──V──V──V
     7 A  V──V──o──V──V
     2 A  V──V──/──V──V
     1 A  V──V──V──V──V
    """)
  expect bench.press("p").contains("Pass 7 of 8 (line 8), step 5 of 5")
  expect bench.top_row_has("o", :cyan)

  story = bench.press("khh").cut_text("Loop: on f3").1 else panic("there's no story")
  expect story.lines()[1].starts_with("│3 eyelet below it begins")
  expect bench.press("o").contains("Pass 3 of 8")
}

test "an eyelet may be made by joining a back stitch, or straight after the cast-on" {
  lines = each(
    "needles 5; > A knit f1-5 b3; < A knit f1-5 b3; transfer f3; > A knit f1-5 b3 eyelet f3",
    "needles 5; > A knit f1-5; {f3_onto_f4} < A eyelet f3 knit f1-2 f4-5 tuck f3",
  )
  var bench = Bench.new(program_of(lines))
  expect picture(bench.press("G"), 5).contains(" A  V──V──o")
}

test "an eyelet that fails is drawn and traced as a hole" {
  (passes, row) = each(
    ("transfer f3; > A knit f1-5 eyelet f3", "4 A  V──V──O"),
    ("transfer f1; > A knit f1-5 eyelet f1", "4 A  O"),
    ("drop f3; > A knit f1-5 eyelet f3", "4 A  V──V──O"),
  )
  var bench = Bench.new(program_of("{two_rows}{passes}"))
  expect bench.press("G").contains(row) and bench.top_row_has("O", :yellow)
  screen = bench.press("W")
  expect screen.contains("4!> A knit") and screen.contains("3 hole below it begins")
  expect bench.press("o").contains("Pass 3 of 4")
}

test "a hole that faces the outermost stitch is drawn and traced like any other" {
  (needle, row) = each(
    ("f1", "O∩─V∩─V∩─V∩─V∩─V∩"),
    ("b1", "VO─V∩─V∩─V∩─V∩─V∩"),
    ("f6", "V∩─V∩─V∩─V∩─V∩─O∩"),
    ("b6", "V∩─V∩─V∩─V∩─V∩─VO"),
  )
  var bench = Bench.new(program_of("{rib} transfer {needle}; > A knit f1-6 b1-6"))
  expect bench.press("G").contains("4 A  {row}") and bench.top_row_has("O", :yellow)
  expect bench.press("wo").contains("Pass 3 of 4")
}

test "a jump to a missing eyelet goes to the new loop, which is a plain stitch" {
  var bench = Bench.new(program_of("{two_rows}{f3_onto_f4} > A knit f1-5 eyelet f4"))
  screen = bench.click("No eyelet")
  expect screen.contains("step 4 of 5: knit f4 in A") and screen.contains("Warnings: 2 of 2")
  expect screen.contains("7 knitted on f4 in A") and bench.cursors() == ["V"]
  expect bench.press("o") == screen
}

const lace: Str = embed "../examples/lace.knit"

test "the lace example lists just its slip" {
  var bench = Bench.new(program_of(lace))
  screen = bench.press("n".repeat(14))
  expect screen.contains("Warnings: 1 of 2")
  expect screen.contains("13 Unfinished eyelet at f10: pass 9 left its stitch on b10")
  expect screen.contains("19 Held loop on b10: missed by 7 passes, and there since pass 9")

  var mended = Bench.new(program_of(lace.replace("b2-6/4", "b2-10/4")))
  expect mended.press("").contains("This program has none.")
}
