// Loops that too many passes have missed, which the screen calls held loops.
import ./bench { Bench }
import ./swatches { listed, program_of, two_rows, two_rows_on }
import ./warnings { Limits }

test "a loop that's left behind is flagged once, by the pass that takes it over the limit" {
  left = "{two_rows} transfer f1; {"> A knit f1-5; < A knit f1-5;".repeat(4)}"
  hole = "4 Hole at f1: it begins in pass 3, which emptied the needle"
  expect listed(left) == [hole, "10 Held loop on b1: missed by 7 passes, and there since pass 3"]
  expect listed(left, Limits { misses: 0 })
    == [hole, "4 Held loop on b1: missed by 1 pass, and there since pass 3"]
}

test "each loop keeps its own count of misses, through transfers and tucks" {
  passes = "> A knit f1 f4-5; transfer f3; < A knit f1 f4-5 tuck f2; > A knit f1 f4-5;"
  expect listed("{two_rows}{passes} < A knit f1 f4-5", Limits { misses: 1 }) == [
    "5 Held loop on b3: missed by 2 passes, and there since pass 4",
    "6 Held loop on f2: missed by 2 passes, and there since pass 2",
    "7 Held loop on f2: missed by 2 passes, and there since pass 5",
  ]
}

test "a short row doesn't miss the stitches that wait beside it" {
  expect listed("{two_rows} > A knit f1-3; < A knit f1-3; > A knit f1-5", Limits { misses: 0 })
    .is_empty()
}

test "a stitch that's left beyond the edge of every later pass isn't flagged as held" {
  expect listed("{two_rows_on(8)} transfer f1; {"> A knit f2-5; < A knit f2-5;".repeat(15)}")
    .is_empty()
}

test "a back needle is missed by where it is at the current offset" {
  expect listed("needles 5; > A knit b1-5; rack 2; > B knit f4-5", Limits { misses: 0 }) == [
    "3 Held loop on b2: missed by 1 pass, and there since pass 1",
    "3 Held loop on b3: missed by 1 pass, and there since pass 1",
  ]
}

test "loops that go over together have one warning, for the earliest made, though it came last" {
  expect listed("needles 1; > A knit f1 b1; transfer f1; > A knit f1", Limits { misses: 0 })
    == ["3 Held loop on b1: missed by 1 pass, and there since pass 2"]
}

test "held loops come after their step's other warnings, from left to right and front first" {
  passes = "< A knit f2-3 b1-2; {each("<", ">")} B knit f1 f6"
  found = listed("needles 6; {passes}", Limits { misses: 0 })
  expect found[0].starts_with("2 Long span")
  expect found[1..] == ["b1", "f2", "b2", "f3"].map(needle => {
    "2 Held loop on {needle}: missed by 1 pass, and there since pass 1"
  })
}

test "w goes to a held loop at the end of its pass, and a new limit checks it again" {
  var bench =
    Bench.new(program_of("{two_rows} transfer f1; {"> A knit f1-5; < A knit f1-5;".repeat(4)}"))
  screen = bench.press("ww")  // The hole on f1 comes first.
  expect screen.contains("Pass 10 of 11 (line 11), step 5 of 5") and screen.contains("10!> A knit")
  expect screen.contains("2 knitted on f1 in A") and screen.contains("3 handed to b1")
  expect screen.contains("Warnings: 2 of 2 so far (limits: span 4, loops 3, misses 6)")

  raised = bench.press("}")
  expect raised.contains("Warnings: 1 of 2 so far") and raised.contains("Pass 10 of 11")
  expect raised.contains("11 Held loop on b1: missed by 8 passes, and there since pass 3")
  cleared = bench.press("}")
  expect cleared.contains("Warnings: 1 of 1 so far") and cleared.contains("4 Hole at f1")
}

test "the limit on misses stops at 0" {
  passes = "> A knit f1-3; < A knit f1-3; > A knit f1-5"
  var bench = Bench.new(program_of("{two_rows}{passes}"), limits: Limits { misses: 0 })
  expect bench.press(`{`).contains("0 of 0 so far (limits: span 4, loops 3, misses 0)")
}
