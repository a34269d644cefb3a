import ./swatches { listed, machine_after, two_rows, two_rows_on }
import ./warnings { Limits }

// A stitch waits on b5, and the two loops beside it in the yarn are knitted off by `rows_past`.
const parked = "needles 12; > A knit f1-12; < A knit f1-12; transfer f5;"
const rows_past = "> A knit f1-4 f6-12; < A knit f1-4 f6-12;"

test "racking stretches the yarn on both sides of a held stitch" {
  carried = "{parked}{rows_past} rack 6; transfer b5>f11"
  expect listed(carried) == [
    "6 Long span of A from f6 to b5: racked to 5 needle spaces",
    "6 Long span of A from b5 to f4: racked to 7 needle spaces",
  ]
  expect listed(carried, Limits { span: 7 }).is_empty()
}

test "a held stitch's span is flagged again only at a new greatest length" {
  expect listed("{parked}{rows_past} rack 3; rack 4; rack 0; rack 4; rack 6") == [
    "7 Long span of A from b5 to f4: racked to 5 needle spaces",
    "10 Long span of A from f6 to b5: racked to 5 needle spaces",
    "10 Long span of A from b5 to f4: racked to 7 needle spaces",
  ]
}

test "rows that are knitted past a held stitch add nothing to its spans" {
  expect listed("{parked}{rows_past.repeat(15)} rack 1")
    == ["10 Held loop on b5: missed by 7 passes, and there since pass 3"]
}

test "racking a half Milano rib stretches each span of its last rib row" {
  rows = "> A knit f1-41/2 b2-40/2; < A knit f1-41/2;"
  expect listed("needles 41; {rows.repeat(4)} rack 8")
    == List.filled_by(20, i => 2 * i + 2).flat_map(held => [
      "9 Long span of A from f{held - 1} to b{held}: racked to 9 needle spaces",
      "9 Long span of A from b{held} to f{held + 1}: racked to 7 needle spaces",
    ])
}

test "a loop that's been knitted off hangs from the needle that its wale has moved to" {
  moved = "needles 9; > A knit f3 b4; > B knit f3; transfer f3; rack -1; transfer b3>f2; rack 3"
  expected: List<Text> = ["6 Long span of A from f2 to b4: racked to 5 needle spaces"]
  expect listed(moved) == expected

  // The warning names the needles as they were at the rack, wherever the wales go afterward.
  expect listed("{moved}; transfer b4; > B knit f2; rack 0; transfer f2") == expected
}

test "racking doesn't stretch a span once both of its loops are knitted off" {
  expect listed("needles 9; > A knit f1 b2; > B knit f1; > C knit b2; rack 9").is_empty()
}

test "racking doesn't stretch a span whose other end has run in a ladder" {
  expect listed("needles 9; > A knit f1 b2; > B knit f1; drop f1; rack 9")
    == ["3 Dropped stitch at f1: 1 loop let go, and a ladder of 1"]
  expect listed("needles 9; > A knit f1 b2; > B knit b2; drop b2; rack 9")
    == ["3 Dropped stitch at b2: 1 loop let go, and a ladder of 1"]
}

test "a racked span that leads from an earlier pass names that pass" {
  expect listed("needles 9; > A knit f1; > B knit f1; > A knit b2; rack 4")
    == ["4 Long span of A from f1 (pass 1) to b2: racked to 5 needle spaces"]
}

test "yarn that's laid from a knitted-off loop is named by the needle that its wale has moved to" {
  moved = "needles 9; > A knit f1; > B knit f1; transfer f1; rack 6; transfer b1;"
  expect listed("{moved} > A knit f1")
    == ["6 Long span of A from f7 (pass 1) to f1: 7 needle spaces"]

  // If the wale was dropped, that's the needle that it fell from.
  expect listed("{moved} drop f7; > A knit f1").last()
    == "7 Long span of A from f7 (pass 1) to f1: 7 needle spaces"
}

test "a loop's story says whether it fell or ran" {
  finished = machine_after("needles 1; > A tuck f1; < A knit f1; drop f1")
  expect story(0, finished).map(event => "{event.step} {event.text}")
    == ["0 tucked on f1 in A", "1 held by a loop on f1", "2 runs in a ladder"]
  expect story(1, finished).map(event => "{event.step} {event.text}")
    == ["1 knitted on f1 in A", "2 dropped"]
}

const fastened = "1 loop dropped after a cut, with no ladder"

test "a cut yarn's last loop is fastened off, even in the middle of a row" {
  expect listed("needles 4; > A knit f1-4; < A knit f1-4; cut A; drop f1-2") == [
    "4 Fastened off at f1: {fastened}",
    "4 Dropped stitch at f2: 1 loop let go, and a ladder of 1",
  ]
  expect listed(
    "needles 3; > A knit f1-3; < A knit f1-3; > B knit f2; cut B; drop f2; > A knit f1-3"
  )
    == [
      "5 Fastened off at f2: {fastened}",
      "6 Hole at f2: it begins in pass 5, which emptied the needle",
    ]
}

test "a cut loop is fastened off only if it was knitted, and is dropped alone" {
  (passes, line) = each(
    ("transfer f1; > A knit f3; drop b1", "6 Fastened off at b1: {fastened}"),
    (
      "rack 1; transfer f1",
      "5 Dropped stitch at f1: 1 loop handed to no needle, and a ladder of 1",
    ),
    ("> B tuck f1; drop f1", "5 Dropped stitch at f1: 2 loops let go, and a ladder of 1"),
    ("> B knit f1; drop f1", "5 Dropped stitch at f1: 1 loop let go, and a ladder of 2"),
  )
  expect listed("needles 4; > A knit f1; < A knit f1; cut A; {passes}") == [line]
  expect listed("needles 4; > A tuck f1; cut A; drop f1")
    == ["3 Dropped stitch at f1: 1 loop let go"]
}

test "racking doesn't stretch a span whose other end is in a fastened wale" {
  expect listed("needles 9; > A knit f1 b2; > B knit f1; cut B; drop f1; rack 9")
    == ["4 Fastened off at f1: {fastened}"]
}

test "a dropped loop's two spans stay two" {
  expect listed("needles 9; > A knit f1 f9 tuck f5; drop f5")
    == ["2 Dropped stitch at f5: 1 loop let go"]
}

test "a loop that's left behind is flagged once, by the pass that takes it over the limit" {
  left = "{two_rows} transfer f1; {"> A knit f1-5; < A knit f1-5;".repeat(4)}"
  hole = "4 Hole at f1: it begins in pass 3, which emptied the needle"
  expect listed(left) == [hole, "10 Held loop on b1: missed by 7 passes, and there since pass 3"]
  expect listed(left, Limits { misses: 0 })
    == [hole, "4 Held loop on b1: missed by 1 pass, and there since pass 3"]
}

test "each loop keeps its own count of misses, through transfers and tucks" {
  passes = "> A knit f1 f4-5; transfer f3; < A knit f1 f4-5 tuck f2; > A knit f1 f4-5;"
  expect listed("{two_rows}{passes} < A knit f1 f4-5", Limits { misses: 1 }) == [
    "5 Held loop on b3: missed by 2 passes, and there since pass 4",
    "6 Held loop on f2: missed by 2 passes, and there since pass 2",
    "7 Held loop on f2: missed by 2 passes, and there since pass 5",
  ]
}

test "a short row doesn't miss the stitches that wait beside it" {
  expect listed("{two_rows} > A knit f1-3; < A knit f1-3; > A knit f1-5", Limits { misses: 0 })
    .is_empty()
}

test "a back needle is missed by where it is at the current offset" {
  expect listed("needles 5; > A knit b1-5; rack 2; > B knit f4-5", Limits { misses: 0 }) == [
    "3 Held loop on b2: missed by 1 pass, and there since pass 1",
    "3 Held loop on b3: missed by 1 pass, and there since pass 1",
  ]
}

test "loops that go over together have one warning, for the earliest made, though it came last" {
  expect listed("needles 1; > A knit f1 b1; transfer f1; > A knit f1", Limits { misses: 0 })
    == ["3 Held loop on b1: missed by 1 pass, and there since pass 2"]
}

test "held loops come after their step's other warnings, from left to right and front first" {
  passes = "< A knit f2-3 b1-2; {each("<", ">")} B knit f1 f6"
  found = listed("needles 6; {passes}", Limits { misses: 0 })
  expect found[0].starts_with("2 Long span")
  expect found[1..] == ["b1", "f2", "b2", "f3"].map(needle => {
    "2 Held loop on {needle}: missed by 1 pass, and there since pass 1"
  })
}

test "a stitch that's left beyond the edge of every later pass isn't flagged as held" {
  expect listed("{two_rows_on(8)} transfer f1; {"> A knit f2-5; < A knit f2-5;".repeat(15)}")
    .is_empty()
}

test "carried yarn counts only the rows of the wale that it comes from" {
  rows = "needles 8; > B knit f1-8; < B knit f1-8; > A knit f1-8;"
  expect listed("{rows}{"< A knit f2-8; > A knit f2-8;".repeat(5)} > B knit f2-8").is_empty()
}
