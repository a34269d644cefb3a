// Spans of yarn: how they're measured as they're laid, and how racking stretches them.
import ./bench { Bench, picture }
import ./needles { back, front }
import ./swatches { listed, problems, program_of }
import ./warnings { Limits }

fn span_lengths(lines: Str) -> List<Size> {
  problems(lines).filter_map(problem => {
    if problem is :long_span(_, length, _, _) { length } else { none }
  })
}

// Laying a span.

test "a float is flagged once it's longer than the limit" {
  expect problems("needles 9; > A knit f1 f5").is_empty()
  expect problems("needles 9; > A knit f1 f6") == [:long_span(1, 5, :laid, (front(1), front(6)))]
  expect span_lengths("needles 9; rack 3; > A knit f1 b3") == [5]
}

test "a span can lead from one pass to the next, unless the yarn is cut" {
  expect span_lengths("needles 9; > A knit f1-9; > A knit f1-9") == [8]
  expect span_lengths("needles 9; > A knit f1-9; cut A; > A knit f1-9").is_empty()
  expect span_lengths("needles 9; > A knit f1-9; > B knit f1-9").is_empty()
}

test "a span is measured from where its loop has been moved to" {
  expect span_lengths("needles 9; > A knit f1; transfer f1; rack 6; transfer b1; > A knit f1")
    == [6]
}

test "yarn that's laid from a knitted-off loop is named by the needle that its wale has moved to" {
  moved = "needles 9; > A knit f1; > B knit f1; transfer f1; rack 6; transfer b1;"
  expect listed("{moved} > A knit f1")
    == ["6 Long span of A from f7 (pass 1) to f1: 7 needle spaces"]

  // If the wale was dropped, that's the needle that it fell from.
  expect listed("{moved} drop f7; > A knit f1").last()
    == "7 Long span of A from f7 (pass 1) to f1: 7 needle spaces"
}

test "a long float is drawn from the needle that its wale has moved to" {
  moved = "> A knit f9; > B knit f9; transfer f9; rack -8; transfer b9>f1; rack 0"
  var bench = Bench.new(program_of("needles 9; {moved}; > A knit f7"), (100, 24))
  screen = bench.press("G")
  expect screen.contains("Long span of A from f1 (pass 1) to f7")
  expect picture(screen, 5).ends_with(" │━━━━━━━━━━━━━━━━━V")
}

test "yarn that's carried up past rows is a span too" {
  stripe = "> B knit f1;"
  expect span_lengths("needles 9; > A knit f1; {stripe.repeat(4)} > A knit f1").is_empty()
  expect span_lengths("needles 9; > A knit f1; {stripe.repeat(5)} > A knit f1") == [5]
  expect span_lengths("needles 9; > A knit f1; {stripe.repeat(3)} > A knit f4") == [5]
}

test "carried yarn counts only the rows of the wale that it comes from" {
  rows = "needles 8; > B knit f1-8; < B knit f1-8; > A knit f1-8;"
  expect listed("{rows}{"< A knit f2-8; > A knit f2-8;".repeat(5)} > B knit f2-8").is_empty()
}

test "a dropped loop's two spans stay two" {
  expect listed("needles 9; > A knit f1 f9 tuck f5; drop f5")
    == ["2 Dropped stitch at f5: 1 loop let go"]
}

// Racking a span.

test "racking flags a span between the beds each time that it's stretched further" {
  expect problems("needles 9; > A knit f1 b2; rack 3; rack 4; rack 0; rack 4; rack -7") == [
    :long_span(1, 5, :racked, (front(1), back(2))),
    :long_span(1, 6, :racked, (front(1), back(2))),
  ]
  expect span_lengths("needles 9; > A knit f1-2; transfer f2; rack 4") == [5]
}

test "a racked span that leads from an earlier pass names that pass" {
  expect listed("needles 9; > A knit f1; > B knit f1; > A knit b2; rack 4")
    == ["4 Long span of A from f1 (pass 1) to b2: racked to 5 needle spaces"]
}

// A stitch waits on b5, and the two loops beside it in the yarn are knitted off by `rows_past`.
const parked = "needles 12; > A knit f1-12; < A knit f1-12; transfer f5;"
const rows_past = "> A knit f1-4 f6-12; < A knit f1-4 f6-12;"

test "racking stretches the yarn on both sides of a held stitch" {
  carried = "{parked}{rows_past} rack 6; transfer b5>f11"
  expect listed(carried) == [
    "6 Long span of A from f6 to b5: racked to 5 needle spaces",
    "6 Long span of A from b5 to f4: racked to 7 needle spaces",
  ]
  expect listed(carried, Limits { span: 7 }).is_empty()
}

test "a held stitch's span is flagged again only at a new greatest length" {
  expect listed("{parked}{rows_past} rack 3; rack 4; rack 0; rack 4; rack 6") == [
    "7 Long span of A from b5 to f4: racked to 5 needle spaces",
    "10 Long span of A from f6 to b5: racked to 5 needle spaces",
    "10 Long span of A from b5 to f4: racked to 7 needle spaces",
  ]
}

test "rows that are knitted past a held stitch add nothing to its spans" {
  expect listed("{parked}{rows_past.repeat(15)} rack 1")
    == ["10 Held loop on b5: missed by 7 passes, and there since pass 3"]
}

test "racking a half Milano rib stretches each span of its last rib row" {
  rows = "> A knit f1-41/2 b2-40/2; < A knit f1-41/2;"
  expect listed("needles 41; {rows.repeat(4)} rack 8")
    == List.filled_by(20, i => 2 * i + 2).flat_map(number => [
      "9 Long span of A from f{number - 1} to b{number}: racked to 9 needle spaces",
      "9 Long span of A from b{number} to f{number + 1}: racked to 7 needle spaces",
    ])
}

test "a loop that's been knitted off hangs from the needle that its wale has moved to" {
  moved = "needles 9; > A knit f3 b4; > B knit f3; transfer f3; rack -1; transfer b3>f2; rack 3"
  expected: List<Text> = ["6 Long span of A from f2 to b4: racked to 5 needle spaces"]
  expect listed(moved) == expected

  // The warning names the needles as they were at the rack, wherever the wales go afterward.
  expect listed("{moved}; transfer b4; > B knit f2; rack 0; transfer f2") == expected
}

test "w goes to the rack that overstretches a held stitch, and its row is marked from then on" {
  rows = "> A knit f1-12; < A knit f1-12; transfer f5; > A knit f1-4 f6-12; < A knit f1-4 f6-12"
  var bench = Bench.new(program_of("needles 12; {rows}; rack 6; transfer b5>f11"))
  racked = bench.press("w")
  expect racked.contains("Pass 6 of 7 (line 7), step 1 of 1: rack to +6")
  expect racked.contains("6!rack 6") and racked.contains("2 A!") and racked.count("A!") == 1
  expect racked.contains("Loop: on b5")

  // The cursor goes to the span's later loop, even if that's the one that was knitted off.
  second = bench.press("w")
  expect second.contains("Loop: in the fabric") and second.contains("2 knitted on f4 in A")
  expect not bench.press("p").contains("A!")
  expect bench.press("G").contains("2 A!")
}

// What racking doesn't stretch.

test "racking doesn't stretch a fabric that's all on the back bed" {
  expect problems("needles 9; > A knit b1-3; < A knit b1-3; rack 9; > A knit b1-3").is_empty()
}

test "racking doesn't stretch a span once both of its loops are knitted off" {
  expect listed("needles 9; > A knit f1 b2; > B knit f1; > C knit b2; rack 9").is_empty()
}

test "racking doesn't stretch a span whose other end has run in a ladder" {
  expect listed("needles 9; > A knit f1 b2; > B knit f1; drop f1; rack 9")
    == ["3 Dropped stitch at f1: 1 loop let go, and a ladder of 1"]
  expect listed("needles 9; > A knit f1 b2; > B knit b2; drop b2; rack 9")
    == ["3 Dropped stitch at b2: 1 loop let go, and a ladder of 1"]
}

test "racking doesn't stretch a span whose other end is in a fastened wale" {
  expect listed("needles 9; > A knit f1 b2; > B knit f1; cut B; drop f1; rack 9")
    == ["4 Fastened off at f1: 1 loop dropped after a cut, with no ladder"]
}
