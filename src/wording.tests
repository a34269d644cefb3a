import ./bench { Bench }
import ./swatches { machine_after, program_of }

test "a loop's story says whether it fell or ran" {
  finished = machine_after("needles 1; > A tuck f1; < A knit f1; drop f1")
  expect story(0, finished).map(event => "{event.step} {event.text}")
    == ["0 tucked on f1 in A", "1 held by a loop on f1", "2 runs in a ladder"]
  expect story(1, finished).map(event => "{event.step} {event.text}")
    == ["1 knitted on f1 in A", "2 dropped"]
}

test "the other warnings have words too" {
  (passes, line) = each(
    ("> A knit f1 b2; rack 4", "Long span of A from f1 to b2: racked to 5 needle spaces"),
    ("> A knit f1; < A tuck f1; drop f1", "Dropped stitch at f1: 2 loops let go  "),
    ("> A knit f1-9; > A knit f1", "Long span of A from f9 (pass 1) to f1: 8 needle spaces"),
    ("rack 1; transfer f1>b1", "Transfer f1>b1 refused: no needle is opposite f1"),
    ("> A knit f1 f3; < A knit f1 f3; > A knit f1-3", "Hole at f2: it begins here"),
    ("> A knit f1", "This program has none."),
  )
  var bench = Bench.new(program_of("needles 9; {passes}"))
  expect bench.press("wW").contains(line)
}
