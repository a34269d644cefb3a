import ./swatches { listed, machine_after }

test "a loop's story says whether it fell or ran" {
  finished = machine_after("needles 1; > A tuck f1; < A knit f1; drop f1")
  expect story(0, finished).map(event => "{event.step} {event.text}")
    == ["0 tucked on f1 in A", "1 held by a loop on f1", "2 runs in a ladder"]
  expect story(1, finished).map(event => "{event.step} {event.text}")
    == ["1 knitted on f1 in A", "2 dropped"]
}

const fastened = "1 loop dropped after a cut, with no ladder"

test "a cut yarn's last loop is fastened off, even in the middle of a row" {
  expect listed("needles 4; > A knit f1-4; < A knit f1-4; cut A; drop f1-2") == [
    "4 Fastened off at f1: {fastened}",
    "4 Dropped stitch at f2: 1 loop let go, and a ladder of 1",
  ]
  expect listed(
    "needles 3; > A knit f1-3; < A knit f1-3; > B knit f2; cut B; drop f2; > A knit f1-3"
  )
    == [
      "5 Fastened off at f2: {fastened}",
      "6 Hole at f2: it begins in pass 5, which emptied the needle",
    ]
}

test "a cut loop is fastened off only if it was knitted, and is dropped alone" {
  (passes, line) = each(
    ("transfer f1; > A knit f3; drop b1", "6 Fastened off at b1: {fastened}"),
    (
      "rack 1; transfer f1",
      "5 Dropped stitch at f1: 1 loop handed to no needle, and a ladder of 1",
    ),
    ("> B tuck f1; drop f1", "5 Dropped stitch at f1: 2 loops let go, and a ladder of 1"),
    ("> B knit f1; drop f1", "5 Dropped stitch at f1: 1 loop let go, and a ladder of 2"),
  )
  expect listed("needles 4; > A knit f1; < A knit f1; cut A; {passes}") == [line]
  expect listed("needles 4; > A tuck f1; cut A; drop f1")
    == ["3 Dropped stitch at f1: 1 loop let go"]
}
