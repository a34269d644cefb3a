import ./needles { back, front }
import ./swatches { machine_after, problems }

test "a loop is moved along its bed by two transfers and a rack" {
  machine =
    machine_after("needles 9; > A knit f3; transfer f3; rack 1; transfer b3>f4; < A knit f4")
  expect machine.warnings.is_empty() and machine.loops.places == [:held_by(1), :on(front(4))]
  expect machine.stitches[0].moves
    == [Move { step: 1, to: back(3) }, Move { step: 3, to: front(4) }]
  expect machine.stitches[0].holder == 1
}

test "a transfer that names the wrong needle is refused, and its loops stay" {
  machine = machine_after("needles 9; > A knit f3; rack 1; transfer f3>b3")
  expect machine.loops.places == [:on(front(3))]
  expect machine.warnings
    == [Warning { step: 2, subject: 0, problem: :not_opposite(front(3), back(3), back(2)) }]
  expect problems("needles 9; transfer f3>f3") == [:not_opposite(front(3), front(3), back(3))]
  expect problems("needles 9; > A knit f1; rack 1; transfer f1>b1")
    == [:not_opposite(front(1), back(1), none)]
}

test "loops that are handed past the end of the other bed fall, and their stitch runs" {
  machine = machine_after("needles 9; > A knit f1; < A knit f1; > A tuck f1; rack 1; transfer f1")
  expect machine.warnings == [
    Warning { step: 4, subject: 1, problem: :dropped(front(1), :nothing_opposite, 2, [1, 2, 0]) },
  ]
  expect machine.stitches.all(stitch => stitch.dropped_at == 4)
}

test "a drop is reported only if the needle held something" {
  expect problems("needles 9; > A knit f1; drop f1-2") == [:dropped(front(1), :let_go, 1, [0])]
  expect problems("needles 9; rack 1; transfer f1-9").is_empty()
}

test "a needle is flagged each time that it gains a loop over the limit" {
  three = "needles 9; > A knit f1; < A tuck f1; > A tuck f1;"
  expect problems(three).is_empty()
  expect problems("{three} < A tuck f1; > A tuck f1; < A knit f1")
    == [:overloaded(front(1), 4), :overloaded(front(1), 5)]
}

test "a transfer can overload the needle that receives it" {
  expect problems("needles 9; > A knit f1 b1; < A tuck f1 b1; transfer f1; transfer f1")
    == [:overloaded(back(1), 4)]
}

fn span_lengths(lines: Str) -> List<Size> {
  problems(lines).filter_map(problem => {
    if problem is :long_span(_, length, _, _) { length } else { none }
  })
}

test "a float is flagged once it's longer than the limit" {
  expect problems("needles 9; > A knit f1 f5").is_empty()
  expect problems("needles 9; > A knit f1 f6") == [:long_span(1, 5, :laid, (front(1), front(6)))]
  expect span_lengths("needles 9; rack 3; > A knit f1 b3") == [5]
}

test "a span can lead from one pass to the next, unless the yarn is cut" {
  expect span_lengths("needles 9; > A knit f1-9; > A knit f1-9") == [8]
  expect span_lengths("needles 9; > A knit f1-9; cut A; > A knit f1-9").is_empty()
  expect span_lengths("needles 9; > A knit f1-9; > B knit f1-9").is_empty()
}

test "a span is measured from where its loop has been moved to" {
  expect span_lengths("needles 9; > A knit f1; transfer f1; rack 6; transfer b1; > A knit f1")
    == [6]
}

test "yarn that's carried up past rows is a span too" {
  stripe = "> B knit f1;"
  expect span_lengths("needles 9; > A knit f1; {stripe.repeat(4)} > A knit f1").is_empty()
  expect span_lengths("needles 9; > A knit f1; {stripe.repeat(5)} > A knit f1") == [5]
  expect span_lengths("needles 9; > A knit f1; {stripe.repeat(3)} > A knit f4") == [5]
}

test "racking flags a span between the beds each time that it's stretched further" {
  expect problems("needles 9; > A knit f1 b2; rack 3; rack 4; rack 0; rack 4; rack -7") == [
    :long_span(1, 5, :racked, (front(1), back(2))),
    :long_span(1, 6, :racked, (front(1), back(2))),
  ]
  expect span_lengths("needles 9; > A knit f1-2; transfer f2; rack 4") == [5]
}

test "racking doesn't stretch a fabric that's all on the back bed" {
  expect problems("needles 9; > A knit b1-3; < A knit b1-3; rack 9; > A knit b1-3").is_empty()
}
