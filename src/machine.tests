import ./needles { back, front }
import ./swatches { machine_after, problems }

test "a loop is moved along its bed by two transfers and a rack" {
  machine =
    machine_after("needles 9; > A knit f3; transfer f3; rack 1; transfer b3>f4; < A knit f4")
  expect machine.warnings.is_empty() and machine.loops.places == [:held_by(1), :on(front(4))]
  expect machine.stitches[0].moves
    == [Move { step: 1, to: back(3) }, Move { step: 3, to: front(4) }]
  expect machine.stitches[0].holder == 1
}

test "a transfer that names the wrong needle is refused, and its loops stay" {
  machine = machine_after("needles 9; > A knit f3; rack 1; transfer f3>b3")
  expect machine.loops.places == [:on(front(3))]
  expect machine.warnings
    == [Warning { step: 2, subject: 0, problem: :not_opposite(front(3), back(3), back(2)) }]
  expect problems("needles 9; transfer f3>f3") == [:not_opposite(front(3), front(3), back(3))]
  expect problems("needles 9; > A knit f1; rack 1; transfer f1>b1")
    == [:not_opposite(front(1), back(1), none)]
}

test "a needle is flagged each time that it gains a loop over the limit" {
  three = "needles 9; > A knit f1; < A tuck f1; > A tuck f1;"
  expect problems(three).is_empty()
  expect problems("{three} < A tuck f1; > A tuck f1; < A knit f1")
    == [:overloaded(front(1), 4), :overloaded(front(1), 5)]
}

test "a transfer can overload the needle that receives it" {
  expect problems("needles 9; > A knit f1 b1; < A tuck f1 b1; transfer f1; transfer f1")
    == [:overloaded(back(1), 4)]
}
