import ./parser

// Semicolons separate the passes.
fn actions_of(passes: Str) -> List<Action> {
  parser.parse("needles 6; {passes}".replace(";", "\n")).steps.map(step => step.action)
}

test "a shift takes the steps that she'd have written out" {
  (before, shift, written_out) = each(
    ("> A knit f1-6", "shift 1 f4 f1", "transfer f4 f1; rack 1; transfer b4 b1; rack 0"),
    ("> A knit b1-6; rack 1", "shift +2 b3", "transfer b3; rack -1; transfer f4; rack 1"),
    // An empty needle is left out, so the loop that it faces stays where it is.
    ("> A knit f1 b2", "shift 1 f1-2", "transfer f1; rack 1; transfer b1; rack 0"),
    ("> A knit f1 b2; rack 2", "shift 3 f2-3", "rack 2"),
  )
  expect actions_of("{before}; {shift}") == actions_of("{before}; {written_out}")
}
