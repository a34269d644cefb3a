import ./needles { back, front }
import ./program { Pass }
import ./swatches { actions_of, program_of }

fn order_of(lines: Str) -> Text {
  actions_of(lines).filter_map(action => action.needle()).map(needle => needle.name()).join(" ")
}

fn complaint(text: Str) -> Text {
  _ = parse(text) catch e { return "{e.line_number else 0}: {e.message}" }
  "accepted"
}

test "each kind of pass is read" {
  expect actions_of("needles 9; > B tuck f2 knit f1") == [:knit(front(1), :b), :tuck(front(2), :b)]
  expect actions_of("needles 9; transfer b2 f3>b4")
    == [:transfer(back(2), none), :transfer(front(3), back(4))]
  expect actions_of("needles 9; transfer f1-3/2>b1-2")
    == [:transfer(front(1), back(1)), :transfer(front(3), back(2))]
  expect actions_of("needles 9; rack -9; rack +2; drop b9; cut A H")
    == [:rack(-9), :rack(2), :drop(back(9)), :cut(:a), :cut(:h)]
}

test "the carriage meets needles in its direction of travel, at the current offset" {
  expect order_of("needles 9; > A knit b1-2 f1-2") == "f1 b1 f2 b2"
  expect order_of("needles 9; < A knit b1-2 f1-2") == "b2 f2 b1 f1"
  expect order_of("needles 9; rack -2; > A knit f1-2 b1-3") == "b1 b2 f1 b3 f2"
  expect order_of("needles 9; > A knit f1-8/3") == "f1 f4 f7"
}

test "eyelet goes wherever knit may, and marks steps without adding any" {
  line = each(
    "< A knit f1-4 b2 tuck f5 eyelet f2-5/3",
    "< A eyelet f5 f2 knit f1-4 b2 tuck f5",
    "< A eyelet f5 knit f1-4 b2 eyelet f2 tuck f5",
  )
  expect actions_of("needles 9; {line}") == actions_of("needles 9; < A knit f1-4 b2 tuck f5")

  steps = program_of("needles 9; {line}; > A knit f1-5").steps
  expect steps.filter(step => step.is_marked).map(step => step.action)
    == [:tuck(front(5), :a), :knit(front(2), :a)]
}

test "comments, blank lines and a Windows editor's marks are skipped" {
  read = parse("\u{feff}# A swatch\r\nneedles 4\r\n\r\n>  A\tknit f1-4 # cast on\r\nrack 1")
  expect read.width == 4 and read.steps.map(step => step.pass) == [0, 0, 0, 0, 1]
  expect read.passes == [
    Pass { line_number: 4, text: "> A knit f1-4", start: 0, end: 4 },
    Pass { line_number: 5, text: "rack 1", start: 4, end: 5 },
  ]
}

test "a program needs a bed and a pass" {
  expect complaint(each("", "needles 4")) == "0: the program has no passes"
  expect complaint("\nrack 1") == "2: begin with the size of a bed, as in: needles 12"
  expect complaint("needles {each(0, 10000)}") == "1: a bed has from 1 to 9999 needles"
}

test "a pass that can't be read is refused with its line and a reason" {
  (line, reason) = each(
    ("purl f1", "a pass begins with >, <, transfer, shift, rack, drop or cut, not purl"),
    (">", "name a yarn, as in: > A knit f1-8"),
    ("> Z knit f1", "a yarn is a letter from A to H, not Z"),
    ("> A f1", "expected knit or tuck, not f1"),
    ("> A knit tuck f1", "knit needs needles"),
    ("> A knit f1 tuck", "tuck needs needles"),
    ("> A eyelet knit f1", "eyelet needs needles"),
    ("> A knit eyelet f1", "knit needs needles"),
    ("> A knit f1 eyelet b1", "eyelet b1 isn't knitted or tucked in this pass"),
    ("> A eyelet f1 knit f1 eyelet f1", "eyelet f1 is marked twice"),
    ("drop f1 eyelet f1", "expected needles such as f3, b1-8 or f1-9/2, not eyelet"),
    ("> A", "this pass does nothing"),
    ("transfer", "this pass does nothing"),
    ("> A knit f1-4 tuck f3", "f3 is used twice in one pass"),
    ("transfer f1-3 f2>b2", "f2 is used twice in one pass"),
    ("drop b1-3 b3", "b3 is used twice in one pass"),
    // Of several faults, repeats come first, in the carriage's order, and then marks, as written.
    ("< A eyelet f9 knit f1-4 tuck f2-3", "f3 is used twice in one pass"),
    ("> A eyelet f1 f3 f2 knit f1", "eyelet f3 isn't knitted or tucked in this pass"),
    ("drop f0", "f0 is off the bed, which has 1 to 9"),
    ("drop b8-10", "b8-10 is off the bed, which has 1 to 9"),
    ("drop f5-2", "write f5-2 with its lower number first"),
    ("drop f1-4/0", "expected needles such as f3, b1-8 or f1-9/2, not f1-4/0"),
    ("transfer f1-2>b1", "f1-2>b1 needs as many needles on each side"),
    ("rack 10", "rack takes one offset from -9 to 9"),
    ("shift", "shift takes a whole number of needles, as in: shift -1 f3"),
    ("shift -0 f1", "a shift's distance can't be 0"),
    ("shift 1 f1>b1", "expected needles such as f3, b1-8 or f1-9/2, not f1>b1"),
    ("shift 2 b2-8/3", "b8 would be shifted off the bed, which has 1 to 9"),
    ("shift {Int.max_value()} f1", "f1 would be shifted off the bed, which has 1 to 9"),
    ("shift {Int.min_value()} b9", "b9 would be shifted off the bed, which has 1 to 9"),
  )
  expect complaint("needles 9\n{line}") == "2: {reason}"
}

test "any numbers are refused or name needles on the bed" (first: Int, last: Int, stride: Int) {
  actions = actions_of("needles 9; drop f{first}-{last}/{stride}") catch _ { return }
  expect actions.all(action => action is :drop(needle) and first <= needle.number <= min(last, 9))
}

test "no text makes the parser panic" (words: List<Text>) {
  _ = complaint(
    "needles 9\n{each("", "> A knit ", "> A eyelet ", "transfer ", "shift ", "rack ")}{words.join(" ")}"
  )
}
