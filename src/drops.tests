// Loops that leave the needles: those that fall and run, and those that are fastened off.
import ./bench { Bench, picture }
import ./needles { front }
import ./swatches { listed, machine_after, problems, program_of }
import ./warnings { Warning }

test "a drop is reported only if the needle held something" {
  expect problems("needles 9; > A knit f1; drop f1-2") == [:dropped(front(1), :let_go, 1, [0])]
  expect problems("needles 9; rack 1; transfer f1-9").is_empty()
}

test "loops that are handed past the end of the other bed fall, and their stitch runs" {
  machine = machine_after("needles 9; > A knit f1; < A knit f1; > A tuck f1; rack 1; transfer f1")
  expect machine.warnings == [
    Warning { step: 4, subject: 1, problem: :dropped(front(1), :nothing_opposite, 2, [1, 2, 0]) },
  ]
  expect machine.stitches.all(stitch => stitch.dropped_at == 4)
}

// Fastening off.

const fastened = "1 loop dropped after a cut, with no ladder"

test "a cut yarn's last loop is fastened off, even in the middle of a row" {
  expect listed("needles 4; > A knit f1-4; < A knit f1-4; cut A; drop f1-2") == [
    "4 Fastened off at f1: {fastened}",
    "4 Dropped stitch at f2: 1 loop let go, and a ladder of 1",
  ]
  expect listed(
    "needles 3; > A knit f1-3; < A knit f1-3; > B knit f2; cut B; drop f2; > A knit f1-3"
  )
    == [
      "5 Fastened off at f2: {fastened}",
      "6 Hole at f2: it begins in pass 5, which emptied the needle",
    ]
}

test "a cut loop is fastened off only if it was knitted, and is dropped alone" {
  (passes, line) = each(
    ("transfer f1; > A knit f3; drop b1", "6 Fastened off at b1: {fastened}"),
    (
      "rack 1; transfer f1",
      "5 Dropped stitch at f1: 1 loop handed to no needle, and a ladder of 1",
    ),
    ("> B tuck f1; drop f1", "5 Dropped stitch at f1: 2 loops let go, and a ladder of 1"),
    ("> B knit f1; drop f1", "5 Dropped stitch at f1: 1 loop let go, and a ladder of 2"),
  )
  expect listed("needles 4; > A knit f1; < A knit f1; cut A; {passes}") == [line]
  expect listed("needles 4; > A tuck f1; cut A; drop f1")
    == ["3 Dropped stitch at f1: 1 loop let go"]
}

// A swatch with an eyelet, bound off as far as its last loop, which is on f4.
fn bound_off(ending: Str) -> Bench {
  eyelet = "transfer f2; rack 1; transfer b2; rack 0;"
  rows = "> A knit f1-4; < A knit f1-4;"
  chain = [1, 2, 3].map(n => "> A knit f{n}; transfer f{n}; rack 1; transfer b{n}; rack 0;")
  Bench.new(program_of("needles 4;{rows}{eyelet}{rows}{chain.join("")}> A knit f4;{ending}"))
}

test "a bound-off piece can still be read once it's off the needles" {
  var bench = bound_off("cut A; drop f4")
  screen = bench.press("G")
  expect screen.contains("Warnings: 2 of 2")
  expect screen.contains(" 7 Hole at f2: it begins in pass 3, which emptied the needle")
  expect screen.contains("26 Fastened off at f4: 1 loop dropped after a cut, with no ladder")
  expect picture(screen, 12) == """
          1  2  3  4
    back  ·  ·  ·  ·
    front ·  ·  ·  ·
          1  2  3  4
    24 A           *
    19 A        /  │
    14 A     /  │  │
     9 A  /  │  │  │
     8 A  V──V──V──V
     7 A  V──O──V──V
     2 A  V──/──V──V
     1 A  V──V──V──V
    """

  hole = bench.press("kjjjjjhh")
  expect hole.contains("Loop: in the fabric") and hole.contains(" 8 held by a loop on f2")
  expect not hole.contains("runs in a ladder")
  expect bench.press("o").contains("Pass 3 of 26")
}

test "a fastened loop has its own symbol and story, from the drop on" {
  var bench = bound_off("cut A; drop f4")
  screen = bench.press("W")
  expect screen.contains("Pass 26 of 26") and screen.contains("26!drop f4")
  expect screen.contains("Loop: fastened off") and screen.contains("26 fastened off")
  expect bench.frame().runs()[6].any(run => run.text == "*" and run.style.color == :cyan)
  expect bench.press("o") == screen

  before = bench.press("p")
  expect before.contains("Loop: on f4") and before.contains("24 A           V")
  expect bench.is_dim("26 fastened off")
}

test "a bind-off that's dropped before its yarn is cut runs" {
  var bench = bound_off("drop f4; cut A")
  screen = bench.press("G")
  expect screen.contains("Warnings: 2 of 2") and screen.contains(" 7 Hole at f2")
  expect screen.contains("25 Dropped stitch at f4: 1 loop let go, and a ladder of 19")
  expect screen.contains(" 7 A  =──=──=──=")
}

test "a hole's own loop can be fastened off, and is still traced to where the hole begins" {
  passes = "> A knit f1-3; < A knit f1-3; transfer f2; > B knit f2; cut B; drop f2"
  var bench = Bench.new(program_of("needles 3; {passes}"))
  expect bench.press("Gk").contains(" 4 B  │  *│ │")
  expect bench.press("o").contains("Pass 3 of 6")
}
