// The keys, the clicks and the panels. How a fault looks is tested with its other rules.
import ./bench { Bench }
import ./generated { Draft }
import ./machine
import ./program { Program }
import ./swatches { mistakes, program_of }

// Stepping.

test "the keys step by passes and by needles" {
  var bench = Bench.new(program_of(mistakes))
  expect bench.press("").contains("Ready to knit 23 passes")
  expect bench.press("n ").contains("Pass 2 of 23 (line 6), step 6 of 6: tuck f2 in A")
  expect bench.press("...,").contains("Pass 3 of 23 (line 7), step 2 of 12: knit f2 in A")
  expect bench.press("pp").contains("Pass 1 of 23")
  expect bench.press(each("G", "\x1b[F")).contains("23 < B knit f1-12")
  expect bench.press(each("g", "\x1b[H")).contains("Ready to knit")
}

test "a click on a pass goes to its end" {
  var bench = Bench.new(program_of(mistakes))
  expect bench.click("2 < A tuck").contains("Pass 2 of 23 (line 6), step 6 of 6")
  expect ui.highlighted_text(bench.frame()).contains("2 < A tuck f2-12/2")
}

// The cursor and its jumps.

test "the arrows point at a stitch, Enter jumps to its pass, and b comes back" {
  var bench = Bench.new(program_of(mistakes))
  screen = bench.press("G\x1b[AJ\x1b[B\x1b[Clll\x1b[D")
  expect screen.contains("Pass 23 of 23") and screen.contains("Loop: in the fabric")
  for line in [
    "4 knitted on f4 in A",
    "5 handed to b4",
    "7 handed to f5",
    "9 held by a loop on f5",
  ] {
    expect screen.contains(line)
  }

  jumped = bench.press("\r")
  expect jumped.contains("Pass 4 of 23 (line 8), step 9 of 12: knit f4 in A")
  expect jumped.contains("Loop: on f4") and jumped.contains("7 handed to f5")
  expect bench.press("b") == screen
}

test "Page Down and Page Up move ten rows, and Esc puts the cursor away" {
  (page_down, page_up) = ("\x1b[6~", "\x1b[5~")
  var bench = Bench.new(program_of("needles 4; {"> A knit f1-4; < A knit f1-4;".repeat(15)}"))
  screen = bench.press("Gk{page_down}")
  story = screen.cut_text("Loop: in the fabric").1 else panic("there's no story")
  expect story.lines()[1].starts_with("│20 knitted on f1 in A")
  expect bench.press(page_down).contains("│10 knitted on f1 in A")
  expect bench.press(page_up) == screen

  cleared = bench.press("\x1b")
  expect cleared.contains("Symbols") and not cleared.contains("knitted on")
  expect cleared.contains("Pass 30 of 30")
}

test "a jump that stays on the same step needs no b of its own" {
  var bench = Bench.new(program_of("needles 4; > A knit f1-4; < A knit f1-4"))
  screen = bench.press("Gkj\r\rb")
  expect screen.contains("Pass 2 of 2 (line 3), step 4 of 4")
  expect screen.contains("│1 knitted on f1 in A")
}

test "o goes to where a hole or a ladder begins" {
  var bench = Bench.new(program_of(mistakes))
  hole = bench.press("wo")
  expect hole.contains("Pass 5 of 23") and hole.contains("Loop: on b4")
  ladder = bench.press("GJJHHo")
  expect ladder.contains("step 2 of 2: transfer f1") and ladder.contains("18 knitted on f1 in B")
}

test "a click on a stitch jumps to its pass" {
  var bench = Bench.new(program_of(mistakes), (80, 30))
  _ = bench.press("G")
  expect bench.click("O──V").contains("Pass 9 of 23 (line 15), step 4 of 12: knit f4 in A")
}

test "a back stitch is clicked where it's drawn, though its bed has moved since" {
  var bench = Bench.new(program_of("needles 4; rack 1; > A tuck b2 knit b1 b3; rack -1"))
  _ = bench.press("G")
  expect bench.click("U──∩").contains("Pass 2 of 3 (line 3), step 2 of 3: tuck b2 in A")
}

test "a double click is two jumps" {
  var bench = Bench.new(program_of("needles 4; {"> A knit f1-4; < A knit f1-4;".repeat(15)}"))
  _ = bench.press("G")
  for pass in [26, 22] { expect bench.click_at(38, 10).contains("Pass {pass} of 30") }
  expect bench.press("b").contains("Pass 26 of 30")
}

test "a click on any stitch jumps to the pass that its row is labeled with" (
  draft: Draft,
  choice: (u8, u8),
) {
  whole = draft.program(15)
  var bench = Bench.new(whole, (200, 40))
  lines = bench.press("G").lines().map(line => "{line}")

  // The fabric starts on the seventh line, and has one for each pass that lays yarn.
  row = 6 + Int(choice.0) % whole.passes.count(pass => pass.text[0] is '<' | '>')
  left = lines[1].cut_text("╭ Needles").0.char_count() + 1
  cells = lines[row].char_list()[left..]
  label = cells.first_items(2).map(cell => "{cell}").join("")
  pass = label.trim().to_int() else panic("a row has a label")
  stitches = List.filled_by(cells.size, at => at).filter(at => `V∩U\/OoX=*`.contains("{cells[at]}"))
  if whole.width > 12 and stitches.is_empty() { return }  // They're all outside the window.

  from_left = Int(choice.1) % stitches.size
  screen = bench.click_at(left + stitches[from_left], row)
  expect screen.contains("Pass {pass} of {whole.passes.size} ")

  // If the whole row is in sight, the stitch's place in it says which step made it.
  if whole.width <= 12 {
    is_leftward = whole.passes[pass - 1].text[0] == '<'
    step = if is_leftward { stitches.size - from_left } else { from_left + 1 }
    expect screen.contains("step {step} of {stitches.size}:")
  }
}

// The list of warnings, and their limits.

test "every warning is listed before it's reached, and its pass is marked" {
  var bench = Bench.new(program_of(mistakes), (80, 40))
  screen = bench.press("")
  expect screen.contains("Warnings: 0 of 5 so far (limits: span 4, loops 3, misses 6)")
  expect screen.contains(" 9!> A knit") and screen.contains("10 < A knit")
  for line in [
    " 9 Hole at f4: it begins in pass 5, which emptied the needle",
    "11 Long span of B from f2 to f9: 7 needle spaces",
    "17 Overloaded needle: f8 holds 4 loops",
    "20 Transfer f10>b10 refused: b9 is opposite f10",
    "20 Dropped stitch at f1: 1 loop handed to no needle, and a ladder of 10",
  ] {
    expect screen.contains(line)
  }
}

test "just the passes that raise a warning are marked" (draft: Draft) {
  whole = draft.program(15)
  var bench = Bench.new(whole, (80, 40))
  screen = bench.press("")
  flagged = machine.run(whole, Limits {}).warnings.map(raised => whole.steps[raised.step].pass)
  for pass in 0..whole.passes.size {
    entry = screen.lines()[2 + pass].trim_prefix("│").cut_text("│").0
    expect entry.contains("!") == flagged.has(pass)
  }
}

test "a warning, and each line of a loop's story, is dim until its step has been taken" {
  var bench = Bench.new(program_of("needles 2; > A knit f1; transfer f1; drop b1"))
  _ = bench.press("nk")
  expect not bench.is_dim("knitted on f1") and bench.is_dim("handed to b1")
  _ = bench.press("n")
  expect not bench.is_dim("handed to b1") and bench.is_dim("Dropped stitch")
  _ = bench.press("n")
  expect not bench.is_dim("Dropped stitch")
}

test "w and W go round the warnings, and a click goes to one" {
  var bench = Bench.new(program_of(mistakes))
  expect bench.press("w").contains("step 4 of 12: knit f4 in A")
  expect bench.press("W").contains("step 2 of 2: transfer f1")
  expect bench.press("W").contains("step 1 of 2: transfer f10")
  expect bench.press("Gw").contains("Warnings: 1 of 5")
  expect bench.click("Overloaded").contains("Pass 17 of 23 (line 27), step 8 of 12: tuck f8 in B")
}

test "w goes on from where the machine is, and the list scrolls to that warning" {
  var bench = Bench.new(program_of(mistakes))
  expect not bench.press("n".repeat(12)).contains("Dropped stitch")
  for words in ["Overloaded needle", "Transfer f10>b10 refused", "Dropped stitch", "Hole at f4"] {
    _ = bench.press("w")
    expect ui.highlighted_text(bench.frame()).contains(words)
  }
}

test "a new limit takes effect at once, and the machine stays where it is" {
  var bench = Bench.new(program_of(mistakes))
  screen = bench.press("ww++")
  expect screen.contains("of 5 so far (limits: span 6, loops 3, misses 6)")
    and screen.contains("V━━│")
  relaxed = bench.press("+]")
  expect relaxed.contains("1 of 3 so far (limits: span 7, loops 4, misses 6)")
    and not relaxed.contains("V━━│")
  expect relaxed.contains("Pass 11 of 23") and relaxed.contains("11 knitted on f9 in B")
  expect bench.press("--------[[[[[").contains("(limits: span 0, loops 0, misses 6)")
}

test "a new limit can clear the warning that was jumped to" {
  var bench = Bench.new(program_of("needles 9; > A knit f1 f6"))
  expect bench.press("w+").contains("This program has none.")
}

test "= raises the limit on spans, as + does" {
  var bench = Bench.new(program_of("needles 9; > A knit f1 f6"))
  screen = bench.press(each("=", "+"))
  expect screen.contains("(limits: span 5,") and screen.contains("This program has none.")
}

// Notices and help.

test "a notice stays until the next key" {
  var bench = Bench.new(program_of(mistakes))
  bench.app.notice = "Reloaded"
  expect bench.press("").contains("Reloaded")
  screen = bench.press("n")
  expect screen.contains("Pass 1 of") and not screen.contains("Reloaded")
}

test "a notice that's wider than the screen is shown in full" {
  var bench = Bench.new(program_of(mistakes))
  bench.app.notice = "Not reloaded: {"winter/".repeat(9)}cable.knit:36: f13 is off the bed"
  expect bench.press("").words().list().join("").contains("cable.knit:36:f13isoffthebed")
}

test "the key shows every symbol in full on a small screen" {
  var bench = Bench.new(program_of(mistakes), (80, 24))
  screen = bench.press("")
  expect screen.contains("* fastened off")
  expect screen.contains(" o eyelet ")
  for symbol in Symbol.all { expect screen.contains("{symbol.glyph} {symbol.meaning}") }
}

test "? lists the keys" {
  var bench = Bench.new(program_of(mistakes))
  expect bench.press("?").contains("reload the file")
  expect not bench.press("?").contains("reload the file")
}

test "the list of keys stays up, and nothing steps, until Esc closes it" {
  var bench = Bench.new(program_of("needles 4; > A knit f1-4; < A knit f1-4"))
  screen = bench.press("?n")
  expect screen.contains("reload the file") and screen.starts_with("Ready to knit 2 passes")
  closed = bench.press("\x1b")
  expect not closed.contains("reload the file") and closed.starts_with("Ready to knit 2 passes")
}

test "the list of keys shows in full on a small screen" {
  var bench = Bench.new(program_of(mistakes), (80, 24))
  screen = bench.press("?")
  for (keys, meaning) in key_list {
    expect screen.lines().any(line => line.contains("{keys} ") and line.contains(meaning))
  }
}

const readme: Str = embed "../README.md"

test "the example in README.md runs as shown" {
  var bench = Bench.new(program_of(mistakes))
  lines = bench.press("w").lines().map(line => "    {line.trim_end()}\n")

  // The top line ends with the file's name, which is another here.
  expect readme.contains(lines[0].trim_suffix("test.knit\n").trim_end())
  expect readme.contains(lines[1..].join(""))
  expect bench.press("o").starts_with("Pass 5 of 23 (line 11), step 1 of 1: transfer f4")
}

// All of them at random.

type Input = key(u8) | click(column: u8, row: u8)
type Columns = Int where 0 <= it <= 100
type Rows = Int where 0 <= it <= 40

fn limits_after(limits: Limits, key: Char) -> Limits {
  match key {
    '+' => Limits { ..limits, span: limits.span + 1 }
    '-' => Limits { ..limits, span: max(limits.span - 1, 0) }
    ']' => Limits { ..limits, loops: limits.loops + 1 }
    '[' => Limits { ..limits, loops: max(limits.loops - 1, 0) }
    '}' => Limits { ..limits, misses: limits.misses + 1 }
    '{' => Limits { ..limits, misses: max(limits.misses - 1, 0) }
    else => limits
  }
}

test "any keys and clicks, on any screen, leave the machine at one of the program's steps" (
  draft: Draft,
  inputs: List<Input>,
  size: (Columns, Rows),
) {
  whole = draft.program(15)
  var limits = Limits { misses: 1 }  // Few loops in so short a program are missed seven times.
  var bench = Bench.new(whole, size, limits)
  _ = bench.press("G")
  keys = "np.,gGhjklHJKLud\rowWb+-[]\{}?"
  for input in inputs.first_items(20) {
    match input {
      :key(choice) => {
        key = Char(keys[Int(choice) % keys.size])
        if not bench.app.is_showing_keys { limits = limits_after(limits, key) }
        _ = bench.press("{key}")
      }
      :click(column, row) => _ = bench.click_at(Int(column) % 100, Int(row) % 40)
    }
  }

  now = bench.app.timeline.now
  expect now == machine.run(Program { ..whole, steps: whole.steps[..now.steps_taken] }, limits)

  // It looks as it would if she had gone straight there, and chosen the same warning and stitch.
  var direct = Bench.new(whole, size, limits)
  direct.app.timeline.seek(now.steps_taken)
  if bench.app.current_warning() is some(index) { direct.app.visit_warning(index) }
  if bench.app.watched_needle() is none { direct.app.point_at(bench.app.pointed()) }
  expect direct.app.pointed() == bench.app.pointed()
  direct.app.is_showing_keys = bench.app.is_showing_keys
  expect bench.frame().runs() == direct.frame().runs()
}
