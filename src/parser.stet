// Reads the text of a knitting program. README.md describes the format.
import ./needles { Bed, Needle, Number, Offset, max_needles }
import ./program { Action, Plan, Program, Yarn }
import ./shifts { Occupancy, Shift }

// `line_number` is none if no one line is at fault.
pub data Unreadable { line_number: Size?, message: Text }

type BadLine { message: Text }

pub fn parse(text: Str) -> Program {
  var started: (Program, Occupancy)? = none
  for index, line in text.trim_prefix("\u{feff}").lines() {
    words = line.cut('#').0.words().list()
    if words.is_empty() { continue }

    {
      if edit started is some((so_far, beds)) {
        plan = parse_pass(words, beds)
        for action in plan.actions { beds.follow(action) }
        so_far.add_pass(index + 1, words.join(" "), plan)
      } else {
        width = parse_width(words)
        started = (Program { width }, Occupancy.new(width))
      }
    } catch e {
      fail Unreadable { line_number: index + 1, message: e.message }
    }
  }

  if started is some((whole, _)) and not whole.passes.is_empty() { return whole }
  fail Unreadable { line_number: none, message: "the program has no passes" }
}

fn refusal(take message: Text) -> BadLine { BadLine { message } }

fn parse_width(words: [Str]) -> Number {
  ["needles", count] = words else fail refusal("begin with the size of a bed, as in: needles 12")
  if count.parse_digits(10) is some(number) and Number.of(number) is some(width) { return width }
  fail refusal("a bed has from 1 to {max_needles} needles")
}

fn parse_pass(words: [Str], beds: Occupancy) -> Plan {
  (rest, width, offset) = (words[1..], beds.width, beds.offset)
  plan = match words[0] {
    ">" => parse_yarn_pass(rest, width, offset, is_leftward: false)
    "<" => parse_yarn_pass(rest, width, offset, is_leftward: true)
    "transfer" => parse_transfer_pass(rest, width)
    "shift" => parse_shift_pass(rest, beds)
    "drop" => parse_drop_pass(rest, width)
    "rack" => Plan { actions: [:rack(parse_offset(rest, width))] }
    "cut" => Plan { actions: rest.map(word => Action.cut(parse_yarn(word))) }
    else =>
      fail refusal("a pass begins with >, <, transfer, shift, rack, drop or cut, not {words[0]}")
  }

  if plan.actions.is_empty() { fail refusal("this pass does nothing") }
  plan
}

fn refuse_repeats(named: [Needle]) {
  var seen = Set<Needle>()
  seen.reserve(min(named.size, 2 * max_needles))
  for needle in named {
    if not seen.add(needle) { fail refusal("{needle.name()} is used twice in one pass") }
  }
}

// The carriage meets needles in its direction of travel. Of two that face each other, the front one
// is a little to the left.
fn parse_yarn_pass(words: [Str], width: Number, offset: Offset, is_leftward: Bool) -> Plan {
  yarn = parse_yarn(words.first() else fail refusal("name a yarn, as in: > A knit f1-8"))
  var stitches = List<(Needle, Action)>(), marks = Set<Needle>(), verb: Str? = none
  for at in 1..words.size {
    word = words[at]
    if is_verb(word) {
      if at + 1 == words.size or is_verb(words[at + 1]) { fail refusal("{word} needs needles") }
      verb = word
      continue
    }

    if verb is none { fail refusal("expected knit or tuck, not {word}") }
    for needle in parse_needles(word, width) {
      if verb == "eyelet" {
        if not marks.add(needle) { fail refusal("eyelet {needle.name()} is marked twice") }
      } else {
        action: Action = if verb == "knit" { :knit(needle, yarn) } else { :tuck(needle, yarn) }
        stitches.push((needle, action))
      }
    }
  }

  stitches.sort_by(((needle, _)) => (needle.position(offset), Int(needle.bed)))
  if is_leftward { stitches.reverse() }

  worked = stitches.map(((needle, _)) => needle)
  refuse_repeats(worked)
  refuse_stray_marks(marks, worked)
  Plan { actions: stitches.map(((_, action)) => action), marks }
}

// A mark makes no loop, so the pass has to work its needle too.
fn refuse_stray_marks(marks: Set<Needle>, worked: [Needle]) {
  var stray = copy marks
  for needle in worked { stray.swap_remove(needle) }
  for needle in marks {
    if stray.has(needle) {
      fail refusal("eyelet {needle.name()} isn't knitted or tucked in this pass")
    }
  }
}

fn is_verb(word: Str) -> Bool { word == "knit" or word == "tuck" or word == "eyelet" }

fn parse_yarn(word: Str) -> Yarn {
  Yarn.all.first_where(yarn => yarn.letter() == word)
    else fail refusal("a yarn is a letter from A to H, not {word}")
}

fn parse_offset(words: [Str], width: Number) -> Offset {
  if words is [word] and word.to_int() is some(offset) and -width <= offset <= width {
    return offset
  }

  fail refusal("rack takes one offset from -{width} to {width}")
}

fn parse_drop_pass(words: [Str], width: Number) -> Plan {
  named = words.flat_map(word => parse_needles(word, width))
  refuse_repeats(named)
  Plan { actions: named.map(needle => Action.drop(needle)) }
}

fn parse_shift_pass(words: [Str], beds: Occupancy) -> Plan {
  shift = parse_shift(words, beds.width)
  Plan { actions: beds.plan(shift), shifted_bed: shift.bed }
}

fn parse_shift(words: [Str], width: Number) -> Shift {
  distance = words.first()?.to_int()
    else fail refusal("shift takes a whole number of needles, as in: shift -1 f3")
  if distance == 0 { fail refusal("a shift's distance can't be 0") }

  named = words[1..].flat_map(word => parse_needles(word, width))
  first = named.first() else fail refusal("shift needs needles")
  refuse_repeats(named)
  for needle in named {
    if needle.bed != first.bed { fail refusal("a shift's needles have to be on one bed") }
    if not (1 - needle.number <= distance <= width - needle.number) {
      fail refusal("{needle.name()} would be shifted off the bed, which has 1 to {width}")
    }
  }

  Shift { bed: first.bed, numbers: named.map(needle => needle.number), distance }
}

fn parse_transfer_pass(words: [Str], width: Number) -> Plan {
  actions = words.flat_map(word => parse_transfers(word, width))
  refuse_repeats(actions.filter_map(action => action.needle()))
  Plan { actions }
}

// Reads needles such as f3-5, or needles and where they're expected to go, such as f3-5>b2-4.
fn parse_transfers(word: Str, width: Number) -> List<Action> {
  (left, right) = word.cut('>')
  sources = parse_needles(left, width)
  named = right else return sources.map(from => Action.transfer(from, none))
  targets = parse_needles(named, width)
  if targets.size != sources.size { fail refusal("{word} needs as many needles on each side") }
  List.filled_by(sources.size, i => Action.transfer(sources[i], targets[i]))
}

// Reads one needle (f3), a range (b1-8), or every nth needle of a range (f1-9/2).
fn parse_needles(word: Str, width: Number) -> List<Needle> {
  (bed, first, last, stride) =
    split_range(word) else fail refusal("expected needles such as f3, b1-8 or f1-9/2, not {word}")
  if first > last { fail refusal("write {word} with its lower number first") }
  if first < 1 or last > width {
    fail refusal("{word} is off the bed, which has 1 to {width}")
  }

  List.filled_by((last - first) / stride + 1, i => Needle { bed, number: first + i * stride })
}

fn split_range(word: Str) -> (Bed, Int, Int, Int)? {
  bed = try Bed.all.first_where(each => word.starts_with(each.letter))
  (range, stride_text) = word.trim_prefix(bed.letter).cut('/')
  (first_text, last_text) = range.cut('-')
  first = try first_text.parse_digits(10)
  last = try (last_text else first_text).parse_digits(10)
  stride = try (stride_text else "1").parse_digits(10)
  if stride < 1 { none } else { (bed, first, last, stride) }
}
