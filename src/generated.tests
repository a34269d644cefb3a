// Generated programs for a machine of five needles, which is small enough that passes collide.
import ./parser
import ./program { Program }

pub type Number = Int where 1 <= it <= 5
pub type Offset = Int where -3 <= it <= 3
pub type Work = miss | knit | tuck

pub type Line =
  | plain_row(is_leftward: Bool, is_second_yarn: Bool)
  | mixed_row(is_leftward: Bool, is_second_yarn: Bool, work: [Work; 10])
  | transfer(is_back: Bool, Number, expected: Number?)
  | rack(Offset)
  | drop(is_back: Bool, Number)
  | cut(is_second_yarn: Bool)

fn bed(is_back: Bool) -> Str {
  if is_back { "b" } else { "f" }
}

fn yarn(is_second: Bool) -> Str {
  if is_second { "B" } else { "A" }
}

fn arrow(is_leftward: Bool) -> Str {
  if is_leftward { "<" } else { ">" }
}

fn Line.written(self) -> Text {
  match self {
    :plain_row(is_leftward, is_second) => "{arrow(is_leftward)} {yarn(is_second)} knit f1-5"
    :mixed_row(is_leftward, is_second, work) => {
      var stitches = ""
      for at, kind in work {
        if kind != :miss { stitches.add(" {kind.name} {bed(at >= 5)}{at % 5 + 1}") }
      }

      if stitches.is_empty() { "" } else { "{arrow(is_leftward)} {yarn(is_second)}{stitches}" }
    }
    :transfer(is_back, from, none) => "transfer {bed(is_back)}{from}"
    :transfer(is_back, from, some(to)) => "transfer {bed(is_back)}{from}>{bed(not is_back)}{to}"
    :rack(offset) => "rack {offset}"
    :drop(is_back, number) => "drop {bed(is_back)}{number}"
    :cut(is_second) => "cut {yarn(is_second)}"
  }
}

pub fn program_of(lines: [Line]) -> Program {
  parser.parse("needles 5\n> A knit f1-5\n{lines.map(line => line.written()).join("\n")}")
}
