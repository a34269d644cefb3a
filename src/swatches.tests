// The programs that several files of tests share, and the way that they all write one.
import ./machine { Machine }
import ./parser
import ./program { Action, Program }
import ./timeline { Timeline }
import ./warnings { Limits, Problem }
import ./wording

// A semicolon ends a line, so that a test's program can be written on one.
pub fn program_of(lines: Str) -> Program { parser.parse(lines.replace(";", "\n")) }

pub fn actions_of(lines: Str) -> List<Action> { program_of(lines).steps.map(step => step.action) }

pub fn machine_after(lines: Str) -> Machine { machine.run(program_of(lines), Limits {}) }

pub fn problems(lines: Str) -> List<Problem> {
  machine_after(lines).warnings.map(warning => warning.problem)
}

// All of a program's warnings, as the screen lists them.
pub fn listed(lines: Str, limits: Limits = Limits {}) -> List<Text> {
  timeline = Timeline.new(program_of(lines), limits)
  timeline.finished.warnings.map(raised => {
    "{timeline.pass_number(raised.step)} {wording.warning(raised, timeline)}"
  })
}

// Two rows of five stitches, which take ten steps, on a bed of this many needles.
pub fn two_rows_on(width: Int) -> Text { "needles {width}; > A knit f1-5; < A knit f1-5;" }

pub const two_rows: Text = two_rows_on(5)
pub const rib = "needles 6; > A knit f1-6 b1-6; < A knit f1-6 b1-6;"
pub const tube = "needles 8; > A knit f1-6; < A knit b1-6; > A knit f1-6; < A knit b1-6;"
pub const wide_rib = "needles 60; > A knit f11-50 b11-50; < A knit f11-50 b11-50;"

// The four passes that `shift 1 f3` stands for.
pub const f3_onto_f4 = "transfer f3; rack 1; transfer b3; rack 0;"

pub const mistakes: Str = embed "../examples/mistakes.knit"
