// The machine's doings in the user's words.
import ./needles { Offset }
import ./program { Action }
import ./timeline { Timeline }

pub fn signed(offset: Offset) -> Text {
  if offset > 0 { "+{offset}" } else { "{offset}" }
}

pub fn progress(timeline: Timeline) -> Text {
  passes = timeline.program.passes
  step =
    timeline.latest_step() else return "Ready to knit {passes.size.with_noun("pass", "passes")}"
  pass = passes[step.pass]
  "Pass {step.pass + 1} of {passes.size} (line {pass.line_number}), "
    + "step {timeline.now.steps_taken - pass.start} of {pass.end - pass.start}: "
    + action(step.action)
}

fn action(taken: Action) -> Text {
  match taken {
    :knit(needle, yarn) => "knit {needle.name()} in {yarn.letter()}"
    :tuck(needle, yarn) => "tuck {needle.name()} in {yarn.letter()}"
    :transfer(from, _) => "transfer {from.name()}"
    :drop(needle) => "drop {needle.name()}"
    :rack(offset) => "rack to {signed(offset)}"
    :cut(yarn) => "cut {yarn.letter()}"
  }
}
