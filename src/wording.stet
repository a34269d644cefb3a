// The machine's doings in the user's words.
import ./loops { LoopId, Place }
import ./machine { Machine }
import ./needles { Needle, Offset }
import ./program { Action }
import ./timeline { Timeline }
import ./warnings { Warning }

pub fn signed(offset: Offset) -> Text {
  if offset > 0 { "+{offset}" } else { "{offset}" }
}

pub fn progress(timeline: Timeline) -> Text {
  passes = timeline.program.passes
  step =
    timeline.latest_step() else return "Ready to knit {passes.size.with_noun("pass", "passes")}"
  pass = passes[step.pass]
  "Pass {step.pass + 1} of {passes.size} (line {pass.line_number}), "
    + "step {timeline.now.steps_taken - pass.start} of {pass.end - pass.start}: "
    + action(step.action)
}

fn action(taken: Action) -> Text {
  match taken {
    :knit(needle, yarn) => "knit {needle.name()} in {yarn.letter()}"
    :tuck(needle, yarn) => "tuck {needle.name()} in {yarn.letter()}"
    :transfer(from, _) => "transfer {from.name()}"
    :drop(needle) => "drop {needle.name()}"
    :rack(offset) => "rack to {signed(offset)}"
    :cut(yarn) => "cut {yarn.letter()}"
    :refuse_shift(needle) => "can't shift {needle.name()}"
  }
}

pub data Event { step: Size, text: Text }

// All that happens to a loop in the whole program, in order.
pub fn story(id: LoopId, finished: Machine) -> List<Event> {
  stitch = finished.stitches[id]
  var events = List<Event>()
  if stitch.opening_began_at is some(step) {
    opening = if stitch.is_eyelet { "eyelet" } else { "hole" }
    events.push(Event { step, text: "{opening} below it begins" })
  }

  verb = if stitch.is_tuck { "tucked" } else { "knitted" }
  made = "{verb} on {stitch.needle.name()} in {stitch.yarn.letter()}"
  events.push(Event { step: stitch.made_at, text: made })
  for move in stitch.moves {
    events.push(Event { step: move.step, text: "handed to {move.to.name()}" })
  }

  if stitch.holder is some(later) {
    holder = finished.stitches[later]
    events.push(Event { step: holder.made_at, text: "held by a loop on {holder.needle.name()}" })
  }

  if stitch.dropped_at is some(step) {
    text: Text = if stitch.holder is none { "dropped" } else { "runs in a ladder" }
    events.push(Event { step, text })
  }

  if stitch.fastened_at is some(step) { events.push(Event { step, text: "fastened off" }) }

  events
}

pub fn place(at: Place) -> Text {
  match at {
    :on(needle) => "on {needle.name()}"
    :held_by(_) => "in the fabric"
    :dropped => "dropped"
    :fastened_off => "fastened off"
  }
}

pub fn warning(raised: Warning, timeline: Timeline) -> Text {
  match raised.problem {
    :dropped(needle, cause, count, lost) => {
      why = match cause {
        :let_go => "let go"
        :nothing_opposite => "handed to no needle"
      }

      ladder = if lost.size > count { ", and a ladder of {lost.size - count}" } else { "" }
      "Dropped stitch at {needle.name()}: {count.with_noun("loop", "loops")} {why}{ladder}"
    }
    :fastened_off(needle) =>
      "Fastened off at {needle.name()}: 1 loop dropped after a cut, with no ladder"
    :not_opposite(from, expected, opposite) => {
      "Transfer {from.name()}>{expected.name()} refused: "
        + "{opposite?.name() else "no needle"} is opposite {from.name()}"
    }
    :shift_refused(needle, opposite) => {
      faced = if opposite is some(other) { "loops on {other.name()}" } else { "no needle" }
      "Shift refused: {needle.name()} faces {faced}, and no nearby offset has room"
    }
    :overloaded(needle, count) =>
      "Overloaded needle: {needle.name()} holds {count.with_noun("loop", "loops")}"
    :hole(needle, some(step)) => "Hole at {needle.name()}: it begins in pass {timeline.pass_number(step)}, which emptied the needle"
    :hole(needle, none) => "Hole at {needle.name()}: it begins here, on a needle that was unused"
    :no_eyelet(needle, count) =>
      "No eyelet at {needle.name()}: the needle already held {count.with_noun("loop", "loops")}"
    :unfinished_eyelet(needle, step, left_on) => {
      "Unfinished eyelet at {needle.name()}: "
        + "pass {timeline.pass_number(step)} left its stitch on {left_on.name()}"
    }
    :overdue(needle, misses, since) => {
      "Held loop on {needle.name()}: missed by {misses.with_noun("pass", "passes")}, "
        + "and there since pass {timeline.pass_number(since)}"
    }
    :long_span(to, length, cause, ends) => {
      spaces = length.with_noun("needle space", "needle spaces")
      how = if cause is :racked { "racked to " } else { "" }
      "Long span of {span_ends(to, ends, timeline)}: {how}{spaces}"
    }
  }
}

// Names the yarn of the span that leads to a loop, and the needles at its ends.
fn span_ends(to: LoopId, ends: (Needle, Needle), timeline: Timeline) -> Text {
  finished = timeline.finished
  span = finished.spans[to] else panic("a flagged loop has a span")
  (start, end) = ends

  // Without its pass, yarn that's carried straight up would seem to go nowhere.
  start_pass = timeline.pass_number(finished.stitches[span.from].made_at)
  is_one_pass = start_pass == timeline.pass_number(finished.stitches[to].made_at)
  since = if is_one_pass { "" } else { " (pass {start_pass})" }
  "{finished.stitches[to].yarn.letter()} from {start.name()}{since} to {end.name()}"
}
