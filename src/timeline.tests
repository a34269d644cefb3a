import ./generated { Draft }
import ./swatches { program_of }

fn two_passes() -> Timeline {
  Timeline.new(program_of("needles 3; > A knit f1-3; < A knit f1-3"), Limits {})
}

test "a pass that's under way is finished or taken back" {
  var timeline = two_passes()
  timeline.next_step()
  timeline.next_pass()
  expect timeline.now.steps_taken == 3 and timeline.pass() == 0

  timeline.next_step()
  expect timeline.pass() == 1
  timeline.previous_pass()
  expect timeline.now.steps_taken == 3
}

test "stepping stops at both ends" {
  var timeline = two_passes()
  timeline.previous_step()
  timeline.previous_pass()
  expect timeline.now.steps_taken == 0 and timeline.pass() is none

  for _ in 0..3 { timeline.next_pass() }
  timeline.next_step()
  expect timeline.now == timeline.finished
}

test "a step looks the same however it was reached" (draft: Draft, stops: List<u8>) {
  whole = draft.program(20)
  limits = Limits { span: 2, loops: 1, misses: 1 }
  var timeline = Timeline.new(whole, limits)
  for stop in stops.first_items(10) {
    count = Int(stop) % (whole.steps.size + 1)
    timeline.seek(count)
    expect timeline.now == machine.run(Program { ..whole, steps: whole.steps[..count] }, limits)
  }
}
