// A program, and how far through it the machine is.
import ./chart { Chart }
import ./loops { LoopId }
import ./machine { Machine, wale_top }
import ./program { Program, Step }
import ./warnings { Limits }

pub type Timeline {
  pub readonly program: Program,
  pub readonly now: Machine,
  // The machine as it will be at the end, so that warnings can be shown before they're reached.
  pub readonly finished: Machine,
  pub readonly chart: Chart,
}
  claim @now.width == @finished.width == @program.width and @now.limits == @finished.limits
  claim @now.steps_taken <= @finished.steps_taken == @program.steps.size
  // A step is the same however it was reached: as if the program had been knitted straight to it.
  claim @now.has_taken(@program.steps[..@now.steps_taken])
  claim @finished.has_taken(@program.steps)
  claim every method { @program == old @program and @now.limits == old @now.limits }
  claim every method { identical(@chart, old @chart) }

pub fn Timeline.new(take whole: Program, limits: Limits) -> Timeline {
  claim result.program == old whole and result.now.limits == limits and result.now.steps_taken == 0

  finished = machine.run(whole, limits)
  Timeline {
    now: Machine.new(whole.width, limits),
    chart: Chart.new(whole, finished),
    finished,
    program: whole,
  }
}

pub fn Timeline.latest_step(self) -> Step? { @program.steps.get(@now.steps_taken - 1) }

// The pass that's under way or has just ended. It's none before the first step.
pub fn Timeline.pass(self) -> Size? { @latest_step()?.pass }

// Where the carriage last did something.
pub fn Timeline.carriage_position(self) -> Int {
  for step in reverse @program.steps[..@now.steps_taken] {
    if step.action.needle() is some(needle) { return needle.position(@now.offset) }
  }

  1
}

// The number that the user knows a step's pass by.
pub fn Timeline.pass_number(self, step: Size) -> Size { @program.steps[step].pass + 1 }

pub fn Timeline.has_warning(self, pass: Size) -> Bool {
  steps = @program.passes[pass]
  first = @finished.warnings.partition_point(warning => warning.step < steps.start)
  @finished.warnings.get(first) is some(warning) and warning.step < steps.end
}

// The step where a ladder or an opening began, and the loop that it happened to.
pub data Origin { step: Size, subject: LoopId }

// Traces a ladder up to the loop that fell, or a hole or an eyelet back to the loop that left its
// needle. On an unused needle, it begins at its own loop.
pub fn Timeline.origin(self, id: LoopId) -> Origin? {
  claim result?.step == (@now.stitches[id].dropped_at else @now.stitches[id].opening_began_at)
  claim if @now.loops.places[id] == :dropped { result?.subject == wale_top(@now.stitches, id) }

  stitch = @now.stitches[id]
  if stitch.dropped_at is some(step) {
    var top = id
    while @now.stitches[top].holder is some(later) { top = later }
    return Origin { step, subject: top }
  }

  step = try stitch.opening_began_at
  if step == stitch.made_at { return Origin { step, subject: id } }
  left = @chart.loop_after(step - 1, stitch.needle, @now) else panic("that step emptied the needle")
  Origin { step, subject: left }
}

// Puts the machine where it is after `count` steps. It can't unknit, so to go back it starts again.
pub fn Timeline.seek(edit self, count: Size) {
  require count <= @program.steps.size
  claim @now.steps_taken == count

  if count < @now.steps_taken { @now = Machine.new(@program.width, @now.limits) }
  while @now.steps_taken < count { @now.apply(@program.steps[@now.steps_taken]) }
}

pub fn Timeline.next_step(edit self) {
  if @now.steps_taken < @program.steps.size { @seek(@now.steps_taken + 1) }
}

pub fn Timeline.previous_step(edit self) {
  if @now.steps_taken > 0 { @seek(@now.steps_taken - 1) }
}

// Finishes the pass that's under way, or else takes all of the next.
pub fn Timeline.next_pass(edit self) {
  if @program.steps.get(@now.steps_taken) is some(step) { @seek(@program.passes[step.pass].end) }
}

// Takes back the pass that's under way or has just ended.
pub fn Timeline.previous_pass(edit self) {
  if @pass() is some(pass) { @seek(@program.passes[pass].start) }
}
