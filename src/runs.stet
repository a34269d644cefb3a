// What a whole run of steps does to the machine. Only claims use this.
part of machine

// The machine that these steps leave, when they're taken in order from the start. To a proof, it's
// none if one of them panics.
pub spec fn state_after(width: Number, limits: Limits, steps: [Step]) -> Machine? {
  last = steps.last() else return Machine.new(width, limits)
  stepped(try state_after(width, limits, steps[..steps.size - 1]), last)
}

// `apply`, in a form that a claim can call.
pub fn stepped(take machine: Machine, step: Step) -> Machine? {
  machine.apply(step)
  machine
}

pub spec fn Machine.has_taken(self, steps: [Step]) -> Bool {
  state_after(@width, @limits, steps) is some(expected) and identical(self, expected)
}

// Whether the step at `at` is the one that makes this loop: it's a knit or a tuck, and the steps
// before it make just the earlier loops.
pub spec fn makes(steps: [Step], at: Int, id: Int) -> Bool {
  0 <= at < steps.size
    and steps[at].action is :knit(_, _) | :tuck(_, _)
    and loops_made(steps[..at]) == id
}

// The machine has a loop for each knit and tuck, and each loop knows the step that made it.
pub proof fn loops_know_their_steps(machine: Machine, steps: [Step]) {
  require machine.has_taken(steps)
  claim machine.steps_taken == steps.size and machine.stitches.size == loops_made(steps)
  claim every id, stitch in machine.stitches {
    makes(steps, stitch.made_at, id) and steps[stitch.made_at].action == stitch.action()
  }

  decreases steps.size

  if steps.size > 0
      and state_after(machine.width, machine.limits, steps[..steps.size - 1]) is some(before) {
    loops_know_their_steps(before, steps[..steps.size - 1])
  }
}

// Whether this loop was on or below a needle until the step at `at`, which let that needle's fall.
pub spec fn ladder_begins_at(at: Int, id: Int, machine: Machine, steps: [Step]) -> Bool {
  0 <= at < steps.size
    and state_after(machine.width, machine.limits, steps[..at]) is some(before)
    and loses(steps[at].action, id, before)
}

pub proof fn ladders_know_where_they_began(machine: Machine, steps: [Step], id: LoopId) {
  require machine.has_taken(steps), id < machine.stitches.size
  claim if machine.stitches[id].dropped_at is some(at) { ladder_begins_at(at, id, machine, steps) }
  decreases steps.size

  loops_know_their_steps(machine, steps)
  if steps.size > 0
      and state_after(machine.width, machine.limits, steps[..steps.size - 1]) is some(before)
      and id < before.stitches.size {
    ladders_know_where_they_began(before, steps[..steps.size - 1], id)
  }
}
