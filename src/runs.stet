// What a whole run of steps does to the machine. Only claims use this.
part of machine

// The machine that these steps leave, when they're taken in order from the start. To a proof, it's
// none if one of them panics.
pub spec fn state_after(width: Number, limits: Limits, steps: [Step]) -> Machine? {
  last = steps.last() else return Machine.new(width, limits)
  stepped(try state_after(width, limits, steps[..steps.size - 1]), last)
}

// `apply`, in a form that a claim can call.
pub fn stepped(take machine: Machine, step: Step) -> Machine? {
  machine.apply(step)
  machine
}

pub spec fn Machine.has_taken(self, steps: [Step]) -> Bool {
  state_after(@width, @limits, steps) is some(expected) and identical(self, expected)
}
