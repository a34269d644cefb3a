// What a whole run of steps does to the machine. Only claims use this.
part of machine

// The machine that these steps leave, when they're taken in order from the start. To a proof, it's
// none if one of them panics.
pub spec fn state_after(width: Number, limits: Limits, steps: [Step]) -> Machine? {
  last = steps.last() else return Machine.new(width, limits)
  stepped(try state_after(width, limits, steps[..steps.size - 1]), last)
}

// `apply`, in a form that a claim can call.
pub fn stepped(take machine: Machine, step: Step) -> Machine? {
  machine.apply(step)
  machine
}

pub spec fn Machine.has_taken(self, steps: [Step]) -> Bool {
  state_after(@width, @limits, steps) is some(expected) and identical(self, expected)
}

// The machine as it was after the first `count` of its steps, if it has taken that many.
pub spec fn Machine.as_of(self, count: Int, steps: [Step]) -> Machine? {
  if 0 <= count <= steps.size { state_after(@width, @limits, steps[..count]) } else { none }
}

// The machine before the last of its steps, and the steps that it had taken by then. A proof about
// a whole run is first made of these, and then follows that one step.
pub spec fn Machine.one_step_back(self, steps: [Step]) -> (Machine, [Step])? {
  (try @as_of(steps.size - 1, steps), steps[..steps.size - 1])
}

// Whether the step at `at` is the one that makes this loop: it's a knit or a tuck, and the steps
// before it make just the earlier loops.
pub spec fn makes(steps: [Step], at: Int, id: Int) -> Bool {
  0 <= at < steps.size
    and steps[at].action is :knit(_, _) | :tuck(_, _)
    and loops_made(steps[..at]) == id
}

// The machine has a loop for each knit and tuck, and each loop knows the step that made it.
pub proof fn loops_know_their_steps(machine: Machine, steps: [Step]) {
  require machine.has_taken(steps)
  claim machine.steps_taken == steps.size and machine.stitches.size == loops_made(steps)
  claim every id, stitch in machine.stitches {
    makes(steps, stitch.made_at, id) and steps[stitch.made_at].action == stitch.action()
  }

  decreases steps.size

  if machine.one_step_back(steps) is some((before, earlier)) {
    loops_know_their_steps(before, earlier)
  }
}

// Whether this loop was on or below a needle until the step at `at`, which let that needle's fall.
pub spec fn ladder_begins_at(at: Int, id: Int, machine: Machine, steps: [Step]) -> Bool {
  0 <= at < steps.size
    and machine.as_of(at, steps) is some(before)
    and loses(steps[at].action, id, before)
}

pub proof fn ladders_know_where_they_began(machine: Machine, steps: [Step], id: LoopId) {
  require machine.has_taken(steps), id < machine.stitches.size
  claim if machine.stitches[id].dropped_at is some(at) { ladder_begins_at(at, id, machine, steps) }
  decreases steps.size

  loops_know_their_steps(machine, steps)
  if machine.one_step_back(steps) is some((before, earlier)) and id < before.stitches.size {
    ladders_know_where_they_began(before, earlier, id)
  }
}

// The first thing that these steps do with a yarn, from the step at `start` on.
spec fn next_use(yarn: Yarn, start: Int, steps: [Step]) -> Action? {
  if steps.size <= max(start, 0) { return none }
  action = steps[steps.size - 1].action
  earlier = next_use(yarn, start, steps[..steps.size - 1])
  if earlier is none and action.yarn() == yarn { action } else { earlier }
}

// A loop is at a cut end just if the next thing that the program did with its yarn was to cut it.
pub proof fn cut_ends_follow_the_program(machine: Machine, steps: [Step], id: LoopId) {
  require machine.has_taken(steps), id < machine.stitches.size

  spec stitch = machine.stitches[id]
  spec later_use = next_use(stitch.yarn, stitch.made_at + 1, steps)
  claim is_cut_end(id, machine) == (later_use is some(:cut(_)))
  claim (machine.yarn_ends.get(stitch.yarn) == id) == (later_use is none)

  decreases steps.size

  loops_know_their_steps(machine, steps)
  prove is_cut_end(id, machine)
    == (stitch.next is none and machine.yarn_ends.get(stitch.yarn) != id)
  if machine.one_step_back(steps) is some((before, earlier)) {
    loops_know_their_steps(before, earlier)
    if id < before.stitches.size {
      cut_ends_follow_the_program(before, earlier, id)
      was = before.stitches[id]
      prove stitch.yarn == was.yarn and stitch.made_at == was.made_at
      prove is_cut_end(id, before) == (was.next is none and before.yarn_ends.get(was.yarn) != id)
    }
  }
}

// How many of these steps come before the pass of the last one.
spec fn before_last_pass(steps: [Step]) -> Int {
  claim if steps.size > 0 { 0 <= result < steps.size }

  if steps is [.., earlier, last] and earlier.pass == last.pass {
    before_last_pass(steps[..steps.size - 1])
  } else {
    steps.size - 1
  }
}

// The edges that holes are judged by are those of the fabric as the pass began.
pub proof fn edges_are_from_the_start_of_the_pass(machine: Machine, steps: [Step]) {
  require machine.has_taken(steps), steps.size > 0
  claim machine.pass == steps[steps.size - 1].pass
  claim machine.as_of(before_last_pass(steps), steps) is some(began)
    and are_edges_of(machine.holes.edges, began.loops.places, began.offset)

  decreases steps.size

  if machine.one_step_back(steps) is some((before, earlier)) and earlier.size > 0 {
    edges_are_from_the_start_of_the_pass(before, earlier)
  }
}

// Whether a needle faces one that has a loop which was drawn through another.
spec fn faces_knitted_stitch(needle: Needle, machine: Machine) -> Bool {
  any place in machine.loops.places {
    place is :held_by(later)
      and machine.loops.places.get(later) is some(:on(other))
      and are_facing(needle, other, machine.offset)
  }
}

// Wherever the fabric's edges are, laying yarn in an emptied, unmarked needle is flagged as a hole
// if that needle faced a knitted stitch as the pass began. A pass that lays yarn doesn't rack.
pub proof fn no_hole_hides_behind_a_stitch(
  began: Machine,
  before: Machine,
  after: Machine,
  steps: [Step],
  needle: Needle,
) {
  require after.has_taken(steps), steps.size > 0
  require identical(after.as_of(before_last_pass(steps), steps), some(began))
  require identical(after.as_of(steps.size - 1, steps), some(before))
  require before.offset == began.offset and faces_knitted_stitch(needle, began)

  spec last = steps[steps.size - 1]

  require last.action is :knit(_, _) | :tuck(_, _) and last.action.needle() == needle
  require before.is_empty(needle) and not last.is_marked

  claim if before.holes.emptied.get(needle) is some(emptying) {
    raised(before, after).first()?.problem == :hole(needle, emptying.step)
  }

  edges_are_from_the_start_of_the_pass(after, steps)
  prove has_stitch_at(began.loops.places, began.offset, along(needle, began.offset))
  prove judges_openings(before, last.action, false, after)
}

// Whether a needle was empty after the first `count` steps.
spec fn was_empty(needle: Needle, count: Int, machine: Machine, steps: [Step]) -> Bool {
  machine.as_of(count, steps) is some(then) and then.is_empty(needle)
}

// Whether the step at `at` took a needle's last loops, other than a shift's that were passing
// through.
spec fn empties(at: Int, needle: Needle, machine: Machine, steps: [Step]) -> Bool {
  0 <= at < steps.size
    and machine.as_of(at, steps) is some(before)
    and not before.is_empty(needle)
    and not ends_passing_through(steps[at], before)
    and was_empty(needle, at + 1, machine, steps)
}

// Whether the step at `at` is the last to empty a needle before the step at `until`. If `at` is
// none, no step did.
spec fn was_last_emptied(
  at: Size?,
  until: Int,
  needle: Needle,
  machine: Machine,
  steps: [Step],
) -> Bool {
  if at is some(step) {
    step < until
      and empties(step, needle, machine, steps)
      and every later in step + 1..until { not empties(later, needle, machine, steps) }
  } else {
    every step in 0..until { not empties(step, needle, machine, steps) }
  }
}

pub proof fn needles_know_when_they_were_emptied(machine: Machine, steps: [Step], needle: Needle) {
  require machine.has_taken(steps)
  claim was_last_emptied(
    machine.holes.emptied.get(needle)?.step,
    steps.size,
    needle,
    machine,
    steps,
  )
  decreases steps.size

  if machine.one_step_back(steps) is some((before, earlier)) {
    loops_know_their_steps(before, earlier)
    needles_know_when_they_were_emptied(before, earlier, needle)
    prove every at in 0..earlier.size {
      empties(at, needle, machine, steps) == empties(at, needle, before, earlier)
    }
  }
}

// Whether the step at `at` is the last that emptied a loop's needle before the loop was made. If
// that needle was unused, the opening begins at the loop's own step.
pub spec fn opening_begins_at(at: Size, stitch: Stitch, machine: Machine, steps: [Step]) -> Bool {
  emptied_at = if at == stitch.made_at { none } else { at }
  was_empty(stitch.needle, stitch.made_at, machine, steps)
    and was_last_emptied(emptied_at, stitch.made_at, stitch.needle, machine, steps)
}

pub proof fn openings_know_where_they_began(machine: Machine, steps: [Step], id: LoopId) {
  require machine.has_taken(steps), id < machine.stitches.size
  claim if machine.stitches[id].opening_began_at is some(at) {
    opening_begins_at(at, machine.stitches[id], machine, steps)
  }

  decreases steps.size

  if machine.one_step_back(steps) is some((before, earlier)) {
    loops_know_their_steps(before, earlier)
    needle = machine.stitches[id].needle
    if id < before.stitches.size {
      openings_know_where_they_began(before, earlier, id)
    } else if before.is_empty(needle) {
      needles_know_when_they_were_emptied(before, earlier, needle)
    }
  }
}

// What a needle remembers of its loops is what became of them at the step that emptied it.
pub proof fn needles_know_where_their_loops_went(machine: Machine, steps: [Step], needle: Needle) {
  require machine.has_taken(steps)
  claim if machine.holes.emptied.get(needle) is some(last) {
    last.step < steps.size
      and machine.as_of(last.step, steps) is some(full)
      and machine.as_of(last.step + 1, steps) is some(empty)
      and last.fate == fate_of(needle, full, empty)
  }

  decreases steps.size

  if machine.one_step_back(steps) is some((before, earlier)) {
    loops_know_their_steps(before, earlier)
    needles_know_where_their_loops_went(before, earlier, needle)
  }
}

// Whether a loop was on a needle after the first `count` steps.
spec fn was_on(id: Int, needle: Needle, count: Int, machine: Machine, steps: [Step]) -> Bool {
  machine.as_of(count, steps) is some(then) and then.loops.places.get(id) == :on(needle)
}

// A loop came to its needle at the step that it remembers, and has stayed there ever since.
pub proof fn loops_know_when_they_arrived(
  machine: Machine,
  steps: [Step],
  id: LoopId,
  needle: Needle,
) {
  require machine.has_taken(steps), machine.loops.places.get(id) == :on(needle)

  spec at = machine.stitches[id].arrived_at()
  claim at < steps.size and not was_on(id, needle, at, machine, steps)
  claim every count in at + 1..=steps.size { was_on(id, needle, count, machine, steps) }

  decreases steps.size

  if machine.one_step_back(steps) is some((before, earlier)) {
    loops_know_their_steps(before, earlier)
    prove notes_arrivals(before, machine)
    if before.loops.places.get(id) == :on(needle) {
      prove before.stitches[id].arrived_at() == at
      loops_know_when_they_arrived(before, earlier, id, needle)
    }
  }
}

// A yarn pass's sweep reaches to its outermost needles, and has a loop on just those that it used.
pub proof fn sweeps_follow_the_program(machine: Machine, steps: [Step], needle: Needle) {
  require machine.has_taken(steps), steps.size > 0
  require every at in before_last_pass(steps)..steps.size {
    steps[at].action is :knit(_, _) | :tuck(_, _)
  }

  spec start = before_last_pass(steps)
  spec position = along(needle, machine.offset)
  claim machine.misses.sweep is some(sweep)
    and has_loop_from(sweep.first, needle, machine.loops.places)
      == any at in start..steps.size { steps[at].action.needle() == needle }
  claim machine.misses.sweep is some(sweep)
    and (sweep.extent.left <= position) == any at in start..steps.size {
      steps[at].action.needle() is some(used) and along(used, machine.offset) <= position
    }

  claim machine.misses.sweep is some(sweep)
    and (sweep.extent.right >= position) == any at in start..steps.size {
      steps[at].action.needle() is some(used) and along(used, machine.offset) >= position
    }

  claim machine.misses.sweep is some(sweep) and sweep.first < machine.stitches.size

  decreases steps.size

  if machine.one_step_back(steps) is some((before, earlier)) and earlier.size > 0 {
    edges_are_from_the_start_of_the_pass(before, earlier)
    prove notes_sweep(before, steps[steps.size - 1], machine)
    if start < earlier.size { sweeps_follow_the_program(before, earlier, needle) }
  }
}
