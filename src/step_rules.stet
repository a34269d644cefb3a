// What one step does, in terms of the machine before and after it. `Machine.apply` claims each of
// these rules. Keep them apart from the code that they check.
part of machine

// A step keeps the earlier warnings, and those that it adds name that step.
spec fn only_adds_warnings(before: Machine, after: Machine) -> Bool {
  before.warnings.is_prefix_of(after.warnings)
    and every warning in raised(before, after) { warning.step == before.steps_taken }
}

spec fn raised(before: Machine, after: Machine) -> [Warning] {
  after.warnings[min(before.warnings.size, after.warnings.size)..]
}

// Each overload warning is of a needle that has just got a loop, and now holds too many.
spec fn overloads_are_real(new: [Warning], before: Loops, after: Loops, limit: Int) -> Bool {
  every warning in new {
    if warning.problem is :overloaded(needle, count) {
      count == after.on(needle).size
        and count > limit
        and warning.subject is some(id)
        and after.places.get(id) == :on(needle)
        and before.places.get(id) != :on(needle)
    }
  }
}

// A needle is flagged again for each step that gives it a loop and leaves it with too many.
spec fn overloads_are_flagged(new: [Warning], before: Loops, after: Loops, limit: Int) -> Bool {
  every id, place in after.places {
    if place is :on(needle) and before.places.get(id) != place and after.on(needle).size > limit {
      reports_overload(new, needle, after.on(needle).size)
    }
  }
}

// A transfer that names any needle but the one opposite is flagged, even from an empty needle, and
// moves nothing. No other step is refused.
spec fn refuses_just_wrong_targets(before: Machine, action: Action, after: Machine) -> Bool {
  if action is :transfer(from, some(named)) and not can_receive(named, from, before) {
    identical(after.loops, before.loops)
      and raised(before, after) is [warning]
      and warning.problem is :not_opposite(source, expected, opposite)
      and (source, expected) == (from, named)
      and every other: Needle { (opposite == other) == can_receive(other, from, before) }
  } else {
    every warning in raised(before, after) { warning.problem is not :not_opposite(_, _, _) }
  }
}

spec fn can_receive(to: Needle, from: Needle, machine: Machine) -> Bool {
  are_facing(from, to, machine.offset) and to.number <= machine.width
}

// Whether a step lets this needle's loops fall: it drops them, or hands them to no needle.
pub spec fn lets_fall(action: Action, needle: Needle, machine: Machine) -> Bool {
  action == :drop(needle)
    or (action == :transfer(needle, none)
      and needle.opposite(machine.offset, machine.width) is none)
}

// Whether a step lets this loop fall, or the one at the top of its wale.
pub spec fn loses(action: Action, id: Int, machine: Machine) -> Bool {
  hangs_from(machine.loops.places, id) is some(needle) and lets_fall(action, needle, machine)
}

// A step drops all the loops that it loses and no others, and each remembers that step.
spec fn drops_just_what_falls(before: Machine, action: Action, after: Machine) -> Bool {
  every id, stitch in after.stitches {
    if loses(action, id, before) {
      stitch.dropped_at == before.steps_taken
    } else {
      stitch.dropped_at == before.stitches.get(id)?.dropped_at
    }
  }
}
