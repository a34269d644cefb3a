// What one step does, in terms of the machine before and after it. `Machine.apply` claims each of
// these rules. Keep them apart from the code that they check.
part of machine

// A step keeps the earlier warnings, and those that it adds name that step.
spec fn only_adds_warnings(before: Machine, after: Machine) -> Bool {
  before.warnings.is_prefix_of(after.warnings)
    and every warning in raised(before, after) { warning.step == before.steps_taken }
}

spec fn raised(before: Machine, after: Machine) -> [Warning] {
  after.warnings[min(before.warnings.size, after.warnings.size)..]
}

// A knit or a tuck makes one loop, on its needle, which remembers that step. It leaves the loops on
// other needles where they are. No other step makes any.
spec fn makes_just_its_loop(before: Machine, action: Action, after: Machine) -> Bool {
  if action is :knit(needle, _) | :tuck(needle, _) {
    after.stitches.size == before.stitches.size + 1
      and after.stitches[before.stitches.size].made_at == before.steps_taken
      and after.stitches[before.stitches.size].action() == action
      and after.loops.places.last() == :on(needle)
      and every id, was in before.loops.places {
        was == :on(needle) or after.loops.places[id] == was
      }
  } else {
    after.stitches.size == before.stitches.size
  }
}

// A loop never forgets how it was made.
spec fn remembers_how_loops_were_made(before: Machine, after: Machine) -> Bool {
  every id, was in before.stitches {
    after.stitches.get(id) is some(now)
      and now.made_at == was.made_at
      and now.action() == was.action()
      and now.opening_began_at == was.opening_began_at
      and now.is_eyelet == was.is_eyelet
  }
}

// A loop only ever changes needle by a transfer, to the needle opposite at the current offset.
spec fn moves_loops_only_across(before: Machine, action: Action, after: Machine) -> Bool {
  before.loops.places.size <= after.loops.places.size and every id, was in before.loops.places {
    if after.loops.places[id] is :on(now) and was != :on(now) {
      action is :transfer(from, _) and was == :on(from) and are_facing(from, now, after.offset)
    }
  }
}

// A transfer does move all of its loops there, unless the program expected another needle.
spec fn transfers_every_loop(before: Machine, action: Action, after: Machine) -> Bool {
  if action is :transfer(from, expected)
      and from.opposite(after.offset, after.width) is some(to)
      and (expected is none or expected == to) {
    every id, was in before.loops.places {
      if was == :on(from) { after.loops.places.get(id) == :on(to) }
    }
  }
}

// Each overload warning is of a needle that has just got a loop, and now holds too many.
spec fn overloads_are_real(before: Machine, after: Machine) -> Bool {
  every warning in raised(before, after) {
    if warning.problem is :overloaded(needle, count) {
      count == after.loops.on(needle).size
        and count > after.limits.loops
        and warning.subject is some(id)
        and after.loops.places.get(id) == :on(needle)
        and before.loops.places.get(id) != :on(needle)
    }
  }
}

// A needle is flagged again for each step that gives it a loop and leaves it with too many.
spec fn overloads_are_flagged(before: Machine, after: Machine) -> Bool {
  every id, place in after.loops.places {
    if place is :on(needle)
        and before.loops.places.get(id) != place
        and after.loops.on(needle).size > after.limits.loops {
      reports_overload(raised(before, after), needle, after.loops.on(needle).size)
    }
  }
}

// A transfer that names any needle but the one opposite is flagged, even from an empty needle, and
// moves nothing. No other step has that warning.
spec fn refuses_just_wrong_targets(before: Machine, action: Action, after: Machine) -> Bool {
  if action is :transfer(from, some(named)) and not can_receive(named, from, before) {
    identical(after.loops, before.loops)
      and raised(before, after) is [warning]
      and warning.problem is :not_opposite(source, expected, opposite)
      and (source, expected) == (from, named)
      and every other: Needle { (opposite == other) == can_receive(other, from, before) }
  } else {
    every warning in raised(before, after) { warning.problem is not :not_opposite(_, _, _) }
  }
}

// A refused shift is flagged, and moves nothing. No other step has that warning.
spec fn flags_just_refused_shifts(before: Machine, action: Action, after: Machine) -> Bool {
  if action is :refuse_shift(needle) {
    identical(after.loops, before.loops)
      and raised(before, after) is [warning]
      and warning.problem is :shift_refused(named, _)
      and named == needle
  } else {
    every warning in raised(before, after) { warning.problem is not :shift_refused(_, _) }
  }
}

spec fn can_receive(to: Needle, from: Needle, machine: Machine) -> Bool {
  are_facing(from, to, machine.offset) and to.number <= machine.width
}

// Whether a step fastens this loop off: it drops a needle that has only this loop, which was made
// by a knit and is at a cut end of its yarn.
spec fn fastens(action: Action, id: Int, machine: Machine) -> Bool {
  action is :drop(needle)
    and machine.loops.on(needle) is [only]
    and only == id
    and machine.stitches.get(id)?.action() is some(:knit(_, _))
    and is_cut_end(id, machine)
}

// Whether a loop's yarn leads neither to another loop nor to a carrier.
// `cut_ends_follow_the_program` says what that means in terms of the steps.
spec fn is_cut_end(id: Int, machine: Machine) -> Bool {
  machine.stitches.get(id) is some(stitch)
    and stitch.next is none
    and every _, end in machine.yarn_ends { end != id }
}

// A step fastens off that loop and no other, and the loop remembers that step.
spec fn fastens_just_cut_ends(before: Machine, action: Action, after: Machine) -> Bool {
  every id, stitch in after.stitches {
    if fastens(action, id, before) {
      stitch.fastened_at == before.steps_taken
    } else {
      stitch.fastened_at == before.stitches.get(id)?.fastened_at
    }
  }
}

spec fn fastens_nothing(before: Machine, after: Machine) -> Bool {
  (every warning in raised(before, after) { warning.problem is not :fastened_off(_) })
    and every id, stitch in after.stitches {
      stitch.fastened_at == before.stitches.get(id)?.fastened_at
    }
}

// Fastening off raises its own warning alone. Every other loop stays where it was, with the same
// history, and so does every span.
spec fn fastening_harms_nothing(before: Machine, action: Action, after: Machine) -> Bool {
  if action is :drop(needle) and before.loops.on(needle) is [end] and fastens(action, end, before) {
    raised(before, after) is [warning]
      and warning.problem == :fastened_off(needle)
      and warning.subject == end
      and after.spans == before.spans
      and every id, was in before.stitches {
        id == end
          or (after.stitches.get(id) == was
            and after.loops.places.get(id) == before.loops.places.get(id))
      }
  } else {
    every warning in raised(before, after) { warning.problem is not :fastened_off(_) }
  }
}

// Whether a step lets this needle's loops fall: it drops them without fastening one off, or hands
// them to no needle.
pub spec fn lets_fall(action: Action, needle: Needle, machine: Machine) -> Bool {
  (action == :drop(needle)
      and not (machine.loops.on(needle) is [id] and fastens(action, id, machine)))
    or (action == :transfer(needle, none)
      and needle.opposite(machine.offset, machine.width) is none)
}

// Whether a step lets this loop fall, or the one at the top of its wale.
pub spec fn loses(action: Action, id: Int, machine: Machine) -> Bool {
  hangs_from(machine.loops.places, id) is some(needle) and lets_fall(action, needle, machine)
}

// A step drops all the loops that it loses and no others, and each remembers that step.
spec fn drops_just_what_falls(before: Machine, action: Action, after: Machine) -> Bool {
  every id, stitch in after.stitches {
    if loses(action, id, before) {
      stitch.dropped_at == before.steps_taken
    } else {
      stitch.dropped_at == before.stitches.get(id)?.dropped_at
    }
  }
}

// A knit holds all the loops that were on its needle. No other step changes what holds a loop, and
// one that's off the needles remembers the last that it was on.
spec fn keeps_wales(before: Machine, action: Action, after: Machine) -> Bool {
  every id, was in before.stitches {
    after.stitches.get(id) is some(now)
      and (now.last_needle() == was.last_needle() or after.loops.places.get(id) is some(:on(_)))
      and if action is :knit(needle, _) and before.loops.places[id] == :on(needle) {
        now.holder == before.stitches.size
      } else {
        now.holder == was.holder
      }
  }
}

// The highest loop of a wale, even if it has been dropped or fastened off.
pub spec fn wale_top(stitches: [Stitch], id: Int) -> Int {
  claim if 0 <= id < stitches.size { id <= result < stitches.size }
  decreases stitches.size - id

  if stitches.get(id)?.holder is some(later) and id < later < stitches.size {
    wale_top(stitches, later)
  } else {
    id
  }
}

spec fn rows_above(stitches: [Stitch], id: Int) -> Int {
  claim result >= 0
  decreases stitches.size - id

  if stitches.get(id)?.holder is some(later) and id < later < stitches.size {
    rows_above(stitches, later) + 1
  } else {
    0
  }
}

// How far along the machine it is from the top of a loop's wale to a needle.
spec fn across_from(id: LoopId, needle: Needle, machine: Machine) -> Int {
  top = machine.stitches.get(wale_top(machine.stitches, id)) else return 0
  (along(top.last_needle(), machine.offset) - along(needle, machine.offset)).abs()
}

// So if a loop is on a needle or hangs from one, its yarn is measured from there.
pub proof fn wales_lead_to_their_needles(machine: Machine, id: LoopId) {
  require id < machine.stitches.size
  claim if hangs_from(machine.loops.places, id) is some(needle) {
    machine.stitches[wale_top(machine.stitches, id)].last_needle() == needle
  }

  decreases machine.stitches.size - id

  if machine.loops.places[id] is :held_by(later) { wales_lead_to_their_needles(machine, later) }
}

// A yarn ends at its newest loop until it's cut. Every other yarn's end stays where it is.
spec fn tracks_yarn_ends(before: Machine, action: Action, after: Machine) -> Bool {
  (if action is :knit(_, yarn) | :tuck(_, yarn) { after.yarn_ends.get(yarn) == before.spans.size })
    and (if action is :cut(yarn) { not after.yarn_ends.has(yarn) })
    and every yarn: Yarn {
      action.yarn() == yarn or after.yarn_ends.get(yarn) == before.yarn_ends.get(yarn)
    }
}

// A new loop is joined by a span to the last loop of the same yarn. So a loop's yarn goes on only
// to the next loop that's made with it before any cut.
spec fn joins_loops_of_one_yarn(before: Machine, action: Action, after: Machine) -> Bool {
  (if action is :knit(_, yarn) | :tuck(_, yarn) {
    after.spans.get(before.spans.size) is some(span) and span?.from == before.yarn_ends.get(yarn)
  })
    and every id, was in before.stitches {
      is_joined = action is :knit(_, yarn) | :tuck(_, yarn) and before.yarn_ends.get(yarn) == id
      after.stitches.get(id) is some(now)
        and now.next == if is_joined { before.stitches.size } else { was.next }
    }
}

// No span is forgotten, and one gets longer only by being pulled further than it has been.
spec fn keeps_or_stretches_spans(before: Machine, after: Machine) -> Bool {
  every id, was in before.spans {
    after.spans.get(id) is some(now)
      and now?.from == was?.from
      and if was is some(yarn) {
        now?.length == max(yarn.length, pull(yarn.from, id, after.loops.places, after.offset))
      }
  }
}

// A new span is as long as the straight line from the yarn's last loop to the needle, rounded up.
spec fn measures_laid_span(before: Machine, action: Action, after: Machine) -> Bool {
  if action is :knit(needle, yarn) | :tuck(needle, yarn)
      and before.yarn_ends.get(yarn) is some(from) {
    after.spans.get(before.spans.size) is some(some(span))
      and is_rounded_distance(
        span.length,
        across_from(from, needle, before),
        rows_above(before.stitches, from),
      )
  }
}

// A new span is flagged if as much yarn as the limit wouldn't reach the needle, and only then.
spec fn flags_just_long_laid_spans(before: Machine, action: Action, after: Machine) -> Bool {
  if action is :knit(needle, yarn) | :tuck(needle, yarn) {
    is_too_far = before.yarn_ends.get(yarn) is some(from)
      and not reaches(
        before.limits.span,
        across_from(from, needle, before),
        rows_above(before.stitches, from),
      )
    is_too_far == any warning in raised(before, after) { warning.problem is :long_span(_, _, _, _) }
  }
}

// A span's warning is of one that this step laid, or racked to a new greatest length. It names the
// needles at that span's ends, and the length that it gives is the one between those needles.
spec fn span_warnings_are_real(before: Machine, action: Action, after: Machine) -> Bool {
  every warning in raised(before, after) {
    if warning.problem is :long_span(to, length, cause, (start, end)) {
      across = (along(start, after.offset) - along(end, after.offset)).abs()
      warning.subject == to and match cause {
        :laid => action is :knit(needle, yarn) | :tuck(needle, yarn)
          and before.yarn_ends.get(yarn) is some(from)
          and to == before.spans.size
          and before.stitches.get(wale_top(before.stitches, from))?.last_needle() == start
          and needle == end
          and is_rounded_distance(length, across, rows_above(before.stitches, from))
        :racked => action is :rack(_)
          and before.spans.get(to) is some(some(span))
          and hangs_from(before.loops.places, span.from) == start
          and hangs_from(before.loops.places, to) == end
          and span.length < length == across
      }
    }
  }
}

// The first step of a pass notes where the fabric is, and the rest of the pass goes by that.
spec fn notes_fabric(before: Machine, step: Step, after: Machine) -> Bool {
  after.pass == step.pass
    and if before.pass == step.pass {
      after.holes.edges == before.holes.edges
    } else {
      are_edges_of(after.holes.edges, before.loops.places, before.offset)
    }
}

// Whether a step hands a shift's loops back to their own bed, from a needle that they were only
// passing through.
spec fn ends_passing_through(step: Step, machine: Machine) -> Bool {
  step.action is :transfer(from, _)
    and from.opposite(machine.offset, machine.width) is some(to)
    and step.shifted_bed == to.bed
}

// Handing a shift's loops back leaves each needle's history as it was. Any other step adds to it.
spec fn keeps_needles_history(before: Machine, is_handed_back: Bool, after: Machine) -> Bool {
  if is_handed_back {
    identical(after.holes.emptied, before.holes.emptied)
  } else {
    notes_emptied_needles(before, after)
  }
}

// A needle remembers the latest step that took its last loops, and what became of them.
spec fn notes_emptied_needles(before: Machine, after: Machine) -> Bool {
  every needle: Needle {
    if after.is_empty(needle) and not before.is_empty(needle) {
      after.holes.emptied.get(needle) is some(last)
        and last.step == before.steps_taken
        and last.fate == fate_of(needle, before, after)
    } else {
      after.holes.emptied.get(needle) == before.holes.emptied.get(needle)
    }
  }
}

// A needle's loops all leave it together, so this follows the first.
spec fn fate_of(needle: Needle, before: Machine, after: Machine) -> Fate {
  if before.loops.on(needle).first() is some(id) and after.loops.places.get(id) is some(:on(to)) {
    if before.is_empty(to) { :parked(id) } else { :joined }
  } else {
    :off_needles
  }
}

// A loop remembers the step that put it on its needle.
spec fn notes_arrivals(before: Machine, after: Machine) -> Bool {
  every id, place in after.loops.places {
    if place is :on(_) {
      after.stitches.get(id)?.arrived_at()
        == if before.loops.places.get(id) == place {
          before.stitches.get(id)?.arrived_at()
        } else {
          before.steps_taken
        }
    }
  }
}

spec fn Machine.is_empty(self, needle: Needle) -> Bool { @loops.on(needle).is_empty() }

type Verdict = plain | eyelet | fault(Problem)

// What comes of laying yarn in a needle. An empty one between the fabric's edges makes a hole, and
// so does an emptied one at an edge, unless it's marked and its loops didn't leave the machine.
spec fn verdict(needle: Needle, is_marked: Bool, machine: Machine, edges: Extent?) -> Verdict {
  last = machine.holes.emptied.get(needle)
  if not machine.is_empty(needle) {
    if is_marked { :fault(:no_eyelet(needle, machine.loops.on(needle).size)) } else { :plain }
  } else if not is_marked or last?.fate == :off_needles {
    at = along(needle, machine.offset)
    is_hole = is_between(edges, at) or (last is not none and is_at_or_between(edges, at))
    if is_hole { :fault(:hole(needle, last?.step)) } else { :plain }
  } else if last is some(Emptying { step, fate: :parked(id) })
      and machine.loops.places.get(id) is some(:on(there))
      and machine.stitches.get(id)?.arrived_at() == step {
    :fault(:unfinished_eyelet(needle, step, there))
  } else {
    :eyelet
  }
}

// A new loop's fault is flagged once, and a hole or an eyelet is noted on its loop. Nothing else is
// flagged or noted as either.
spec fn judges_openings(before: Machine, action: Action, is_marked: Bool, after: Machine) -> Bool {
  if action is :knit(needle, _) | :tuck(needle, _) {
    found = verdict(needle, is_marked, before, after.holes.edges)
    is_open = before.is_empty(needle) and found is not :plain
    began_at = before.holes.emptied.get(needle)?.step else before.steps_taken
    after.stitches.get(before.stitches.size) is some(new)
      and new.is_eyelet == (found is :eyelet)
      and new.opening_began_at == (if is_open { began_at } else { none })
      and if found is :fault(problem) {
        raised(before, after).first() is some(warning)
          and warning.subject == before.stitches.size
          and warning.problem == problem
          and not reports_opening_fault(raised(before, after)[1..])
      } else {
        not reports_opening_fault(raised(before, after))
      }
  } else {
    not reports_opening_fault(raised(before, after))
  }
}

// A pass's sweep begins at its first loop, and widens to take in each needle that it lays yarn in.
spec fn notes_sweep(before: Machine, step: Step, after: Machine) -> Bool {
  if step.action is :knit(needle, _) | :tuck(needle, _) {
    so_far = if before.pass == step.pass { before.misses.sweep } else { none }
    widens(so_far, after.misses.sweep, before.stitches.size, along(needle, before.offset))
  }
}

spec fn widens(before: Sweep?, after: Sweep?, id: Int, at: Int) -> Bool {
  after is some(now)
    and if before is some(was) {
      now.first == was.first
        and now.extent.left == min(was.extent.left, at)
        and now.extent.right == max(was.extent.right, at)
    } else {
      now.first == id and now.extent.left == now.extent.right == at
    }
}

// The last step of a yarn pass adds one to the count of each loop that the pass missed. Nothing
// else changes a count, and a new loop's is 0.
spec fn counts_just_misses(before: Machine, step: Step, after: Machine) -> Bool {
  every id, count in after.misses.counts {
    was = before.misses.counts.get(id) else 0
    if step.ends_pass
        and step.action is :knit(_, _) | :tuck(_, _)
        and after.misses.sweep is some(sweep)
        and is_missed(id, sweep, after.loops.places, after.offset) {
      count == was + 1
    } else {
      count == was
    }
  }
}

// An overdue loop's warning points at the earliest loop on its needle that this step took over the
// limit, and gives that loop's count and the step that put it there.
spec fn overdue_loops_are_real(before: Machine, after: Machine) -> Bool {
  every warning in raised(before, after) {
    if warning.problem is :overdue(needle, count, since) {
      warning.subject is some(id)
        and is_first_over(
          Overdue { needle, id },
          after.loops.places,
          before.misses.counts,
          after.misses.counts,
          after.limits.misses,
        )
        and after.misses.counts.get(id) == count
        and after.stitches.get(id)?.arrived_at() == since
    }
  }
}

// A needle is flagged whenever one of its loops goes over the limit on misses.
spec fn overdue_loops_are_flagged(before: Machine, after: Machine) -> Bool {
  every id, place in after.loops.places {
    if goes_over(id, before.misses.counts, after.misses.counts, after.limits.misses) {
      place is :on(needle) and reports_overdue_loop(raised(before, after), needle)
    }
  }
}
