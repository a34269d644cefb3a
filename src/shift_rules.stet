// What a shift's steps do to the machine. Only claims use this.
part of shifts

// A shift's steps take its loops where it asks, and leave all others where they were. If no nearby
// offset has room they move nothing, and are flagged. The offset is kept.
pub proof fn shifts_do_as_asked(
  shift: Shift,
  beds: Occupancy,
  before: Machine,
  steps: [Step],
  start: Size,
  after: Machine,
) {
  require beds.describes(before) and shift.fits(beds.width)
  require ends_with_actions(before, steps, start, beds.plan(shift), after)
  claim after.offset == before.offset
  claim if beds.has_room_nearby(shift) {
    after.loops.places.size == before.loops.places.size
      and every id, was in before.loops.places { shift.takes(was, after.loops.places[id]) }
  } else {
    identical(after.loops, before.loops)
      and after.warnings.size == before.warnings.size + 1
      and after.warnings.last()?.problem is some(:shift_refused(_, _))
  }

  actions = beds.plan(shift)
  if beds.is_route(actions, shift, beds.offset) {
    steps_move_the_bed(before, steps, start, actions, after)
    prove every id, was in before.loops.places { shift.takes(was, after.loops.places[id]) } by {
      prove beds.delivers(Spot { place: was, offset: before.offset }, actions, shift)
      steps_carry_loops(before, steps, start, actions, after, id)
    }
  }
}

// A shift leaves each needle of the other bed with the record that it had, of the step that last
// emptied it and of what became of those loops. An unused one still has none.
pub proof fn shifts_keep_the_other_beds_history(
  shift: Shift,
  beds: Occupancy,
  before: Machine,
  steps: [Step],
  start: Size,
  after: Machine,
  needle: Needle,
) {
  require beds.describes(before) and shift.fits(beds.width)
  require ends_with_actions(before, steps, start, beds.plan(shift), after)
  require every at in start..steps.size { steps[at].shifted_bed == shift.bed }
  require needle.bed != shift.bed
  claim after.holes.emptied.get(needle) == before.holes.emptied.get(needle)

  actions = beds.plan(shift)
  if beds.is_route(actions, shift, beds.offset) {
    prove beds.delivers(bed_alone(before.offset), actions, shift)
    steps_keep_history(before, steps, start, actions, after, needle)
  }
}

// Whether the steps from `start` on have these actions, and take the machine from `before` to
// `after`.
spec fn ends_with_actions(
  before: Machine,
  steps: [Step],
  start: Size,
  actions: [Action],
  after: Machine,
) -> Bool {
  start + actions.size == steps.size
    and (every at, action in actions { steps[start + at].action == action })
    and after.has_taken(steps)
    and before.width == after.width
    and identical(after.as_of(start, steps), some(before))
}

// Whether a loop that was at one place is now where a shift asks for it to be.
spec fn Shift.takes(self, was: Place, now: Place) -> Bool {
  if was is :on(from) and from.bed == @bed and @numbers.has(from.number) {
    now is :on(to) and to.bed == @bed and to.number == from.number + @distance
  } else {
    now == was
  }
}

// Whether each of a shift's needles that holds loops faces an empty one at this offset.
spec fn Occupancy.has_room(self, shift: Shift, offset: Offset) -> Bool {
  every number in shift.numbers {
    from = Needle { bed: shift.bed, number }
    if @loaded.has(from) {
      from.opposite(offset, @width) is some(to) and not @loaded.has(to)
    }
  }
}

spec fn is_nearby(offset: Int, other: Int) -> Bool { (offset - other).abs() <= 4 }

spec fn Occupancy.has_room_nearby(self, shift: Shift) -> Bool {
  any offset: Offset { is_nearby(offset, @offset) and @has_room(shift, offset) }
}

// Whether these steps keep the bed near where it is, but for the shift's own distance.
spec fn Occupancy.racks_only_nearby(self, actions: [Action], shift: Shift) -> Bool {
  every action in actions {
    if action is :rack(to) {
      is_nearby(to, @offset) or is_nearby(to, @offset + shift.travel())
    }
  }
}

// The next two proofs show that this holds after each step of a program, as it's read.
pub spec fn Occupancy.describes(self, now: Machine) -> Bool {
  @width == now.width
    and @offset == now.offset
    and every needle: Needle { @loaded.has(needle) == not now.loops.on(needle).is_empty() }
}

pub proof fn occupancy_starts_as_the_machine_does(now: Machine) {
  require now.has_taken([])
  claim Occupancy.new(now.width).describes(now)
}

pub proof fn occupancy_keeps_up(beds: Occupancy, before: Machine, step: Step, after: Machine) {
  require beds.describes(before), stepped(before, step) is some(next) and identical(next, after)
  claim followed(beds, step.action).describes(after)

  prove every needle: Needle {
    holds_after(step.action, needle, beds) == not after.loops.on(needle).is_empty()
  } by {
    a_needle_keeps_up(beds, before, step, after, needle)
  }
}

// `follow`, in a form that a claim can call.
fn followed(take beds: Occupancy, action: Action) -> Occupancy {
  beds.follow(action)
  beds
}

// Whether a needle holds loops after a step.
spec fn holds_after(action: Action, needle: Needle, beds: Occupancy) -> Bool {
  match action {
    :knit(used, _) | :tuck(used, _) if used == needle => true
    :drop(used) if used == needle => false
    :transfer(from, expected)
      if beds.loaded.has(from)
        and (expected is none or expected == from.opposite(beds.offset, beds.width)) => needle
            != from
          and (beds.loaded.has(needle) or from.opposite(beds.offset, beds.width) == needle)
    else => beds.loaded.has(needle)
  }
}

proof fn a_needle_keeps_up(
  beds: Occupancy,
  before: Machine,
  step: Step,
  after: Machine,
  needle: Needle,
) {
  require beds.describes(before), stepped(before, step) is some(next) and identical(next, after)
  claim holds_after(step.action, needle, beds) == not after.loops.on(needle).is_empty()

  if before.loops.on(needle).first() is some(id) and step.action.needle() != needle {
    prove hangs_from(before.loops.places, id) == needle
    prove after.loops.places[id] == :on(needle)
  }

  if step.action.needle() is some(used) and before.loops.on(used).first() is some(id) {
    prove before.loops.places[id] == :on(used)
  }

  if after.loops.on(needle).first() is some(id) and id < before.loops.places.size {
    prove after.loops.places[id] == :on(needle)
    prove after.stitches[id].dropped_at is none and after.stitches[id].fastened_at is none
    if before.loops.places[id] is :on(was) {
      prove hangs_from(before.loops.places, id) == was and beds.loaded.has(was)
      prove not loses(step.action, id, before)
    }
  }
}

// Where a loop is, and the bed offset.
spec data Spot { place: Place, offset: Offset }

// For following just the offset. No step carries a dropped loop anywhere, so that stands in for
// none.
spec fn bed_alone(offset: Offset) -> Spot { Spot { place: :dropped, offset } }

// Follows a loop through a step. It's none unless that step makes and loses no loop.
spec fn carried_once(spot: Spot, action: Action, width: Number) -> Spot? {
  match action {
    :rack(offset) => Spot { ..spot, offset }
    :transfer(from, none) => {
      to = try from.opposite(spot.offset, width)
      if spot.place == :on(from) { Spot { ..spot, place: :on(to) } } else { spot }
    }
    else => none
  }
}

spec fn carried(spot: Spot, actions: [Action], width: Number) -> Spot? {
  last = actions.last() else return spot
  carried_once(try carried(spot, actions[..actions.size - 1], width), last, width)
}

// Whether these steps, from this offset, take any loop where a shift asks and put the bed back.
spec fn Occupancy.is_route(self, actions: [Action], shift: Shift, offset: Offset) -> Bool {
  every place: Place { @delivers(Spot { place, offset }, actions, shift) }
}

// No loop is on an empty needle, so it doesn't matter where the steps would take one from there.
spec fn Occupancy.delivers(self, spot: Spot, actions: [Action], shift: Shift) -> Bool {
  (spot.place is :on(needle) and not @loaded.has(needle))
    or (carried(spot, actions, @width) is some(end)
      and end.offset == @offset
      and shift.takes(spot.place, end.place))
}

// Whether `sources` are just those of a shift's needles that hold loops.
spec fn Occupancy.are_sources(self, sources: [Needle], shift: Shift) -> Bool {
  every needle: Needle {
    sources.has(needle)
      == (needle.bed == shift.bed and shift.numbers.has(needle.number) and @loaded.has(needle))
  }
}

// The loops of `sources` cross to `stops`, and come back once the bed is racked to `end`.
proof fn goes_there_and_back(
  beds: Occupancy,
  shift: Shift,
  sources: [Needle],
  stops: [Needle],
  start: Spot,
  end: Offset,
) {
  require shift.fits(beds.width) and beds.are_sources(sources, shift)
  require end == start.offset + shift.travel() and sources.size == stops.size
  require every at, from in sources {
    from.opposite(start.offset, beds.width) == stops[at] and not beds.loaded.has(stops[at])
  }

  spec there = sources.map(from => Action.transfer(from, none))
  spec back = stops.map(from => Action.transfer(from, none))
  claim beds.delivers(start, there + [:rack(end)] + back + [:rack(beds.offset)], shift)

  prove every at, from in sources {
    sources.has(from)
      and stops[at].bed != shift.bed
      and stops[at].opposite(end, beds.width) is some(to)
      and to.bed == shift.bed
      and to.number == from.number + shift.distance
  }

  carries_across(start, sources, shift.bed, there, beds.width)
  if carried(start, there, beds.width) is some(crossed) {
    racked = Spot { ..crossed, offset: end }
    prove carried(start, there + [:rack(end)], beds.width) == racked
    carries_across(
      racked,
      stops,
      if shift.bed is :front { :back } else { :front },
      back,
      beds.width,
    )
    carries_in_turn(start, there + [:rack(end)], back, beds.width)
  }
}

proof fn racks_first(beds: Occupancy, shift: Shift, start: Offset, rest: [Action]) {
  require beds.is_route(rest, shift, start)
  claim beds.is_route([:rack(start)] + rest, shift, beds.offset)

  prove every place: Place {
    beds.delivers(Spot { place, offset: beds.offset }, [:rack(start)] + rest, shift)
  } by {
    carries_in_turn(Spot { place, offset: beds.offset }, [:rack(start)], rest, beds.width)
    prove beds.delivers(Spot { place, offset: start }, rest, shift)
  }
}

proof fn carries_across(spot: Spot, sources: [Needle], bed: Bed, actions: [Action], width: Number) {
  require actions.size == sources.size
  require every at, from in sources {
    actions[at] == :transfer(from, none)
      and from.bed == bed
      and from.opposite(spot.offset, width) is not none
  }

  claim carried(spot, actions, width) is some(end)
    and end.offset == spot.offset
    and if spot.place is :on(from) and sources.has(from) {
      end.place is :on(to) and from.opposite(spot.offset, width) == to
    } else {
      end.place == spot.place
    }

  decreases sources.size

  if sources.size > 0 {
    carries_across(spot, sources[..sources.size - 1], bed, actions[..actions.size - 1], width)
  }
}

proof fn carries_in_turn(spot: Spot, first: [Action], rest: [Action], width: Number) {
  claim if carried(spot, first, width) is some(between) {
    carried(spot, first + rest, width) == carried(between, rest, width)
  }

  decreases rest.size

  if rest.size > 0 { carries_in_turn(spot, first, rest[..rest.size - 1], width) }
}

// The machine racks as `carried` does, and makes no loop.
proof fn steps_move_the_bed(
  before: Machine,
  steps: [Step],
  start: Size,
  actions: [Action],
  after: Machine,
) {
  require ends_with_actions(before, steps, start, actions, after)
  claim if carried(bed_alone(before.offset), actions, after.width) is some(end) {
    after.offset == end.offset and after.loops.places.size == before.loops.places.size
  }

  decreases actions.size

  if actions.size > 0 and after.one_step_back(steps) is some((latest, earlier)) {
    steps_move_the_bed(before, earlier, start, actions[..actions.size - 1], latest)
  }
}

// The machine takes a loop where `carried` does.
proof fn steps_carry_loops(
  before: Machine,
  steps: [Step],
  start: Size,
  actions: [Action],
  after: Machine,
  id: LoopId,
) {
  require ends_with_actions(before, steps, start, actions, after), id < before.loops.places.size

  spec spot = Spot { place: before.loops.places[id], offset: before.offset }
  claim if carried(spot, actions, after.width) is some(end) {
    after.offset == end.offset and after.loops.places.get(id) == end.place
  }

  decreases actions.size

  if actions.size > 0 and after.one_step_back(steps) is some((latest, earlier)) {
    steps_carry_loops(before, earlier, start, actions[..actions.size - 1], latest, id)
    if id < latest.loops.places.size {
      a_step_carries_loops(latest, steps[earlier.size], after, id)
    }
  }
}

proof fn a_step_carries_loops(before: Machine, step: Step, after: Machine, id: LoopId) {
  require stepped(before, step) is some(next) and identical(next, after)
  require id < before.loops.places.size

  spec spot = Spot { place: before.loops.places[id], offset: before.offset }
  claim if carried_once(spot, step.action, before.width) is some(end) {
    after.loops.places.get(id) == end.place
  }
}

// Steps that lose no loop, and only pass through a needle, don't empty it.
proof fn steps_keep_history(
  before: Machine,
  steps: [Step],
  start: Size,
  actions: [Action],
  after: Machine,
  needle: Needle,
) {
  require ends_with_actions(before, steps, start, actions, after)
  require every at in start..steps.size { steps[at].passes_through(needle) }
  claim if carried(bed_alone(before.offset), actions, after.width) is some(end) {
    after.offset == end.offset
      and after.holes.emptied.get(needle) == before.holes.emptied.get(needle)
  }

  decreases actions.size

  if actions.size > 0 and after.one_step_back(steps) is some((latest, earlier)) {
    steps_keep_history(before, earlier, start, actions[..actions.size - 1], latest, needle)
    a_step_keeps_history(latest, steps[earlier.size], after, needle)
  }
}

proof fn a_step_keeps_history(before: Machine, step: Step, after: Machine, needle: Needle) {
  require stepped(before, step) is some(next) and identical(next, after)
  require step.passes_through(needle)
  claim if carried_once(bed_alone(before.offset), step.action, before.width) is not none {
    after.holes.emptied.get(needle) == before.holes.emptied.get(needle)
  }

  if before.loops.on(needle).first() is some(id) { a_step_carries_loops(before, step, after, id) }
}
