// The machine takes a program's steps, remembers what became of each loop, and warns of mistakes.
part runs, step_rules

import ./extents { Extent }
import ./holes { Emptying, Fate, Holes, are_edges_of, has_stitch_at, is_at_or_between, is_between }
import ./loops { LoopId, Loops, hangs_from }
import ./misses { Misses, Overdue, Sweep, goes_over, has_loop_from, is_first_over, is_missed }
import ./needles { Needle, Number, Offset, are_facing }
import ./program { Action, Program, Step, Yarn, loops_made }
import ./spans { Span, along, is_rounded_distance, pull, reaches }
import ./stitches { Move, Stitch }
import ./warnings {
  DropCause, Limits, Problem, Warning, reports_drop, reports_fastening, reports_overdue_loop,
  reports_opening_fault, reports_overload, reports_span,
}

pub type Machine {
  pub readonly width: Number,
  pub readonly limits: Limits,
  pub readonly steps_taken: Size = 0,
  pub readonly offset: Offset = 0,
  pub readonly loops: Loops = Loops.new(),
  pub readonly stitches: List<Stitch> = [],
  // For each loop, the yarn that leads to it. The first loop of a length of yarn has none.
  pub readonly spans: List<Span?> = [],
  // The latest loop of each yarn that has been used and not cut.
  pub readonly yarn_ends: Map<Yarn, LoopId> = Map(),
  pub readonly holes: Holes = Holes.new(),
  pub readonly misses: Misses = Misses.new(),
  // In the order that they arose.
  pub readonly warnings: List<Warning> = [],
  // The pass of the latest step.
  pass: Size? = none,
}
  claim @stitches.size == @loops.places.size == @spans.size == @misses.counts.size
  // A loop's history agrees with where it is, and with the span that leads on from it.
  claim every id, place in @loops.places {
    if place is :held_by(later) { @stitches[id].holder == later }
  }
  claim every id, place in @loops.places {
    if place is :on(needle) {
      @stitches[id].holder is none and @stitches[id].last_needle() == needle
    }
  }
  claim every id, stitch in @stitches {
    if stitch.holder is some(later) { id < later < @stitches.size }
  }
  claim every id, place in @loops.places {
    (place == :dropped) == (@stitches[id].dropped_at is not none)
  }
  claim every id, place in @loops.places {
    (place == :fastened_off) == (@stitches[id].fastened_at is not none)
  }
  claim every id, span in @spans {
    if span is some(yarn) { yarn.from < id and @stitches[yarn.from].next == id }
  }
  claim every id, stitch in @stitches {
    if stitch.next is some(later) { later < @spans.size and @spans[later]?.from == id }
  }
  claim every yarn, end in @yarn_ends {
    end < @spans.size and @stitches[end].yarn == yarn and @stitches[end].next is none
  }
  // Every loop that's dropped is reported, and no other loop is.
  claim every id, place in @loops.places { (place == :dropped) == reports_drop(@warnings, id) }
  claim every warning in @warnings {
    if warning.problem is :dropped(_, _, _, lost) {
      every id in lost { id < @stitches.size }
    }
  }
  // The same goes for those that are fastened off.
  claim every id, place in @loops.places {
    (place == :fastened_off) == reports_fastening(@warnings, id)
  }
  claim every warning in @warnings {
    if warning.problem is :fastened_off(_) { warning.subject is some(id) and id < @stitches.size }
  }
  // A needle that holds too many loops has been flagged, with the number that it holds now.
  claim every needle, hook in @loops.hooks {
    if hook.size > @limits.loops { reports_overload(@warnings, needle, hook.size) }
  }
  // A span is on record as at least as long as the needles are pulling it now.
  claim every id, span in @spans {
    if span is some(yarn) { yarn.length >= pull(yarn.from, id, @loops.places, @offset) }
  }
  // A span that's over the limit has been flagged, with its full length.
  claim every id, span in @spans {
    if span is some(yarn) and yarn.length > @limits.span {
      reports_span(@warnings, id, yarn.length)
    }
  }
  // No span is flagged unless it has been over the limit.
  claim every warning in @warnings {
    if warning.problem is :long_span(id, length, _, _) {
      id < @spans.size and @spans[id] is some(yarn) and @limits.span < length <= yarn.length
    }
  }

pub fn Machine.new(width: Number, limits: Limits) -> Machine {
  claim result.width == width and result.limits == limits
  claim result.steps_taken == 0 and result.offset == 0
  claim result.stitches.is_empty() and result.warnings.is_empty()
  claim result.pass is none and result.holes.emptied.is_empty()

  Machine { width, limits }
}

// Returns a new machine that has taken all of the program's steps.
pub fn run(program: Program, limits: Limits) -> Machine {
  claim result.width == program.width and result.limits == limits
  claim result.steps_taken == program.steps.size and result.has_taken(program.steps)

  var machine = Machine.new(program.width, limits)
  for done, step in program.steps {
    invariant machine.has_taken(program.steps[..done])

    machine.apply(step)
  }

  machine
}

// The needle that a loop was on just after a step, if it was on any.
pub fn Machine.needle_after(self, id: LoopId, step: Size) -> Needle? {
  stitch = @stitches[id]
  left_at = if stitch.holder is some(later) {
    @stitches[later].made_at
  } else {
    stitch.dropped_at else stitch.fastened_at
  }

  if step < stitch.made_at or (left_at is some(end) and end <= step) { return none }
  stitch.moves.last_where(move => move.step <= step)?.to else stitch.needle
}

// The rules that this claims are defined in step_rules.stet.
pub fn Machine.apply(edit self, step: Step) {
  claim @steps_taken == old @steps_taken + 1
  claim @width == old @width and @limits == old @limits
  claim @offset == if step.action is :rack(to) { to } else { old @offset }
  claim only_adds_warnings(old self, self)

  // Making and moving loops.
  claim makes_just_its_loop(old self, step.action, self)
  claim remembers_how_loops_were_made(old self, self)
  claim keeps_wales(old self, step.action, self)
  claim moves_loops_only_across(old self, step.action, self)
  claim transfers_every_loop(old self, step.action, self)
  claim notes_arrivals(old self, self)
  claim refuses_just_wrong_targets(old self, step.action, self)
  claim flags_just_refused_shifts(old self, step.action, self)
  claim overloads_are_real(old self, self)
  claim overloads_are_flagged(old self, self)

  // Letting loops go.
  claim drops_just_what_falls(old self, step.action, self)
  claim fastens_just_cut_ends(old self, step.action, self)
  claim fastening_harms_nothing(old self, step.action, self)

  // The yarn between loops.
  claim tracks_yarn_ends(old self, step.action, self)
  claim joins_loops_of_one_yarn(old self, step.action, self)
  claim measures_laid_span(old self, step.action, self)
  claim flags_just_long_laid_spans(old self, step.action, self)
  claim keeps_or_stretches_spans(old self, self)
  claim span_warnings_are_real(old self, step.action, self)

  // Holes and eyelets.
  claim notes_fabric(old self, step, self)
  claim keeps_needles_history(old self, ends_passing_through(step, old self), self)
  claim judges_openings(old self, step.action, step.is_marked, self)

  // Loops that passes miss.
  claim notes_sweep(old self, step, self)
  claim counts_just_misses(old self, step, self)
  claim overdue_loops_are_real(old self, self)
  claim overdue_loops_are_flagged(old self, self)

  if @pass != step.pass {
    @pass = step.pass
    @holes.begin_pass(@loops, @offset)
    @misses.begin_pass()
  }

  match step.action {
    :knit(needle, yarn) => @make_loop(needle, yarn, is_tuck: false, is_marked: step.is_marked)
    :tuck(needle, yarn) => @make_loop(needle, yarn, is_tuck: true, is_marked: step.is_marked)
    :transfer(from, expected) =>
      @transfer(from, expected, is_passing_through: step.passes_through(from))
    :drop(needle) if @loops.on(needle) is [id] and @is_knitted_end(id) => @fasten_off(needle, id)
    :drop(needle) => @drop(needle, :let_go)
    :rack(offset) => @rack(offset)
    :cut(yarn) => @yarn_ends.swap_remove(yarn)
    :refuse_shift(needle) => @refuse_shift(needle)
  }

  if step.ends_pass and step.action is :knit(_, _) | :tuck(_, _) { @flag_overdue_loops() }
  @steps_taken += 1
}

fn Machine.make_loop(edit self, needle: Needle, yarn: Yarn, is_tuck: Bool, is_marked: Bool) {
  spec action = if is_tuck { Action.tuck(needle, yarn) } else { Action.knit(needle, yarn) }
  claim only_adds_warnings(old self, self)
  claim every warning in raised(old self, self) {
    warning.problem is not :overdue(_, _, _) | :not_opposite(_, _, _) | :shift_refused(_, _)
  }

  claim makes_just_its_loop(old self, action, self)
  claim remembers_how_loops_were_made(old self, self)
  claim keeps_wales(old self, action, self)
  claim @loops.stay_or_leave(old @loops)
  claim notes_arrivals(old self, self)
  claim overloads_are_real(old self, self)
  claim overloads_are_flagged(old self, self)
  claim drops_just_what_falls(old self, action, self)
  claim fastens_nothing(old self, self)
  claim tracks_yarn_ends(old self, action, self)
  claim joins_loops_of_one_yarn(old self, action, self)
  claim measures_laid_span(old self, action, self)
  claim flags_just_long_laid_spans(old self, action, self)
  claim span_warnings_are_real(old self, action, self)
  claim notes_emptied_needles(old self, self)
  claim judges_openings(old self, action, is_marked, self)
  claim @misses.counts == old @misses.counts + [0]
  claim widens(old @misses.sweep, @misses.sweep, (old @stitches).size, along(needle, @offset))

  span = @span_to(needle, yarn)
  position = needle.position(@offset)
  made = Stitch { made_at: @steps_taken, needle, position, yarn, is_tuck }
  found = @holes.judge(made, is_marked, @loops, @stitches)

  id = if is_tuck { @loops.tuck(needle) } else { @loops.knit(needle) }
  @stitches.push(Stitch { ..made, opening_began_at: found.began_at, is_eyelet: found.is_eyelet })

  link_wale(edit @stitches, @loops.below[id], id)
  link_yarn(edit @stitches, edit @spans, span)
  @yarn_ends[yarn] = id
  @misses.add_loop(position)

  // This step only shortens the search for a proof.
  prove every each, was in old @stitches {
    @loops.below[id].has(each) == (not is_tuck and (old @loops.places)[each] == :on(needle))
      and @stitches[each].last_needle() == was.last_needle()
  }

  flag(edit @warnings, @steps_taken, id, found.fault)
  flag(edit @warnings, @steps_taken, id, laid_too_long(span, id, needle, @limits))
  flag(edit @warnings, @steps_taken, id, overload(@loops, needle, @limits))
}

// Notes on each of the loops `below` that `new` was drawn through it.
fn link_wale(edit stitches: List<Stitch>, below: [LoopId], new: LoopId) {
  claim stitches.size == (old stitches).size
  claim every id, was in old stitches {
    stitches[id] == if below.has(id) { Stitch { ..was, holder: new } } else { was }
  }

  for id in below { stitches[id].holder = new }
}

// Adds the span that leads to the newest loop, and notes that loop on the one that it leads from.
fn link_yarn(edit stitches: List<Stitch>, edit spans: List<Span?>, span: Span?) {
  if span is some(laid) { stitches[laid.from].next = spans.size }
  spans.push(span)
}

// Measures the yarn from its latest loop to this needle, before the needle takes it. If that loop
// has been knitted off, it hangs some rows below the needle that holds the top of its wale.
fn Machine.span_to(self, needle: Needle, yarn: Yarn) -> Span? {
  claim result?.from == @yarn_ends.get(yarn)
  claim if result is some(span) and hangs_from(@loops.places, span.from) is some(start) {
    span.length >= start.distance(needle, @offset)
  }

  claim if result is some(span) {
    span.start == @stitches[wale_top(@stitches, span.from)].last_needle()
  }

  claim if result is some(span) {
    is_rounded_distance(
      span.length,
      across_from(span.from, needle, self),
      rows_above(@stitches, span.from),
    )
  }

  from = try @yarn_ends.get(yarn)
  var top = from, rows = 0
  while @loops.places[top] is not :on(_) and @stitches[top].holder is some(later) {
    invariant wale_top(@stitches, top) == wale_top(@stitches, from)
    invariant rows + rows_above(@stitches, top) == rows_above(@stitches, from)

    top = later
    rows += 1
  }

  start = if @loops.places[top] is :on(now) { now } else { @stitches[top].last_needle() }
  Span { from, start, length: spans.length(start.distance(needle, @offset), rows) }
}

fn Machine.flag_overdue_loops(edit self) {
  claim only_adds_warnings(old self, self)
  claim every warning in raised(old self, self) { warning.problem is :overdue(_, _, _) }
  claim overdue_loops_are_real(old self, self)
  claim overdue_loops_are_flagged(old self, self)
  claim every id, was in old @misses.counts {
    @misses.counts[id]
      == if @misses.sweep is some(sweep) and is_missed(id, sweep, @loops.places, @offset) {
        was + 1
      } else {
        was
      }
  }

  found = @misses.end_pass(@loops, @offset, @limits.misses)
  @warnings.append(found.map(overdue => Warning {
    step: @steps_taken,
    subject: overdue.id,
    problem: :overdue(
      overdue.needle,
      @misses.counts[overdue.id],
      @stitches[overdue.id].arrived_at(),
    ),
  }))
}

// The spans that lead to or from a loop on a needle, each named by its later loop, oldest first.
fn Machine.spans_at_needles(self) -> List<LoopId> {
  claim every id, span in @spans {
    if span is some(yarn) and (@loops.places[yarn.from] is :on(_) or @loops.places[id] is :on(_)) {
      result.has(id)
    }
  }

  claim every id in result {
    id < @spans.size
      and (@loops.places[id] is :on(_)
        or (@spans[id] is some(yarn) and @loops.places[yarn.from] is :on(_)))
  }

  on_needles = @loops.on_needles()
  followers = on_needles.filter_map(id => @stitches[id].next)
  (on_needles + followers.filter(id => @loops.places[id] is not :on(_))).sorted()
}

// A transfer leaves a wale at the same position, so racking is all that can stretch a span.
fn Machine.rack(edit self, offset: Offset) {
  claim only_adds_warnings(old self, self)
  claim every warning in raised(old self, self) { warning.problem is :long_span(_, _, _, _) }
  claim span_warnings_are_real(old self, :rack(offset), self)
  claim keeps_or_stretches_spans(old self, self)

  pulled = @spans_at_needles()
  @offset = offset
  for done, id in pulled {
    invariant @loops.places == old @loops.places and @spans.size == (old @spans).size
    invariant every each, was in old @spans { @spans[each]?.from == was?.from }
    invariant every each, was in old @spans {
      if was is some(yarn) {
        @spans[each]?.length
          == if pulled[..done].has(each) {
            max(yarn.length, pull(yarn.from, each, @loops.places, offset))
          } else {
            yarn.length
          }
      }
    }

    span = @spans[id] else continue
    start = @loops.find_needle(span.from) else continue
    end = @loops.find_needle(id) else continue
    length = start.distance(end, offset)
    if length <= span.length { continue }

    @spans[id] = Span { ..span, length }
    if length > @limits.span {
      @warnings.push(Warning {
        step: @steps_taken,
        subject: id,
        problem: :long_span(id, length, :racked, (start, end)),
      })
    }
  }
}

fn Machine.transfer(edit self, from: Needle, expected: Needle?, is_passing_through: Bool) {
  spec action = Action.transfer(from, expected)
  claim only_adds_warnings(old self, self)
  claim every warning in raised(old self, self) {
    warning.problem is :not_opposite(_, _, _) | :dropped(_, _, _, _) | :overloaded(_, _)
  }

  claim keeps_wales(old self, action, self)
  claim moves_loops_only_across(old self, action, self)
  claim transfers_every_loop(old self, action, self)
  claim notes_arrivals(old self, self)
  claim refuses_just_wrong_targets(old self, action, self)
  claim overloads_are_real(old self, self)
  claim overloads_are_flagged(old self, self)
  claim drops_just_what_falls(old self, action, self)
  claim fastens_nothing(old self, self)

  spec is_handed_back = is_passing_through and from.opposite(old @offset, old @width) is not none
  claim keeps_needles_history(old self, is_handed_back, self)

  opposite = from.opposite(@offset, @width)
  if expected is some(named) and opposite != named {
    @warnings.push(Warning {
      step: @steps_taken,
      subject: @loops.on(from).last(),
      problem: :not_opposite(from, named, opposite),
    })

    return
  }

  to = opposite else return @drop(from, :nothing_opposite)
  first = @loops.on(from).first() else return
  fate: Fate = if @loops.on(to).is_empty() { :parked(first) } else { :joined }
  move = Move { step: @steps_taken, to }
  for done, id in @loops.on(from) {
    invariant every each, was in old @stitches {
      @stitches[each].last_needle()
        == if @loops.on(from)[..done].has(each) { to } else { was.last_needle() }
    }

    invariant every each, was in old @stitches {
      @stitches[each].arrived_at()
        == if @loops.on(from)[..done].has(each) { @steps_taken } else { was.arrived_at() }
    }

    @stitches[id].moves.push(move)
  }

  @loops.hand_over(from, to)
  if not is_passing_through { @holes.note_emptied(from, @steps_taken, fate) }
  if overload(@loops, to, @limits) is some(problem) {
    @warnings.push(Warning { step: @steps_taken, subject: @loops.on(to).last(), problem })
  }
}

fn Machine.refuse_shift(edit self, needle: Needle) {
  @warnings.push(Warning {
    step: @steps_taken,
    subject: @loops.on(needle).last(),
    problem: :shift_refused(needle, needle.opposite(@offset, @width)),
  })
}

fn Machine.drop(edit self, needle: Needle, cause: DropCause) {
  claim @loops.stay_or_leave(old @loops)
  claim only_adds_warnings(old self, self)
  claim every warning in raised(old self, self) { warning.problem is :dropped(_, _, _, _) }
  claim every id, was in old @stitches {
    @stitches[id].dropped_at
      == if hangs_from(old @loops.places, id) == needle { @steps_taken } else { was.dropped_at }
  }

  claim fastens_nothing(old self, self)
  claim keeps_wales(old self, :drop(needle), self)
  claim notes_emptied_needles(old self, self)

  count = @loops.on(needle).size
  lost = @loops.drop(needle)

  // This step only shortens the search for a proof.
  prove every id, _ in @stitches {
    lost.has(id) == (hangs_from(old @loops.places, id) == needle)
  }

  subject = lost.first() else return
  @holes.note_emptied(needle, @steps_taken, :off_needles)
  for done, id in lost {
    invariant every each, was in old @stitches {
      @stitches[each].dropped_at
        == if lost[..done].has(each) { @steps_taken } else { was.dropped_at }
    }

    @stitches[id].dropped_at = @steps_taken
  }

  @warnings.push(Warning {
    step: @steps_taken,
    subject,
    problem: :dropped(needle, cause, count, lost),
  })
}

// Whether a loop was made by a knit, and is the last that its yarn made before a cut.
fn Machine.is_knitted_end(self, id: LoopId) -> Bool {
  stitch = @stitches[id]
  not stitch.is_tuck and stitch.next is none and @yarn_ends.get(stitch.yarn) != id
}

fn Machine.fasten_off(edit self, needle: Needle, id: LoopId) {
  require @loops.on(needle) == [id]
  claim @loops.stay_or_leave(old @loops)
  claim notes_emptied_needles(old self, self)

  @loops.fasten_off(needle)
  @holes.note_emptied(needle, @steps_taken, :off_needles)
  @stitches[id].fastened_at = @steps_taken
  @warnings.push(Warning { step: @steps_taken, subject: id, problem: :fastened_off(needle) })
}

// Raises a warning, if there is a fault.
fn flag(edit warnings: List<Warning>, step: Size, subject: LoopId?, take fault: Problem?) {
  if take fault is some(problem) { warnings.push(Warning { step, subject, problem }) }
}

// `span` has just been laid, and ends at the loop `to` on this needle.
fn laid_too_long(span: Span?, to: LoopId, needle: Needle, limits: Limits) -> Problem? {
  laid = try span
  if laid.length <= limits.span { return none }
  :long_span(to, laid.length, :laid, (laid.start, needle))
}

fn overload(loops: Loops, needle: Needle, limits: Limits) -> Problem? {
  count = loops.on(needle).size
  if count > limits.loops { :overloaded(needle, count) } else { none }
}
