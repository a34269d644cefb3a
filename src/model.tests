// A slow, plain machine, written from the rules in README.md and NOTES.md. It has one list of
// loops, and searches all of it for everything. It takes a draft's passes, and not the parser's.
import ./generated { Draft, PlainPass }
import ./machine
import ./needles { Bed, Needle }
import ./program { Action, Step, Yarn }
import ./warnings { Limits, Warning }

type Loop {
  needle: Needle,
  holder: Size? = none,
  dropped_at: Size? = none,
  fastened_at: Size? = none,
  opening_began_at: Size? = none,
  is_eyelet: Bool = false,
  // When it came to the needle that it's on, and how many loops came ahead of it in that step.
  arrived_at: (Size, Size),
  yarn: Yarn,
  is_knitted: Bool,
  is_cut_after: Bool = false,
  is_last_before_cut: Bool = false,
  previous: Size?,
  span: Int = 0,
  misses: Int = 0,
  has_gone_over: Bool = false,
  left_needles: List<(Needle, Size)> = [],
}

type Model {
  width: Int,
  limits: Limits,
  // Without this, every drop runs.
  can_fasten: Bool = true,
  loops: List<Loop> = [],
  offset: Int = 0,
  time: Size = 0,
  steps: List<Step> = [],
  // The needles that held knitted stitches as the pass began.
  fabric: List<Needle> = [],
  // The times of the transfers that went to an empty needle.
  handed_to_empty: List<Size> = [],
  log: List<Text> = [],
}

fn Loop.is_live(self) -> Bool {
  @holder is none and @dropped_at is none and @fastened_at is none
}

fn Model.ids(self) -> List<Size> { List.filled_by(@loops.size, id => id) }

// Those that have been on the needle longest come first.
fn Model.on(self, needle: Needle) -> List<Size> {
  @ids()
    .filter(id => @loops[id].is_live() and @loops[id].needle == needle)
    .sorted_by(id => @loops[id].arrived_at)
}

fn x_at(needle: Needle, offset: Int) -> Int {
  needle.number + (if needle.bed == :back { offset } else { 0 })
}

fn Model.x(self, needle: Needle) -> Int { x_at(needle, @offset) }

fn Model.top_above(self, id: Size) -> Loop {
  if @loops[id].holder is some(later) { @top_above(later) } else { @loops[id] }
}

fn Model.note(edit self, subject: Size?, text: Str) {
  @log.push("{@time} {subject else -1} {text}")
}

fn Model.take_pass(edit self, number: Size, pass: PlainPass) {
  knitted = @loops.filter_map(held => held.holder).filter(id => @loops[id].is_live())
  @fabric = knitted.map(id => @loops[id].needle)
  actions = @actions_of(pass)
  shifted_bed = if pass is :shift(_, ranges) { ranges[0].bed } else { none }
  for at, action in actions {
    is_marked = pass is :row(_, _, _, marks)
      and marks.flat_map(range => range.needles()).any(needle => needle == action.needle())
    ends_pass = at == actions.size - 1
    @steps.push(Step { pass: number, action, is_marked, ends_pass, shifted_bed })
    @take_step(action, is_marked)
    if ends_pass and pass is :row(_, _, parts, _) {
      @miss_all_but(parts.flat_map(((_, range)) => range.needles()))
    }

    @time += 1
  }

  // A shift empties only the needles that it names.
  :shift(_, ranges) = pass else return
  named = ranges.flat_map(range => range.needles())
  began_at = @time - actions.size
  for edit each in @loops {
    each.left_needles.retain(((needle, time)) => time < began_at or named.has(needle))
  }
}

fn Model.miss_all_but(edit self, worked: [Needle]) {
  var over = List<Size>()
  for id in @ids() {
    needle = @loops[id].needle
    if not @loops[id].is_live() or worked.has(needle) { continue }
    if worked.all(other => @x(other) < @x(needle)) { continue }
    if worked.all(other => @x(other) > @x(needle)) { continue }

    @loops[id].misses += 1
    if @loops[id].misses > @limits.misses and not @loops[id].has_gone_over {
      @loops[id].has_gone_over = true
      if over.all(earlier => @loops[earlier].needle != needle) { over.push(id) }
    }
  }

  for id in over.sorted_by(each => @half_spaces(@loops[each].needle)) {
    overdue = @loops[id]
    @note(id, "overdue {overdue.needle.name()} {overdue.misses} {overdue.arrived_at.0}")
  }
}

fn Model.actions_of(self, pass: PlainPass) -> List<Action> {
  var actions = List<Action>()
  match pass {
    :row(is_leftward, yarn, parts, _) => {
      // The carriage goes to the nearest needle that it hasn't yet passed.
      var ahead = parts.flat_map(((work, range)) => range.needles().map(needle => (work, needle)))
      direction = if is_leftward { -1 } else { 1 }
      while ahead.find_min_by(((_, needle)) => direction * @half_spaces(needle)) is some(nearest) {
        (work, needle) = ahead.remove(nearest)
        actions.push(if work == :knit { :knit(needle, yarn) } else { :tuck(needle, yarn) })
      }
    }
    :transfer(parts) => for (sources, targets) in parts {
      for at, from in sources.needles() {
        actions.push(:transfer(from, targets.map(range => range.needles()[at])))
      }
    }
    :shift(distance, ranges) =>
      actions = @shift_actions(distance, ranges.flat_map(range => range.needles()))
    :rack(offset) => actions.push(:rack(offset))
    :drop(ranges) => for range in ranges {
      for needle in range.needles() { actions.push(:drop(needle)) }
    }
    :cut(yarns) => for yarn in yarns { actions.push(:cut(yarn)) }
  }

  actions
}

fn Model.shift_actions(self, distance: Int, named: [Needle]) -> List<Action> {
  sources = named.filter(needle => not @on(needle).is_empty())
  first = sources.first() else return [:rack(@offset)]

  // For each needle of the other bed, the offsets at which the first loops would go there and back.
  sign = if first.bed == :front { 1 } else { -1 }
  outward = List.filled_by(@width, at => sign * (first.number - (at + 1)))
  (there, back) = outward
      .map(offset => (offset, offset + sign * distance))
      .filter(((offset, _)) => -4 <= offset - @offset <= 4)
      .filter(((offset, _)) => @first_blocked(sources, offset) is none)
      .min_by(((one, other)) => ((one - @offset).abs(), (other - @offset).abs()))
    else return [:refuse_shift(@first_blocked(sources, @offset) else panic("it had room"))]

  var actions = List<Action>()
  if there != @offset { actions.push(:rack(there)) }
  for from in sources { actions.push(:transfer(from, none)) }
  actions.push(:rack(back))
  for from in sources {
    target = Needle { ..from, number: from.number + distance }
    actions.push(:transfer(@facing(target, back) else panic("they can't come back"), none))
  }

  actions + [:rack(@offset)]
}

fn Model.first_blocked(self, sources: [Needle], offset: Int) -> Needle? {
  sources.first_where(from => not (@facing(from, offset) is some(to) and @on(to).is_empty()))
}

fn Model.facing(self, from: Needle, offset: Int) -> Needle? {
  bed: Bed = if from.bed == :front { :back } else { :front }
  numbers = [from.number - offset, from.number + offset].filter(number => 1 <= number <= @width)
  numbers
    .map(number => Needle { bed, number })
    .first_where(other => x_at(other, offset) == x_at(from, offset))
}

// A back needle is a little to the right of the front one that it faces.
fn Model.half_spaces(self, needle: Needle) -> Int {
  2 * @x(needle) + (if needle.bed == :back { 1 } else { 0 })
}

fn Model.take_step(edit self, action: Action, is_marked: Bool) {
  match action {
    :knit(needle, yarn) => @lay(needle, yarn, is_marked, releases: true)
    :tuck(needle, yarn) => @lay(needle, yarn, is_marked, releases: false)
    :transfer(from, expected) => @transfer(from, expected)
    :drop(needle) => @let_go(needle)
    :rack(offset) => @offset = offset
    :cut(yarn) => @cut(yarn)
    :refuse_shift(needle) =>
      @note(@on(needle).last(), shift_refusal(needle, @facing(needle, @offset)))
  }

  // Any kind of step is checked for stretching a span.
  for id in @ids() {
    previous = @loops[id].previous else continue
    ends = [@loops[previous], @loops[id]]
    tops = [@top_above(previous), @top_above(id)]
    if ends.any(end => end.is_live()) and tops.all(top => top.is_live()) {
      (from, to) = (tops[0].needle, tops[1].needle)
      @stretch(id, (@x(to) - @x(from)).abs(), "racked {from.name()} {to.name()}")
    }
  }
}

fn Model.cut(edit self, yarn: Yarn) {
  last = @loops.find_last_where(each => each.yarn == yarn) else return
  @loops[last].is_last_before_cut = true
  for edit each in @loops {
    if each.yarn == yarn { each.is_cut_after = true }
  }
}

fn Model.stretch(edit self, id: Size, length: Int, how: Str) {
  if length > @loops[id].span and length > @limits.span { @note(id, "span {id} {length} {how}") }
  @loops[id].span = max(@loops[id].span, length)
}

fn Model.lay(edit self, needle: Needle, yarn: Yarn, is_marked: Bool, releases: Bool) {
  (x, new) = (@x(needle), @loops.size)
  departures = @loops.flat_map(each => each.left_needles).filter(((from, _)) => from == needle)
  emptied_at = departures.map(((_, time)) => time).max()
  gone = @loops.filter(each => each.left_needles.any(((_, time)) => time == emptied_at))

  var opening_began_at: Size? = none, is_eyelet = false
  if not @on(needle).is_empty() {
    if is_marked { @note(new, "no eyelet {needle.name()} {@on(needle).size}") }
  } else if not is_marked
      or gone.any(each => each.dropped_at == emptied_at or each.fastened_at == emptied_at) {
    is_between = @fabric.any(other => @x(other) < x) and @fabric.any(other => @x(other) > x)
    faces_stitch = @facing(needle, @offset) is some(opposite) and @fabric.has(opposite)
    if is_between or (faces_stitch and emptied_at is not none) {
      opening_began_at = emptied_at else @time
      @note(new, "hole {needle.name()} {emptied_at else -1}")
    }
  } else if emptied_at is some(time)
      and @handed_to_empty.has(time)
      and gone.all(each => each.is_live() and each.arrived_at.0 == time) {
    opening_began_at = time
    @note(new, "unfinished {needle.name()} {time} {gone[0].needle.name()}")
  } else {
    opening_began_at = emptied_at else @time
    is_eyelet = true
  }

  previous = @loops.find_last_where(each => each.yarn == yarn and not each.is_cut_after)
  var length = 0, from = needle
  if previous is some(start) {
    var top = start, rows = 0
    while @loops[top].holder is some(later) { (top, rows) = (later, rows + 1) }
    from = @loops[top].needle
    across = x - @x(from)
    while length * length < across * across + rows * rows { length += 1 }
  }

  if releases {
    for id in @on(needle) { @loops[id].holder = new }
  }

  @loops.push(Loop {
    needle,
    yarn,
    is_knitted: releases,
    previous,
    opening_began_at,
    is_eyelet,
    arrived_at: (@time, 0),
  })

  @stretch(new, length, "laid {from.name()} {needle.name()}")
  @check_load(needle)
}

fn Model.check_load(edit self, needle: Needle) {
  count = @on(needle).size
  if count > @limits.loops {
    @note(@on(needle).last(), "overload {needle.name()} {count}")
  }
}

fn Model.transfer(edit self, from: Needle, expected: Needle?) {
  facing = @facing(from, @offset)
  if expected is some(named) and facing != named {
    return @note(@on(from).last(), refusal(from, named, facing))
  }

  to = facing else return @drop(from, "nothing_opposite")

  moved = @on(from)
  if @on(to).is_empty() { @handed_to_empty.push(@time) }
  for at, id in moved {
    @loops[id].needle = to
    @loops[id].arrived_at = (@time, at)
    @loops[id].left_needles.push((from, @time))
  }

  if not moved.is_empty() { @check_load(to) }
}

fn Model.let_go(edit self, needle: Needle) {
  if @can_fasten
      and @on(needle) is [id]
      and @loops[id].is_knitted
      and @loops[id].is_last_before_cut {
    @loops[id].fastened_at = @time
    @loops[id].left_needles.push((needle, @time))
    return @note(id, "fastened {needle.name()}")
  }

  @drop(needle, "let_go")
}

fn Model.drop(edit self, needle: Needle, cause: Str) {
  var lost = @on(needle)
  count = lost.size
  for id in lost { @loops[id].left_needles.push((needle, @time)) }
  for id in reverse 0..@loops.size {
    if @loops[id].holder is some(later) and lost.has(later) { lost.push(id) }
  }

  for id in lost { @loops[id].dropped_at = @time }
  if not lost.is_empty() {
    @note(lost[0], "drop {needle.name()} {cause} {count} {lost.sorted()}")
  }
}

fn refusal(from: Needle, named: Needle, opposite: Needle?) -> Text {
  "refused {from.name()} {named.name()} {opposite?.name() else "nothing"}"
}

fn shift_refusal(from: Needle, opposite: Needle?) -> Text {
  "no shift {from.name()} {opposite?.name() else "nothing"}"
}

fn logged(warning: Warning) -> Text {
  text = match warning.problem {
    :dropped(needle, cause, count, lost) =>
      "drop {needle.name()} {cause.name} {count} {lost.sorted()}"
    :fastened_off(needle) => "fastened {needle.name()}"
    :not_opposite(from, named, opposite) => refusal(from, named, opposite)
    :shift_refused(needle, opposite) => shift_refusal(needle, opposite)
    :overloaded(needle, count) => "overload {needle.name()} {count}"
    :hole(needle, emptied_at) => "hole {needle.name()} {emptied_at else -1}"
    :no_eyelet(needle, count) => "no eyelet {needle.name()} {count}"
    :unfinished_eyelet(needle, emptied_at, left_on) =>
      "unfinished {needle.name()} {emptied_at} {left_on.name()}"
    :overdue(needle, misses, since) => "overdue {needle.name()} {misses} {since}"
    :long_span(id, length, cause, (from, to)) =>
      "span {id} {length} {cause.name} {from.name()} {to.name()}"
  }

  "{warning.step} {warning.subject else -1} {text}"
}

fn Model.after(take self, draft: Draft) -> Model {
  for number, pass in draft.passes(30) { @take_pass(number, pass) }
  self
}

type Small = Int where 0 <= it <= 4

test "the machine agrees with the model" (draft: Draft, span: Small, loops: Small, misses: Small) {
  whole = draft.program(30)
  limits = Limits { span, loops, misses }
  real = machine.run(whole, limits)
  model = Model { width: draft.width(), limits }.after(draft)

  expect whole.width == model.width and whole.steps == model.steps
  expect real.warnings.map(warning => logged(warning)) == model.log
  expect real.stitches.size == model.loops.size
  for id, plain in model.loops {
    expect real.stitches[id].holder == plain.holder
    expect real.stitches[id].dropped_at == plain.dropped_at
    expect real.stitches[id].fastened_at == plain.fastened_at
    expect real.stitches[id].opening_began_at == plain.opening_began_at
    expect real.stitches[id].is_eyelet == plain.is_eyelet
    expect real.misses.counts[id] == plain.misses
    expect real.spans[id]?.from == plain.previous and (real.spans[id]?.length else 0) == plain.span
    expect match real.loops.places[id] {
      :on(needle) => plain.is_live() and needle == plain.needle
      :held_by(later) => plain.holder == later and plain.dropped_at is none
      :dropped => plain.dropped_at is not none
      :fastened_off => plain.fastened_at is not none
    }
  }
}

test "fastening off takes the place of a drop's warning, and changes no other" (
  draft: Draft,
  span: Small,
  loops: Small,
  misses: Small,
) {
  limits = Limits { span, loops, misses }
  real = machine.run(draft.program(30), limits).warnings.map(warning => logged(warning))
  if_all_ran = Model { width: draft.width(), limits, can_fasten: false }.after(draft).log
  expect real.size == if_all_ran.size
  for at, line in real {
    (when, fastened) = line.cut_text(" fastened ")
    if fastened is some(needle) {
      expect if_all_ran[at].starts_with("{when} drop {needle} let_go 1 ")
    } else {
      expect line == if_all_ran[at]
    }
  }
}
