// The machine takes a program's steps, remembers what became of each loop, and warns of mistakes.
import ./loops { LoopId, Loops }
import ./needles { Needle, Number, Offset, are_facing }
import ./program { Action, Program, Step, Yarn }
import ./warnings { DropCause, Limits, Warning, reports_drop, reports_overload }

pub data Move { step: Size, to: Needle }

// The history of one loop. Times are positions in the program's steps.
pub data Stitch {
  made_at: Size,
  needle: Needle,
  // Where that needle was along the machine when it made the loop.
  position: Int,
  yarn: Yarn,
  is_tuck: Bool,
  moves: List<Move> = [],
  // The loop that was drawn through this one. It stays set if both are dropped later.
  holder: LoopId? = none,
  dropped_at: Size? = none,
}

pub type Machine {
  pub readonly width: Number,
  pub readonly limits: Limits,
  pub readonly steps_taken: Size = 0,
  pub readonly offset: Offset = 0,
  pub readonly loops: Loops = Loops.new(),
  pub readonly stitches: List<Stitch> = [],
  // In the order that they arose.
  pub readonly warnings: List<Warning> = [],
}
  claim @stitches.size == @loops.places.size
  // Every loop that's dropped is reported, and no other loop is.
  claim every id, place in @loops.places { (place == :dropped) == reports_drop(@warnings, id) }
  claim every warning in @warnings {
    if warning.problem is :dropped(_, _, _, lost) {
      every id in lost { id < @stitches.size }
    }
  }
  // A needle that holds too many loops has been flagged, with the number that it holds now.
  claim every needle, hook in @loops.hooks {
    if hook.size > @limits.loops { reports_overload(@warnings, needle, hook.size) }
  }

pub fn Machine.new(width: Number, limits: Limits) -> Machine { Machine { width, limits } }

// Returns a new machine that has taken all of the program's steps.
pub fn run(program: Program, limits: Limits) -> Machine {
  var machine = Machine.new(program.width, limits)
  for step in program.steps { machine.apply(step) }
  machine
}

pub fn Machine.apply(edit self, step: Step) {
  claim @steps_taken == old @steps_taken + 1

  // A loop only ever changes needle by a transfer, to the needle opposite at the current offset.
  claim every id, was in old @loops.places {
    if @loops.places[id] is :on(now) and was != :on(now) {
      step.action is :transfer(from, _) and was == :on(from) and are_facing(from, now, @offset)
    }
  }

  // A transfer does move all of its loops there, unless the program expected another needle.
  claim if step.action is :transfer(from, expected)
      and from.opposite(@offset, @width) is some(to)
      and (expected is none or expected == to) {
    every id, was in old @loops.places {
      if was == :on(from) { @loops.places[id] == :on(to) }
    }
  }

  claim @offset == if step.action is :rack(to) { to } else { old @offset }

  match step.action {
    :knit(needle, yarn) => @make_loop(needle, yarn, is_tuck: false)
    :tuck(needle, yarn) => @make_loop(needle, yarn, is_tuck: true)
    :transfer(from, expected) => @transfer(from, expected)
    :drop(needle) => @drop(needle, :let_go)
    :rack(offset) => @offset = offset
    :cut(_) => {}
  }

  @steps_taken += 1
}

fn Machine.make_loop(edit self, needle: Needle, yarn: Yarn, is_tuck: Bool) {
  id = if is_tuck { @loops.tuck(needle) } else { @loops.knit(needle) }
  position = needle.position(@offset)
  @stitches.push(Stitch { made_at: @steps_taken, needle, position, yarn, is_tuck })
  for held in @loops.below[id] { @stitches[held].holder = id }
  if overload(@loops, needle, @limits, @steps_taken) is some(warning) { @warnings.push(warning) }
}

fn Machine.transfer(edit self, from: Needle, expected: Needle?) {
  opposite = from.opposite(@offset, @width)
  if expected is some(named) and opposite != named {
    @warnings.push(Warning {
      step: @steps_taken,
      subject: @loops.on(from).last(),
      problem: :not_opposite(from, named, opposite),
    })

    return
  }

  to = opposite else return @drop(from, :nothing_opposite)
  if @loops.on(from).is_empty() { return }
  for id in @loops.on(from) { @stitches[id].moves.push(Move { step: @steps_taken, to }) }
  @loops.hand_over(from, to)
  if overload(@loops, to, @limits, @steps_taken) is some(warning) { @warnings.push(warning) }
}

fn Machine.drop(edit self, needle: Needle, cause: DropCause) {
  held = @loops.on(needle).size
  lost = @loops.drop(needle)
  subject = lost.first() else return
  for id in lost { @stitches[id].dropped_at = @steps_taken }
  @warnings.push(Warning {
    step: @steps_taken,
    subject,
    problem: :dropped(needle, cause, held, lost),
  })
}

fn overload(loops: Loops, needle: Needle, limits: Limits, step: Size) -> Warning? {
  hook = loops.on(needle)
  if hook.size <= limits.loops { return none }
  Warning { step, subject: hook.last(), problem: :overloaded(needle, hook.size) }
}
