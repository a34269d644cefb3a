// A knitting program: passes, each made of steps that the machine takes one at a time.
import ./extents { Extent }
import ./needles { Bed, Needle, Number, Offset }

// The machine's yarn carriers.
pub type Yarn = a | b | c | d | e | f | g | h

pub fn Yarn.letter(self) -> Text { @name.upper_ascii() }

pub type Action =
  | knit(Needle, Yarn)
  | tuck(Needle, Yarn)
  // `expected` is the needle that the program says should receive the loops, if it names one.
  | transfer(Needle, expected: Needle?)
  | drop(Needle)
  | rack(Offset)
  | cut(Yarn)
  // Stands for a whole shift that can't be made, since this needle's loops can't cross.
  | refuse_shift(Needle)

pub fn Action.needle(self) -> Needle? {
  match self {
    :knit(needle, _) | :tuck(needle, _) | :transfer(needle, _) | :drop(needle) => needle
    :refuse_shift(needle) => needle
    :rack(_) | :cut(_) => none
  }
}

pub spec fn Action.yarn(self) -> Yarn? {
  match self {
    :knit(_, yarn) | :tuck(_, yarn) | :cut(yarn) => yarn
    :transfer(_, _) | :drop(_) | :rack(_) | :refuse_shift(_) => none
  }
}

pub data Step {
  // A position in the program's passes, so it counts from 0.
  pass: Size,
  action: Action,
  // Whether the pass marks this step's needle as an eyelet.
  is_marked: Bool,
  ends_pass: Bool,
  // If the pass is a shift, the bed that it moves loops along.
  shifted_bed: Bed? = none,
}

// Whether any loops that this step takes from a needle are a shift's, on their way to another.
pub fn Step.passes_through(self, needle: Needle) -> Bool {
  @shifted_bed is some(bed) and needle.bed != bed
}

// Each knit and each tuck makes one loop.
pub spec fn loops_made(steps: [Step]) -> Int {
  steps.count(step => step.action is :knit(_, _) | :tuck(_, _))
}

// A pass has the program's steps from `start` up to `end`, and always at least one.
pub data Pass { line_number: Size, text: Text, start: Size, end: Size }

// Each bed has `width` needles.
pub data Program { width: Number, passes: List<Pass> = [], steps: List<Step> = [] }

// The positions that any needle reaches during the program.
pub fn Program.reach(self) -> Extent {
  var reach = Extent { left: 1, right: @width }
  for step in @steps {
    if step.action is :rack(offset) {
      reach = reach.widened_to(1 + offset).widened_to(@width + offset)
    }
  }

  reach
}

// What one line asks of the machine.
pub data Plan {
  actions: List<Action>,
  // The needles where the pass is meant to make eyelets.
  marks: Set<Needle> = Set(),
  // If the pass is a shift, the bed that it moves loops along.
  shifted_bed: Bed? = none,
}

pub fn Program.add_pass(edit self, line_number: Size, text: Str, plan: Plan) {
  require not plan.actions.is_empty()

  start = @steps.size
  for at, action in plan.actions {
    @steps.push(Step {
      pass: @passes.size,
      action,
      is_marked: action.needle() is some(needle) and plan.marks.has(needle),
      ends_pass: at + 1 == plan.actions.size,
      shifted_bed: plan.shifted_bed,
    })
  }

  @passes.push(Pass { line_number, text, start, end: @steps.size })
}
