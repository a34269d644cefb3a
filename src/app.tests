import ./generated { Draft }
import ./swatches { program_of }

fn knitted(take whole: Program) -> App {
  var app = App.new("test.knit", whole, Limits {})
  app.timeline.seek(app.timeline.program.steps.size)
  app
}

// The pass and the needle that made the stitch under the cursor.
fn App.spot(self) -> Text {
  stitch = @timeline.now.stitches[@pointed() else return "nowhere"]
  "{@timeline.pass_number(stitch.made_at)} {stitch.needle.name()}"
}

test "left and right don't depend on the way that the row was knitted" {
  var app = knitted(program_of("needles 9; {each("<", ">")} A knit f1-3 b2"))
  app.move_across(1)
  app.move_across(-10)
  expect app.spot() == "1 f1"
  app.move_across(2)
  expect app.spot() == "1 b2"
  app.move_across(10)
  expect app.spot() == "1 f3"
}

test "the cursor comes back to its wale after a short row" {
  var app = knitted(program_of("needles 9; > A knit f1-4; < B knit f1; > A knit f1-4"))
  app.move_up(1)
  app.move_up(-1)
  expect app.spot() == "2 f1"
  app.move_up(-10)
  expect app.spot() == "1 f4"
}

test "a loop can be followed through a transfer" {
  var app =
    knitted(program_of("needles 9; > A knit f1; transfer f1; rack 1; transfer b1; > A knit f2"))
  app.move_up(1)
  for _ in 0..2 { app.follow_down() }
  expect app.spot() == "1 f1"
  for _ in 0..2 { app.follow_up() }
  expect app.spot() == "5 f2"
}

test "there's no cursor on a stitch that hasn't been made" {
  var app = knitted(program_of("needles 9; > A knit f1"))
  app.move_up(1)
  app.timeline.seek(0)
  expect app.spot() == "nowhere"
  app.move_across(1)
  expect app.spot() == "nowhere"
}

test "selecting a stitch jumps to the pass that made it" (draft: Draft, choice: u16) {
  whole = draft.program(20)
  makers = whole.steps.filter(step => step.action is :knit(_, _) | :tuck(_, _))
  id = Int(choice) % makers.size

  var app = knitted(whole)
  app.select(id)
  expect app.timeline.latest_step() == makers[id] and app.pointed() == id
  expect app.timeline.now.stitches.size == id + 1

  app.go_back()
  expect app.timeline.now == app.timeline.finished
}

test "each warning of one step is visited in turn" {
  var app = knitted(program_of("needles 9; > A knit f1-2 b1-2; rack 7"))
  expect app.timeline.finished.warnings.size == 3
  for index in [0, 1, 2, 0] {
    app.next_warning()
    expect app.current_warning() == index and app.pointed() == index + 1
  }
}

test "a fault begins where its needle was emptied" (draft: Draft) {
  whole = draft.program(15)
  finished = knitted(whole)
  for id, stitch in finished.timeline.now.stitches {
    var app = copy finished
    app.point_at(id)
    is_faulty = stitch.dropped_at is not none or stitch.opening_began_at is not none
    expect (app.origin() is not none) == is_faulty
    found = app.origin() else continue
    if found.step == stitch.made_at { continue }

    app.visit_origin()
    needle = whole.steps[found.step].action.needle() else panic("a fault begins at a needle")
    expect app.timeline.now.loops.on(needle).is_empty() and app.pointed() == found.subject
    app.timeline.previous_step()
    expect app.timeline.now.loops.on(needle).has(found.subject)
  }
}

test "a reload keeps the limits, and the pass if it's still there" {
  var app = knitted(program_of("needles 9; > A knit f1; < A knit f1"))
  app.set_limits(Limits { span: 8 })
  app.move_up(1)
  app.reload(program_of("needles 9; > A knit f1-9; < A knit f1-9; > A knit f1-9"))
  expect app.timeline.now.steps_taken == 18 and app.timeline.now.limits.span == 8
  expect app.spot() == "nowhere"

  app.reload(program_of("needles 2; rack 1"))
  expect app.timeline.now == app.timeline.finished
}
