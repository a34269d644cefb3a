import ./generated { Draft }
import ./loops { Place }
import ./machine { Machine }
import ./swatches { actions_of }
import ./warnings { Limits }

test "a shift takes the steps that she'd have written out" {
  (before, shift, written_out) = each(
    ("> A knit f1-6", "shift 1 f4 f1", "transfer f4 f1; rack 1; transfer b4 b1; rack 0"),
    ("> A knit b1-6; rack 1", "shift +2 b3", "transfer b3; rack -1; transfer f4; rack 1"),
    // An empty needle is left out, so the loop that it faces stays where it is.
    ("> A knit f1 b2", "shift 1 f1-2", "transfer f1; rack 1; transfer b1; rack 0"),
    ("> A knit f1 b2; rack 2", "shift 3 f2-3", "rack 2"),
  )
  expect actions_of("needles 6; {before}; {shift}")
    == actions_of("needles 6; {before}; {written_out}")
}

test "a shift first racks to the nearest offset that has room, if this one has none" {
  (before, shift, written_out) = each(
    ("> A knit f1; rack 1", "shift 1 f1", "rack 0; transfer f1; rack 1; transfer b1; rack 1"),
    ("> A knit f1; rack 4", "shift 5 f1", "rack 0; transfer f1; rack 5; transfer b1; rack 4"),
    ("> A knit f3 b3-4", "shift 1 f3", "rack 1; transfer f3; rack 2; transfer b2; rack 0"),
    // Both neighbors of the needle in the way are empty.
    ("> A knit f3 b3", "shift 1 f3", "rack -1; transfer f3; rack 0; transfer b4; rack 0"),
    ("> A knit f3 b3", "shift -1 f3", "rack 1; transfer f3; rack 0; transfer b2; rack 0"),
    ("> A knit f3 b3", "shift 1 b3", "rack 1; transfer b3; rack 0; transfer f4; rack 0"),
    // The only room is at the far end of the other bed.
    (
      "> A knit f1 b1-5; rack -1",
      "shift 1 f1",
      "rack -5; transfer f1; rack -4; transfer b6; rack -1",
    ),
  )
  expect actions_of("needles 6; {before}; {shift}")
    == actions_of("needles 6; {before}; {written_out}")
}

test "a shift is refused whole if no one offset has room for all of its loops" {
  expect actions_of("needles 6; > A knit f1-6 b2-6/2; shift 1 f1-2").last()
    == :refuse_shift(needles.front(2))
}

test "a shift is refused if the only room is more than 4 away" {
  passes = each(
    "> A knit f1; rack 6; shift 5 f1",
    "> A knit f1 b1-5; rack 6; shift 1 f1",
    "> A knit f1 b1-5; shift 1 f1",
  )
  expect actions_of("needles 6; {passes}").last() == :refuse_shift(needles.front(1))
}

test "a shift moves just its own loops, or is refused, and keeps the offset" (draft: Draft) {
  whole = draft.program(30)
  var now = Machine.new(whole.width, Limits {})
  for at, pass in draft.passes(30) {
    before = copy now
    for step in whole.steps[whole.passes[at].start..whole.passes[at].end] { now.apply(step) }
    :shift(distance, ranges) = pass else continue

    named = ranges.flat_map(range => range.needles())
    raised = now.warnings[before.warnings.size..].map(warning => warning.problem)
    expect now.offset == before.offset and now.misses.counts == before.misses.counts
    sources = named.filter(needle => not before.loops.on(needle).is_empty())
    nearby = List.filled_by(9, i => before.offset - 4 + i).filter_map(offset => Offset.of(offset))
    has_room = nearby.any(offset => sources.all(from => {
      from.opposite(offset, whole.width) is some(to) and before.loops.on(to).is_empty()
    }))

    if not has_room {
      expect raised is [:shift_refused(_, _)] and now.loops == before.loops
      continue
    }

    expect raised.all(problem => problem is :overloaded(_, _) | :long_span(_, _, :racked, _))
    expect now.loops.places == before.loops.places.map(place => {
      if place is :on(needle) and named.has(needle) {
        Place.on(Needle { ..needle, number: needle.number + distance })
      } else {
        place
      }
    })
  }
}

// What she'd be told if the next pass laid yarn in a needle. `emptied_at` is the step that a hole
// or an eyelet there is traced to, or none if the needle was unused.
type Told { is_open: Bool, is_eyelet: Bool, emptied_at: Size?, left_on: Needle? }

fn told_of(needle: Needle, is_marked: Bool, take now: Machine) -> Told {
  (id, earlier) = (now.stitches.size, now.warnings.size)
  now.apply(Step { pass: now.steps_taken, action: :tuck(needle, :a), is_marked, ends_pass: false })
  new = now.stitches[id]
  problem = now.warnings.get(earlier)?.problem
  Told {
    is_open: new.hole_began_at is not none,
    is_eyelet: new.is_eyelet,
    emptied_at: if new.hole_began_at == new.made_at { none } else { new.hole_began_at },
    left_on: if problem is some(:unfinished_eyelet(_, _, there)) { there } else { none },
  }
}

test "a shift doesn't change what she's told of a needle that it passes through" (draft: Draft) {
  whole = draft.program(30)
  var now = Machine.new(whole.width, Limits {})
  for at, pass in draft.passes(30) {
    before = copy now
    steps = whole.steps[whole.passes[at].start..whole.passes[at].end]
    for step in steps { now.apply(step) }
    :shift(_, ranges) = pass else continue

    named = ranges.flat_map(range => range.needles())
    for needle in steps.filter_map(step => step.action.needle()) {
      if named.has(needle) { continue }
      for is_marked in [false, true] {
        (was, told) = (told_of(needle, is_marked, before), told_of(needle, is_marked, now))

        // The shift may have moved the fabric's edge past the needle.
        if was.is_open and told.is_open { expect told.emptied_at == was.emptied_at }

        // It finishes an eyelet if it moves the very stitch that was left behind.
        if was.left_on is some(there) and named.has(there) {
          expect told.is_eyelet
        } else {
          expect told.is_eyelet == was.is_eyelet and told.left_on == was.left_on
        }
      }
    }
  }
}
