// What can go wrong on the machine.
import ./loops { LoopId }
import ./needles { Needle }

// The user's limits. Anything over one is flagged.
pub data Limits {
  // Needle spaces of yarn between one loop and the next.
  span: Size = 4,
  // Loops on one needle.
  loops: Size = 3,
  // Passes that miss one loop.
  misses: Size = 6,
}

pub type DropCause = let_go | nothing_opposite
pub type SpanCause = laid | racked

pub type Problem =
  // `lost` has the `count` loops that were on the needle, and then those that ran below them.
  | dropped(Needle, cause: DropCause, count: Size, lost: List<LoopId>)
  // The loop is the warning's subject.
  | fastened_off(Needle)
  | not_opposite(from: Needle, expected: Needle, opposite: Needle?)
  // A shift moved nothing. `opposite` is the needle that's in the way, if there is one.
  | shift_refused(Needle, opposite: Needle?)
  | overloaded(Needle, count: Size)
  // `emptied_at` is the step that took the needle's last loops, or none if it was unused. A
  // shift's loops may have passed through it either way, and they don't count.
  | hole(Needle, emptied_at: Size?)
  // A needle that's marked as an eyelet already had `count` loops.
  | no_eyelet(Needle, count: Size)
  // The step that emptied a marked needle handed its loops to an empty one, where they've stayed.
  | unfinished_eyelet(Needle, emptied_at: Size, left_on: Needle)
  // The user's "Held loop". It's the warning's subject, and `since` is the step that put it on this
  // needle.
  | overdue(Needle, misses: Size, since: Size)
  // The span that ends at the loop `to`. `ends` are the needles that it was measured between, with
  // its earlier loop's first.
  | long_span(to: LoopId, length: Size, cause: SpanCause, ends: (Needle, Needle))

// Whether it's about a hole or an eyelet.
pub fn Problem.is_opening_fault(self) -> Bool {
  self is :hole(_, _) | :no_eyelet(_, _) | :unfinished_eyelet(_, _, _)
}

// `step` is a position in the program's steps. `subject` is the loop to look at, if there is one.
pub data Warning { step: Size, subject: LoopId?, problem: Problem }

pub spec fn reports_drop(warnings: [Warning], id: Int) -> Bool {
  any warning in warnings { warning.problem is :dropped(_, _, _, lost) and lost.has(id) }
}

pub spec fn reports_fastening(warnings: [Warning], id: Int) -> Bool {
  any warning in warnings {
    warning.problem is :fastened_off(_) and warning.subject == id
  }
}

pub spec fn reports_overload(warnings: [Warning], needle: Needle, count: Int) -> Bool {
  any warning in warnings {
    warning.problem is :overloaded(at, n) and at == needle and n == count
  }
}

pub spec fn reports_span(warnings: [Warning], id: Int, length: Int) -> Bool {
  any warning in warnings {
    warning.problem is :long_span(to, n, _, _) and to == id and n == length
  }
}

pub spec fn reports_opening_fault(warnings: [Warning]) -> Bool {
  any warning in warnings {
    warning.problem is :hole(_, _) | :no_eyelet(_, _) | :unfinished_eyelet(_, _, _)
  }
}

pub spec fn reports_overdue_loop(warnings: [Warning], needle: Needle) -> Bool {
  any warning in warnings { warning.problem is :overdue(at, _, _) and at == needle }
}
