// The history of each loop: how it was made, and what has become of it.
import ./loops { LoopId }
import ./needles { Needle }
import ./program { Action, Yarn }

pub data Move { step: Size, to: Needle }

// The history of one loop. Times are positions in the program's steps.
pub data Stitch {
  made_at: Size,
  needle: Needle,
  // Where that needle was along the machine when it made the loop.
  position: Int,
  yarn: Yarn,
  is_tuck: Bool,
  // If there's a hole or an eyelet under the loop, the step where that began.
  opening_began_at: Size? = none,
  // Whether that opening was meant, and has formed as it should.
  is_eyelet: Bool = false,
  moves: List<Move> = [],
  // The loop that was drawn through this one. It stays set if both are dropped later.
  holder: LoopId? = none,
  // The loop that its yarn goes on to.
  next: LoopId? = none,
  dropped_at: Size? = none,
  fastened_at: Size? = none,
}

pub fn Stitch.last_needle(self) -> Needle { @moves.last()?.to else @needle }

// The step that last handed the loop over, or else made it.
pub fn Stitch.arrived_at(self) -> Size { @moves.last()?.step else @made_at }

pub spec fn Stitch.action(self) -> Action {
  if @is_tuck { :tuck(@needle, @yarn) } else { :knit(@needle, @yarn) }
}
