// The machine can only hand loops across. So a shift hands its loops to empty needles on the other
// bed, racks, hands them back, and racks to where it began.
part shift_rules

import ./loops { LoopId, Place, hangs_from }
import ./machine { Machine, loses, stepped }
import ./needles { Bed, Needle, Number, Offset }
import ./program { Action, Step }

// How far a shift may rack to find room for its loops. Much further would tear the fabric.
const max_detour = 4

// Moves the loops of some needles of one bed this far toward its higher numbers.
pub data Shift { bed: Bed, numbers: List<Number>, distance: Int }

fn Shift.fits(self, width: Number) -> Bool {
  @numbers.all(number => number <= width and 1 <= number + @distance <= width)
}

// How far the back bed has to move while the loops are across.
fn Shift.travel(self) -> Int {
  if @bed is :front { @distance } else { -@distance }
}

// All that a shift's steps depend on. It follows a program as that's read.
pub type Occupancy {
  pub readonly width: Number,
  pub readonly offset: Offset = 0,
  // The needles that hold loops.
  loaded: Set<Needle> = Set(),
}

pub fn Occupancy.new(width: Number) -> Occupancy { Occupancy { width } }

pub fn Occupancy.follow(edit self, action: Action) {
  claim @width == old @width and @offset == if action is :rack(to) { to } else { old @offset }
  claim every needle: Needle { @loaded.has(needle) == holds_after(action, needle, old self) }

  match action {
    :knit(needle, _) | :tuck(needle, _) => @loaded.add(needle)
    :transfer(from, expected) => {
      opposite = from.opposite(@offset, @width)
      if not @loaded.has(from) or (expected is not none and expected != opposite) { return }
      @loaded.swap_remove(from)
      if opposite is some(to) { @loaded.add(to) }
    }
    :drop(needle) => @loaded.swap_remove(needle)
    :rack(offset) => @offset = offset
    :cut(_) | :refuse_shift(_) => {}
  }
}

// Returns the steps of a shift's pass. There's always at least one.
pub fn Occupancy.plan(self, shift: Shift) -> List<Action> {
  require shift.fits(@width)
  claim not result.is_empty()
  claim @racks_only_nearby(result, shift)
  claim if @has_room_nearby(shift) {
    @is_route(result, shift, @offset)
  } else {
    result is [:refuse_shift(_)]
  }

  sources = @sources(shift)
  if sources.is_empty() { return [:rack(@offset)] }

  blocked = sources.first_where(needle => not @can_cross(needle, @offset))
    else return @route(shift, @offset)
  start = @nearest_room(shift) else return [:refuse_shift(blocked)]
  steps = @route(shift, start)
  proof racks_first(self, shift, start, steps)
  [Action.rack(start)] + steps
}

// Those of a shift's needles that hold loops.
fn Occupancy.sources(self, shift: Shift) -> List<Needle> {
  claim @are_sources(result, shift)

  named = shift.numbers.map(number => Needle { bed: shift.bed, number })
  named.filter(needle => @loaded.has(needle))
}

// A shift's steps, once the bed is at an offset that has room for it.
fn Occupancy.route(self, shift: Shift, start: Offset) -> List<Action> {
  proved require shift.fits(@width) and @has_room(shift, start)
  claim @is_route(result, shift, start) and not result.is_empty()

  sources = @sources(shift)
  stops = sources.map(needle => needle.opposite(start, @width) else panic("there's room"))
  end: Offset = start + shift.travel()
  steps = transfers(sources) + [:rack(end)] + transfers(stops) + [:rack(@offset)]
  prove every place: Place { @delivers(Spot { place, offset: start }, steps, shift) } by {
    goes_there_and_back(self, shift, sources, stops, Spot { place, offset: start }, end)
  }

  steps
}

// The nearest other offset that has room for a shift, if one is near enough. Of two, it's the one
// from which the bed travels back toward where it is now.
fn Occupancy.nearest_room(self, shift: Shift) -> Offset? {
  claim if result is some(offset) { is_nearby(offset, @offset) and @has_room(shift, offset) }
  claim if result is none {
    every offset: Offset {
      if offset != @offset and is_nearby(offset, @offset) { not @has_room(shift, offset) }
    }
  }

  sources = @sources(shift)
  forward = if shift.travel() > 0 { 1 } else { -1 }
  for gap in 1..max_detour + 1 {
    invariant every offset: Offset {
      if 0 < (offset - @offset).abs() < gap { not @has_room(shift, offset) }
    }

    for side in [-forward, forward] {
      offset = Offset.of(@offset + side * gap) else continue
      if sources.all(needle => @can_cross(needle, offset)) { return offset }
    }
  }

  none
}

// Loops that joined others on the far bed would bring those back with them.
fn Occupancy.can_cross(self, from: Needle, offset: Offset) -> Bool {
  from.opposite(offset, @width) is some(to) and not @loaded.has(to)
}

fn transfers(sources: [Needle]) -> List<Action> { sources.map(from => Action.transfer(from, none)) }
