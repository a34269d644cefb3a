// The machine can only hand loops across. So a shift hands its loops to empty needles on the other
// bed, racks, hands them back, and racks to where it began.
import ./needles { Bed, Needle, Number, Offset }
import ./program { Action }

// Moves the loops of some needles of one bed this far toward its higher numbers.
pub data Shift { bed: Bed, numbers: List<Number>, distance: Int }

// All that a shift's steps depend on. It follows a program as that's read.
pub type Occupancy {
  pub readonly width: Number,
  pub readonly offset: Offset = 0,
  // The needles that hold loops.
  loaded: Set<Needle> = Set(),
}

pub fn Occupancy.new(width: Number) -> Occupancy { Occupancy { width } }

pub fn Occupancy.follow(edit self, action: Action) {
  match action {
    :knit(needle, _) | :tuck(needle, _) => @loaded.add(needle)
    :transfer(from, expected) => {
      opposite = from.opposite(@offset, @width)
      if not @loaded.has(from) or (expected is not none and expected != opposite) { return }
      @loaded.swap_remove(from)
      if opposite is some(to) { @loaded.add(to) }
    }
    :drop(needle) => @loaded.swap_remove(needle)
    :rack(offset) => @offset = offset
    :cut(_) | :refuse_shift(_) => {}
  }
}

// Returns the steps of a shift's pass. There's always at least one.
pub fn Occupancy.plan(self, shift: Shift) -> List<Action> {
  require shift.numbers.all(number => 1 <= number + shift.distance <= @width)

  named = shift.numbers.map(number => Needle { bed: shift.bed, number })
  sources = named.filter(needle => @loaded.has(needle))
  if sources.is_empty() { return [:rack(@offset)] }

  travel = if shift.bed is :front { shift.distance } else { -shift.distance }
  blocked = sources.first_where(needle => not @can_cross(needle, @offset))
    else return @route(sources, @offset, travel)
  start = @nearest_room(sources, travel) else return [:refuse_shift(blocked)]
  [Action.rack(start)] + @route(sources, start, travel)
}

// The steps that follow once the bed is at `start`. The back bed then has to go `travel` further.
fn Occupancy.route(self, sources: [Needle], start: Offset, travel: Int) -> List<Action> {
  stops = sources.filter_map(needle => needle.opposite(start, @width))
  transfers(sources) + [:rack(start + travel)] + transfers(stops) + [:rack(@offset)]
}

// The nearest other offset at which all of these needles' loops can cross. Of two, it's the one
// from which the bed travels back toward where it is now.
fn Occupancy.nearest_room(self, sources: [Needle], travel: Int) -> Offset? {
  for gap in 1..2 * @width {
    for side in [-travel.sign(), travel.sign()] {
      offset = Offset.of(@offset + side * gap) else continue
      if sources.all(needle => @can_cross(needle, offset)) { return offset }
    }
  }

  none
}

// Loops that joined others on the far bed would bring those back with them.
fn Occupancy.can_cross(self, from: Needle, offset: Offset) -> Bool {
  from.opposite(offset, @width) is some(to) and not @loaded.has(to)
}

fn transfers(sources: [Needle]) -> List<Action> { sources.map(from => Action.transfer(from, none)) }
