// The two beds, and which needles face each other.

// The widest bed that the machine is built with.
pub const max_needles = 9999

// Needles are numbered from the left on both beds.
pub type Number = Int where 1 <= it <= max_needles

// How many needle spaces the back bed has been racked to the right.
pub type Offset = Int where -max_needles <= it <= max_needles

pub table Bed | letter: Str {
  front       | "f"
  back        | "b"
}

pub data Needle { bed: Bed, number: Number }

pub fn Needle.name(self) -> Text { "{@bed.letter}{@number}" }

// Where the needle is along the machine. The front bed never moves, so its numbers are the scale.
pub fn Needle.position(self, offset: Offset) -> Int {
  match @bed {
    :front => @number
    :back => @number + offset
  }
}

pub fn Needle.distance(self, other: Needle, offset: Offset) -> Size {
  (@position(offset) - other.position(offset)).abs()
}

pub spec fn are_facing(one: Needle, other: Needle, offset: Int) -> Bool {
  (one.bed is :front and other.bed is :back and one.number == other.number + offset)
    or (one.bed is :back and other.bed is :front and other.number == one.number + offset)
}

// Returns none if the other bed, which has `width` needles, ends before it gets here.
pub fn Needle.opposite(self, offset: Offset, width: Number) -> Needle? {
  claim every other: Needle {
    (result == other) == (are_facing(self, other, offset) and other.number <= width)
  }

  at(if @bed is :front { :back } else { :front }, @position(offset), offset, width)
}

// The needle that a bed has at this position, if it reaches there.
pub fn at(bed: Bed, position: Int, offset: Offset, width: Number) -> Needle? {
  number = if bed is :back { position - offset } else { position }
  if 1 <= number <= width { Needle { bed, number } } else { none }
}

pub fn front(number: Number) -> Needle { Needle { bed: :front, number } }
pub fn back(number: Number) -> Needle { Needle { bed: :back, number } }
