// An extent is a stretch of positions along the machine, such as the fabric's or a pass's.

// Both ends are included.
pub data Extent { left: Int, right: Int }

pub fn Extent.at(position: Int) -> Extent { Extent { left: position, right: position } }

pub fn Extent.covers(self, position: Int) -> Bool { @left <= position <= @right }

// Whether a position is between the ends, and at neither.
pub fn Extent.surrounds(self, position: Int) -> Bool { @left < position < @right }

pub fn Extent.widened_to(self, position: Int) -> Extent {
  Extent { left: min(@left, position), right: max(@right, position) }
}
