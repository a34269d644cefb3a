test "racking to the right brings a lower back needle opposite" {
  expect front(3).opposite(0, 8) == back(3)
  expect front(3).opposite(1, 8) == back(2) and back(2).opposite(1, 8) == front(3)
  expect front(3).opposite(-2, 8) == back(5)
}

test "a needle past the end of the other bed has none opposite" {
  expect front(1).opposite(1, 8) is none and back(8).opposite(1, 8) is none
  expect front(8).opposite(1, 8) == back(7)
}

test "needles that face each other are at the same position" (needle: Needle, offset: Offset) {
  if needle.opposite(offset, max_needles) is some(other) {
    expect other.bed != needle.bed and other.position(offset) == needle.position(offset)
  }
}
