import ./needles { back, front }

test "a knit holds all that was on the needle, and a tuck releases nothing" {
  var loops = Loops.new()
  first = loops.knit(front(1))
  tucked = loops.tuck(front(1))
  expect loops.on(front(1)) == [first, tucked]

  top = loops.knit(front(1))
  expect loops.on(front(1)) == [top] and loops.below[top] == [first, tucked]
  expect loops.places == [:held_by(top), :held_by(top), :on(front(1))]
}

test "loops that are handed over join those that are already there" {
  var loops = Loops.new()
  moved = loops.knit(front(1))
  waiting = loops.knit(back(1))
  loops.hand_over(front(1), back(1))
  expect loops.on(front(1)).is_empty() and loops.on(back(1)) == [waiting, moved]
  expect loops.places[moved] == :on(back(1))
}

test "a dropped loop runs down every branch below it, and nowhere else" {
  var loops = Loops.new()
  left = loops.knit(front(1))
  right = loops.knit(back(1))
  neighbor = loops.knit(front(2))
  loops.hand_over(back(1), front(1))
  joined = loops.knit(front(1))
  top = loops.knit(front(1))

  expect loops.drop(front(1)) == [top, joined, left, right]
  expect loops.on(front(1)).is_empty() and loops.places[neighbor] == :on(front(2))
  expect loops.places.count(place => place == :dropped) == 4
}

test "an empty needle drops nothing" {
  var loops = Loops.new()
  expect loops.drop(front(1)).is_empty()
}
