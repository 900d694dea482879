import ./samples { rect }

test "rectangles overlap only if they share some area" {
  square = rect(0, 0, 10, 10)
  expect square.overlaps(each(square, rect(9, 9, 20, 20), rect(4, 4, 5, 5), rect(4, -5, 5, 15)))
  expect not square.overlaps(each(rect(10, 0, 20, 10), rect(0, -5, 10, 0), rect(10, 10, 11, 11)))
}

test "a rectangle contains another up to its very edge" {
  square = rect(0, 0, 10, 10)
  expect square.contains(square)
  expect not square.contains(
    each(rect(-1, 0, 5, 5), rect(0, -1, 5, 5), rect(5, 5, 11, 10), rect(5, 5, 10, 11))
  )
}
