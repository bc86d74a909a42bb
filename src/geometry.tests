const square = Rect { x: 10, y: 10, width: 10, height: 10 }

test "rectangles that share an edge don't overlap, and those that share a pixel do" {
  expect not square.overlaps(Rect { ..square, x: each(0, 20) })
  expect not square.overlaps(Rect { ..square, y: each(0, 20) })
  expect square.overlaps(Rect { ..square, x: each(1, 19), y: each(1, 19) })
}

test "a rectangle contains itself, but not one that's a pixel larger" {
  expect square.contains(square)
  expect not square.contains(Rect { ..square, width: 11 })
  expect not square.contains(Rect { ..square, y: 9, height: 11 })
}

test "the unit of a ratio is in lowest terms" {
  expect Ratio { width: 1200, height: 630 }.unit() == Dimensions { width: 40, height: 21 }
  expect Ratio { width: 9, height: 16 }.unit() == Dimensions { width: 9, height: 16 }
  expect Ratio { width: 500, height: 500 }.unit() == Dimensions { width: 1, height: 1 }
}
