// Whether the mark allows a crop that shows all, some and none of a box.
fn verdicts(mark: Mark) -> List<Bool> {
  box = MarkedBox { name: "Tower", mark, area: Rect { x: 10, y: 0, width: 10, height: 10 } }
  [20, 19, 10].map(width => box.allows(Rect { x: 0, y: 0, width, height: 10 }))
}

expect verdicts(:keep) == [true, false, false]
expect verdicts(:leave_out) == [false, false, true]
expect verdicts(:whole) == [true, false, true]
expect verdicts(:trim) == [true, true, false]

test "a trimmed box's middle pixel is rounded down" {
  area = Rect { x: 10, y: 20, width: each(4, 5), height: each(6, 7) }
  box = MarkedBox { name: "Library", mark: :trim, area }
  (x, y) = (each(11..=13), each(22..=24))
  expect box.allows(Rect { x, y, width: 1, height: 1 }) == ((x, y) == (12, 23))
}
