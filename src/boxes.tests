// Whether the mark allows a crop that shows all, some and none of a box.
fn verdicts(mark: Mark) -> List<Bool> {
  box = MarkedBox { name: "Tower", mark, area: Rect { x: 10, y: 0, width: 10, height: 10 } }
  [20, 19, 10].map(width => box.allows(Rect { x: 0, y: 0, width, height: 10 }))
}

expect verdicts(:keep) == [true, false, false]
expect verdicts(:leave_out) == [false, false, true]
expect verdicts(:whole) == [true, false, true]
