import ./model { rect }

const campus = Dimensions { width: 6000, height: 4000 }

test "steps are round numbers that suit the photograph" {
  expect Pace.all.map(pace => step_size(campus, pace)) == [100, 10, 1]
  expect Pace.all.map(pace => step_size(Dimensions { width: 1080, height: 1920 }, pace))
    == [20, 2, 1]
  expect Pace.all.map(pace => step_size(Dimensions { width: 3, height: 2 }, pace)) == [1, 1, 1]
}

test "a move stops at the edge" {
  expect moved(rect(30, 3000, 500, 950), :left, 100, campus) == rect(0, 3000, 500, 950)
  expect moved(rect(30, 3000, 500, 950), :down, 100, campus) == rect(30, 3050, 500, 950)
  expect moved(rect(30, 3000, 500, 950), :up, 100, campus) == rect(30, 2900, 500, 950)
}

test "a stretch stops at the edge, and at one pixel" {
  expect stretched(rect(30, 3000, 50, 950), :left, 100, campus) == rect(30, 3000, 1, 950)
  expect stretched(rect(30, 3000, 50, 950), :right, 100, campus) == rect(30, 3000, 150, 950)
  expect stretched(rect(30, 3000, 50, 950), :down, 100, campus) == rect(30, 3000, 50, 1000)
}

test "a crop zooms about its middle, from one unit to the largest that fits" {
  wide = Ratio { width: 32, height: 18 }
  expect zoomed(rect(1000, 1000, 1600, 900), wide, :right, 100, campus) == rect(952, 973, 1696, 954)
  expect zoomed(rect(1000, 1000, 1600, 900), wide, :up, 1, campus) == rect(1008, 1004, 1584, 891)
  expect zoomed(rect(0, 0, 32, 18), wide, :left, 100, campus) == rect(8, 4, 16, 9)
  expect zoomed(rect(0, 0, 5984, 3366), wide, :down, 100, campus) == rect(0, 0, 6000, 3375)
}
