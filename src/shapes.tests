import ./model { box, rect }

const campus = Dimensions { width: 6000, height: 4000 }

const tile = Shape {
  name: "Tile",
  ratio: Ratio { width: 1, height: 1 },
  headline: Share { width: 50, height: 10 },
}

test "a suggestion keeps room for the headline" {
  expect tile.outcome(campus, [box(:keep, 2500, 0, 1000, 4000)])
    == :suggested(Framing { crop: rect(500, 0, 4000, 4000), headline: rect(500, 1800, 2000, 400) })
}

test "if no crop has room for the headline, the largest is suggested without one" {
  expect tile.outcome(campus, [box(:keep, 1000, 100, 4000, 3800)])
    == :suggested(Framing { crop: rect(1000, 0, 4000, 4000), headline: none })
}

test "a pinned crop stays, whatever it cuts, and still gets a headline" {
  pinned = Shape { ..tile, pin: rect(0, 0, 1000, 1000) }
  expect pinned.outcome(campus, [box(:whole, 0, 500, 2000, 2000)])
    == :pinned(Framing { crop: rect(0, 0, 1000, 1000), headline: rect(250, 200, 500, 100) })
}

test "a box is blamed only if the photograph is large enough" {
  too_wide = box(:keep, 0, 0, 4001, 10)
  expect tile.outcome(campus, [too_wide]) == :blocked([too_wide])
  expect Shape { ..tile, ratio: Ratio { width: 6001, height: 2 } }.outcome(campus, [too_wide])
    == :photo_too_small
}

test "boxes are named until those that are left allow a crop" {
  (west, east) = (box(:keep, 0, 0, 4001, 10), box(:keep, 1999, 3000, 4001, 10))
  dean = box(:whole, 3000, 2000, 10, 10)
  expect tile.outcome(campus, [west, dean, east]) == :blocked([west, east])
  expect tile.outcome(campus, [dean]) is :suggested(_)
}
