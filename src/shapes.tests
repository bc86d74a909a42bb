import random
import ./model { box, rect }

const campus = Dimensions { width: 6000, height: 4000 }

const tile = Shape {
  name: "Tile",
  ratio: Ratio { width: 1, height: 1 },
  headline: Share { width: 50, height: 10 },
}

test "a suggestion keeps room for the headline" {
  expect tile.outcome(campus, [box(:keep, 2500, 0, 1000, 4000)])
    == :suggested(Framing { crop: rect(500, 0, 4000, 4000), headline: rect(500, 1800, 2000, 400) })
}

test "if no crop has room for the headline, the largest is suggested without one" {
  expect tile.outcome(campus, [box(:keep, 1000, 100, 4000, 3800)])
    == :suggested(Framing { crop: rect(1000, 0, 4000, 4000), headline: none })
}

test "a pinned crop stays, whatever it cuts, and still gets a headline" {
  pinned = Shape { ..tile, pin: rect(0, 0, 1000, 1000) }
  expect pinned.outcome(campus, [box(:whole, 0, 500, 2000, 2000)])
    == :pinned(Framing { crop: rect(0, 0, 1000, 1000), headline: rect(250, 200, 500, 100) })
}

test "a box is blamed only if the photograph is large enough" {
  too_wide = box(:keep, 0, 0, 4001, 10)
  expect tile.outcome(campus, [too_wide]) == :blocked([too_wide])
  expect Shape { ..tile, ratio: Ratio { width: 6001, height: 2 } }.outcome(campus, [too_wide])
    == :photo_too_small
}

test "boxes are named until those that are left allow a crop" {
  (west, east) = (box(:keep, 0, 0, 4001, 10), box(:keep, 1999, 3000, 4001, 10))
  dean = box(:whole, 3000, 2000, 10, 10)
  expect tile.outcome(campus, [west, dean, east]) == :blocked([west, east])
  expect tile.outcome(campus, [dean]) is :suggested(_)
}

const usual_tile = Shape { ..tile, headline: Share { width: 60, height: 15 } }

fn suggested(crop: Rect, headline: Rect?) -> Outcome { :suggested(Framing { crop, headline }) }

test "a scrap of the margin or the sky isn't suggested for its room" {
  expect usual_tile.outcome(campus, [box(:whole, 1000, 500, 4000, 3000)])
    == suggested(rect(1000, 0, 4000, 4000), none)

  card = Shape {
    name: "Card",
    ratio: Ratio { width: 3, height: 2 },
    headline: Share { width: 35, height: 30 },
  }

  expect card.outcome(campus, [box(:whole, 0, 100, 6000, 3900)])
    == suggested(rect(0, 0, 6000, 4000), none)
}

test "exactly three quarters of the width is enough, and a pixel less isn't" {
  photo = Dimensions { width: 7000, height: 4000 }
  expect usual_tile.outcome(photo, [box(:whole, 3000, 0, 4000, 4000)])
    == suggested(rect(0, 500, 3000, 3000), rect(600, 1775, 1800, 450))
  expect usual_tile.outcome(photo, [box(:whole, 2999, 0, 4000, 4000)])
    == suggested(rect(2999, 0, 4000, 4000), none)
}

test "three quarters of the width isn't rounded down" {
  photo = Dimensions { width: 7001, height: 4001 }
  expect usual_tile.outcome(photo, [box(:whole, 3000, 0, 4001, 4001)])
    == suggested(rect(3000, 0, 4001, 4001), none)
}

test "a small crop is still suggested if the boxes leave no other" {
  walls = [box(:leave_out, 0, 0, 2900, 4000), box(:leave_out, 3100, 0, 2900, 4000)]
  expect usual_tile.outcome(campus, walls)
    == suggested(rect(2900, 1900, 200, 200), rect(2940, 1985, 120, 30))
}

test "a headline costs a crop just what trying every rectangle says it may" (seed: u64) {
  var rng = random.new(seed)
  photo = model.any_photo(edit rng)
  (ratio, share, all) = (
    model.any_ratio(edit rng),
    model.any_share(edit rng),
    model.any_boxes_of_a_shape(edit rng, photo),
  )
  outcome = Shape { name: "Any", ratio, headline: share }.outcome(photo, all)
  if model.width_with_room(photo, ratio, share, all) is some(width) {
    expect outcome is :suggested(framing)
      and framing.crop.width == width
      and framing.crop == best_crop_with_room(photo, ratio, all, share)
      and framing.headline is not none
  } else {
    expect outcome == Shape { name: "Any", ratio }.outcome(photo, all)
  }
}

test "an exception does for its shape just what the box's own mark would" (seed: u64) {
  var rng = random.new(seed)
  photo = model.any_photo(edit rng)
  (ratio, share, all) =
    (model.any_ratio(edit rng), model.any_share(edit rng), model.any_boxes(edit rng, photo))
  (plain, exceptions) =
    (Shape { name: "Any", ratio, headline: share }, model.any_exceptions(edit rng, all))
  expect Shape { ..plain, exceptions }.outcome(photo, all)
    == plain.outcome(photo, model.as_marked(all, exceptions))
}
