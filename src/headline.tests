import random
import ./model { box, rect }

const banner = Rect { x: 100, y: 100, width: 900, height: 300 }
const third = Share { width: 30, height: 20 }

test "with no boxes, the headline goes in the middle" {
  expect quiet_spot(banner, third, []) == rect(415, 220, 270, 60)
}

test "the headline goes in the middle of the wider gap" {
  expect quiet_spot(banner, third, [box(:keep, 400, 100, 130, 300)]) == rect(630, 220, 270, 60)
}

test "a gap that's just large enough will do, and one a pixel smaller won't" {
  expect quiet_spot(banner, third, [box(:whole, 370, 100, 630, 300)]) == rect(100, 220, 270, 60)
  expect quiet_spot(banner, third, [box(:whole, 369, 100, 631, 300)]) is none
}

// How many pixels the spot could grow on every side, and still be in the crop and clear of boxes.
fn margin(spot: Rect, crop: Rect, all: [MarkedBox]) -> Int {
  var least = min(
    min(spot.x - crop.x, crop.x + crop.width - spot.x - spot.width),
    min(spot.y - crop.y, crop.y + crop.height - spot.y - spot.height),
  )
  for each in all {
    across = max(each.area.x - spot.x - spot.width, spot.x - each.area.x - each.area.width)
    down = max(each.area.y - spot.y - spot.height, spot.y - each.area.y - each.area.height)
    least = min(least, max(across, down))
  }

  least
}

test "no quiet spot has a wider margin than the one that's chosen" (seed: u64) {
  var rng = random.new(seed)
  photo = model.any_photo(edit rng)
  (crop, share, all) =
    (photo.bounds(), model.any_share(edit rng), model.any_boxes_of_a_shape(edit rng, photo))
  spots = model.quiet_spots(crop, share, all)
  chosen = quiet_spot(crop, share, all)
  expect chosen.map(spot => margin(spot, crop, all))
    == spots.map(spot => margin(spot, crop, all)).max()
  if chosen is some(spot) { expect spots.has(spot) }
}

test "a gap can be widened across the largest photograph" {
  expect 2 * first_widening > geometry.max_length
}
