import random
import ./model { box, rect }

const campus = Dimensions { width: 6000, height: 4000 }
const square = Ratio { width: 1, height: 1 }

test "with no boxes, the crop is as large as it can be, and centered" {
  expect best_crop(campus, square, []) == rect(1000, 0, 4000, 4000)
  expect best_crop(campus, Ratio { width: 1200, height: 630 }, []) == rect(0, 425, 6000, 3150)
}

test "a crop gives up pixels to keep its proportions exact" {
  photo = Dimensions { width: 1000, height: 1000 }
  expect best_crop(photo, Ratio { width: 16, height: 9 }, []) == rect(4, 221, 992, 558)
  expect best_crop(photo, Ratio { width: 1001, height: 2 }, []) is none
}

test "the crop is centered on what's to be kept" {
  expect best_crop(campus, square, [box(:keep, 3400, 500, 600, 600)]) == rect(1700, 0, 4000, 4000)
}

test "the crop is centered on all of a box that it trims, and not on its middle pixel" {
  (library, sign) = (box(:trim, 500, 0, 4400, 600), box(:keep, 3000, 900, 100, 100))
  expect best_crop(campus, square, [library, sign]) == rect(700, 0, 4000, 4000)
}

test "a whole box is taken in or left out, whichever moves the crop less" {
  expect best_crop(campus, square, [box(:whole, 900, 0, 600, 600)]) == rect(900, 0, 4000, 4000)
  expect best_crop(campus, square, [box(:whole, 500, 0, 600, 600)]) == rect(1100, 0, 4000, 4000)
}

test "the crop moves aside to make room for the headline, and shrinks if it has to" {
  tower = box(:keep, 2500, 0, 1000, 4000)
  expect best_crop_with_room(campus, square, [tower], Share { width: 50, height: 10 })
    == rect(500, 0, 4000, 4000)

  bench = box(:keep, 1000, 500, 2000, 3500)
  crowd = box(:whole, 3000, 0, 3000, 4000)
  expect best_crop_with_room(campus, square, [bench, crowd], Share { width: 90, height: 10 })
    is none

  sky = [box(:whole, 0, 300, 6000, 3700)]
  expect best_crop_with_room(campus, Ratio { width: 3, height: 2 }, sky, Share {
    width: 50,
    height: 10,
  }) == rect(2775, 0, 450, 300)
}

// Larger is better, and then nearer to the middle of what's kept.
fn merit(crop: Rect, photo: Dimensions, all: [MarkedBox]) -> (Int, Int) {
  kept = all.filter(each => each.mark is :keep | :trim).map(each => each.area)
  left = kept.map(area => area.x).min() else 0
  right = kept.map(area => area.x + area.width).max() else photo.width
  top = kept.map(area => area.y).min() else 0
  bottom = kept.map(area => area.y + area.height).max() else photo.height
  off_across = crop.x - (left + right - crop.width).floor_div(2)
  off_down = crop.y - (top + bottom - crop.height).floor_div(2)
  (crop.width, -off_across.abs() - off_down.abs())
}

fn expect_best(found: Rect?, crops: [Rect], photo: Dimensions, all: [MarkedBox]) {
  expect found.map(crop => merit(crop, photo, all))
    == crops.map(crop => merit(crop, photo, all)).max()
  if found is some(crop) { expect crops.has(crop) }
}

test "the search finds what trying every rectangle does" (seed: u64) {
  var rng = random.new(seed)
  photo = model.any_photo(edit rng)
  (ratio, share, all) = (
    model.any_ratio(edit rng),
    model.any_share(edit rng),
    model.any_boxes_of_a_shape(edit rng, photo),
  )
  crops = model.working_crops(photo, ratio, all)
  expect_best(best_crop(photo, ratio, all), crops, photo, all)

  with_room = crops.filter(crop => not model.quiet_spots(crop, share, all).is_empty())
  expect_best(best_crop_with_room(photo, ratio, all, share), with_room, photo, all)
}
