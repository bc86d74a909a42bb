import random
import ./geometry { max_length }
import ./model { rect }

fn size(width: Int, height: Int) -> Dimensions { Dimensions { width, height } }

fn ratio_of(width: Int, height: Int) -> Ratio { Ratio { width, height } }

const campus = size(6000, 4000)
const largest = size(max_length, max_length)

test is_same_picture {
  campus, campus                            => true
  campus, size(2560, 1706)                  => true
  campus, size(2560, 1707)                  => true
  campus, size(2561, 1707)                  => true
  campus, size(1, 1)                        => true
  campus, size(2560, 1708)                  => false
  campus, size(2559, 1707)                  => false
  campus, size(4000, 6000)                  => false
  size(2560, 1706), campus                  => true
  size(2560, 1708), campus                  => false
  size(1, 1), size(max_length, 1)           => true
  size(4000, 6000), size(1706, 2560)        => true
  largest, size(max_length, max_length - 1) => false
  size(max_length, 1), size(1, max_length)  => false
}

test "a box's edges are rounded outward" {
  expect scaled_area(rect(3700, 700, 1100, 1700), campus, size(2560, 1707))
    == rect(1578, 298, 470, 727)
  expect scaled_area(rect(5999, 3999, 1, 1), campus, size(60, 40)) == rect(59, 39, 1, 1)
  expect scaled_area(rect(99, 99, 2, 2), campus, size(60, 40)) == rect(0, 0, 2, 2)
}

test "a box goes between the smallest photograph and the largest" {
  expect scaled_area(rect(0, 0, 1, 1), size(1, 1), largest) == largest.bounds()
  expect scaled_area(largest.bounds(), largest, size(1, 1)) == rect(0, 0, 1, 1)
  expect scaled_area(largest.bounds(), largest, largest) == largest.bounds()
}

test "a scaled box has just the pixels that show some of what it outlined" (seed: u64) {
  var rng = random.new(seed)
  (photo, scaled) = (model.any_photo(edit rng), model.any_photo(edit rng))
  for box in model.any_boxes(edit rng, photo) {
    expect scaled_area(box.area, photo, scaled) == model.pixels_showing(box.area, photo, scaled)
  }
}

const web = size(2560, 1707)

test scaled_crop {
  // It's exact where it can be.
  rect(2400, 1000, 3000, 1000), ratio_of(3, 1), campus, size(1500, 1000) => rect(600, 250, 750, 250)
  // 1280 isn't a multiple of 3, and 1281 is nearer than 1278.
  rect(2400, 1000, 3000, 1000), ratio_of(3, 1), campus, web              => rect(1024, 427, 1281, 427)
  // 1712 high would be nearer, but doesn't fit.
  rect(3750, 0, 2250, 4000), ratio_of(9, 16), campus, web                => rect(1603, 6, 954, 1696)
  // It can't be smaller than 40×21, and is moved in from the corner.
  rect(5960, 3979, 40, 21), ratio_of(1200, 630), campus, size(60, 40)    => rect(20, 19, 40, 21)
  rect(0, 0, 2250, 4000), ratio_of(9, 16), campus, size(24, 16)          => rect(0, 0, 9, 16)
  rect(0, 0, 2250, 4000), ratio_of(9, 16), campus, size(23, 15)          => none
  rect(0, 0, 1, 1), ratio_of(1, 1), size(1, 1), largest                  => largest.bounds()
  largest.bounds(), ratio_of(1, 1), largest, size(1, 1)                  => rect(0, 0, 1, 1)
}

test "a pin as tall as a rounded proof is as wide as its original's height allows" {
  (proof_size, original) = (size(720_707, 60), size(671_288_552, 55_012))
  expect scaled_crop(rect(176_375, 0, 480, 60), ratio_of(8, 1), proof_size, original)
    == rect(164_284_567, 0, 440_096, 55_012)
}

test "a scaled crop is the nearest of all the crops of the copy" (seed: u64) {
  var rng = random.new(seed)
  (photo, scaled) = (model.any_photo(edit rng), model.any_photo(edit rng))
  ratio = model.any_ratio(edit rng)
  crop = rng.choice(model.working_crops(photo, ratio, [])) else return
  expect scaled_crop(crop, ratio, photo, scaled) == model.nearest_crop(crop, ratio, photo, scaled)
}

// A length with any count of digits, up to the limit.
fn any_length(edit rng: random.Rng, limit: Int) -> Int {
  1 + rng.below(min(10.pow(rng.below(10)), limit))
}

test "no edge of a scaled crop strays by more than its proportions force it to" (seed: u64) {
  var rng = random.new(seed)
  photo = size(any_length(edit rng, max_length), any_length(edit rng, max_length))
  width = any_length(edit rng, max_length)
  height = geometry.Length.of(width * photo.height / photo.width + rng.below(2)) else return
  scaled = size(width, height)
  if not is_same_picture(photo, scaled) { return }

  expect_edges_stay(edit rng, photo, scaled)
  expect_edges_stay(edit rng, scaled, photo)
}

fn expect_edges_stay(edit rng: random.Rng, photo: Dimensions, scaled: Dimensions) {
  ratio = ratio_of(any_length(edit rng, 2000), any_length(edit rng, 2000))
  fitted = ratio.largest_within(1 + rng.below(photo.width), photo.height) else return
  crop = Rect {
    ..fitted.bounds(),
    x: rng.below(photo.width - fitted.width + 1),
    y: rng.below(photo.height - fitted.height + 1),
  }

  expect scaled_crop(crop, ratio, photo, photo) == crop

  unit = ratio.unit()
  after = scaled_crop(crop, ratio, photo, scaled) else {
    expect not scaled.bounds().contains(unit.bounds())
    return
  }

  // The error is counted in the pixels of whichever size was rounded.
  longer_side = max(photo.width, photo.height)
  is_copy_rounded = (scaled.height * photo.width - scaled.width * photo.height).abs() < longer_side
  pixel = if is_copy_rounded { 1 } else { max(scaled.width, scaled.height).ceil_div(longer_side) }
  for (was, now) in [(crop.x, after.x), (crop.right(), after.right())] {
    expect (now * photo.width - was * scaled.width).abs() <= (unit.width + 1) * pixel * photo.width
  }

  for (was, now) in [(crop.y, after.y), (crop.bottom(), after.bottom())] {
    expect (now * photo.height - was * scaled.height).abs()
      <= (unit.height + 1) * pixel * photo.height
  }
}
