import random
import ./geometry { max_length }
import ./model { rect }

fn size(width: Int, height: Int) -> Dimensions { Dimensions { width, height } }

const campus = size(6000, 4000)
const largest = size(max_length, max_length)

test is_same_picture {
  campus, campus                            => true
  campus, size(2560, 1706)                  => true
  campus, size(2560, 1707)                  => true
  campus, size(2561, 1707)                  => true
  campus, size(1, 1)                        => true
  campus, size(2560, 1708)                  => false
  campus, size(2559, 1707)                  => false
  campus, size(4000, 6000)                  => false
  size(4000, 6000), size(1706, 2560)        => true
  largest, size(max_length, max_length - 1) => false
  size(max_length, 1), size(1, max_length)  => false
}

test "a box's edges are rounded outward" {
  expect scaled_area(rect(3700, 700, 1100, 1700), campus, size(2560, 1707))
    == rect(1578, 298, 470, 727)
  expect scaled_area(rect(5999, 3999, 1, 1), campus, size(60, 40)) == rect(59, 39, 1, 1)
  expect scaled_area(rect(99, 99, 2, 2), campus, size(60, 40)) == rect(0, 0, 2, 2)
}

test "a box goes between the smallest photograph and the largest" {
  expect scaled_area(rect(0, 0, 1, 1), size(1, 1), largest) == largest.bounds()
  expect scaled_area(largest.bounds(), largest, size(1, 1)) == rect(0, 0, 1, 1)
  expect scaled_area(largest.bounds(), largest, largest) == largest.bounds()
}

test "a scaled box has just the pixels that show some of what it outlined" (seed: u64) {
  var rng = random.new(seed)
  (photo, scaled) = (model.any_photo(edit rng), model.any_photo(edit rng))
  for box in model.any_boxes(edit rng, photo) {
    expect scaled_area(box.area, photo, scaled) == model.pixels_showing(box.area, photo, scaled)
  }
}
