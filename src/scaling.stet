// Carries rectangles from a photograph over to a larger or smaller copy of it.
import ./geometry { Dimensions, Length, Offset, Ratio, Rect }

// Whether either size could have been made from the other.
pub fn is_same_picture(photo: Dimensions, scaled: Dimensions) -> Bool {
  claim result == (is_made_from(scaled, photo) or is_made_from(photo, scaled))

  // The copy's height is the one that its width implies, rounded down or up, just if it's less than
  // a pixel from `scaled.width * photo.height / photo.width`. Multiplied out, that says that the
  // difference below is less than the photograph's width. The other three ways to match compare the
  // same difference with the other three sides, so one of the four holds just if the longest does.
  longest_side = max(max(photo.width, photo.height), max(scaled.width, scaled.height))
  (scaled.height * photo.width - scaled.width * photo.height).abs() < longest_side
}

// Whether either side of `made` is the one that its other side implies, rounded down or up.
spec fn is_made_from(made: Dimensions, source: Dimensions) -> Bool {
  is_rounded(made.height, made.width * source.height, source.width)
    or is_rounded(made.width, made.height * source.width, source.height)
}

spec fn is_rounded(side: Int, numerator: Int, denominator: Length) -> Bool {
  side == numerator.floor_div(denominator) or side == numerator.ceil_div(denominator)
}

// A box's area in the copy, with its edges rounded outward.
pub fn scaled_area(area: Rect, photo: Dimensions, scaled: Dimensions) -> Rect {
  require photo.bounds().contains(area)
  claim scaled.bounds().contains(result) and is_scaled_area(result, area, photo, scaled)

  (x, width) = scaled_span(area.x, area.width, photo.width, scaled.width)
  (y, height) = scaled_span(area.y, area.height, photo.height, scaled.height)
  Rect { x, y, width, height }
}

pub spec fn is_scaled_area(
  after: Rect,
  before: Rect,
  photo: Dimensions,
  scaled: Dimensions,
) -> Bool {
  is_rounded_down(after.x, before.x * scaled.width, photo.width)
    and is_rounded_down(after.y, before.y * scaled.height, photo.height)
    and is_rounded_up(after.right(), before.right() * scaled.width, photo.width)
    and is_rounded_up(after.bottom(), before.bottom() * scaled.height, photo.height)
}

spec fn is_rounded_down(edge: Int, numerator: Int, denominator: Int) -> Bool {
  edge * denominator <= numerator < (edge + 1) * denominator
}

spec fn is_rounded_up(edge: Int, numerator: Int, denominator: Int) -> Bool {
  (edge - 1) * denominator < numerator <= edge * denominator
}

// Where a run of pixels starts, and how long it is, once a side of `from` pixels has `to`.
fn scaled_span(start: Offset, length: Length, from: Length, to: Length) -> (Offset, Length) {
  require start + length <= from

  first = start * to / from
  (first, ((start + length) * to).ceil_div(from) - first)
}

// The crop of the copy that comes nearest to framing what this one does, unless the copy is too
// small for any crop with these proportions.
pub fn scaled_crop(crop: Rect, ratio: Ratio, photo: Dimensions, scaled: Dimensions) -> Rect? {
  require photo.bounds().contains(crop), ratio.matches(crop)
  claim (result is not none) == scaled.bounds().contains(ratio.unit().bounds())
  claim if result is some(after) { is_scaled_crop(after, crop, ratio, photo, scaled) }
  claim if scaled == photo { result == crop }

  unit = ratio.unit()
  most_units = min(scaled.width / unit.width, scaled.height / unit.height)
  if most_units < 1 { return none }

  // Every crop of the copy is a whole number of units, so those are the only sizes to try.
  prove every other: Rect {
    if scaled.bounds().contains(other) and ratio.matches(other) {
      is_in_units(other.width, unit.width, most_units)
        and is_in_units(other.height, unit.height, most_units)
    }
  }

  // The changes in width and in height may differ a little. Going by the longer side keeps the
  // effect of that on the other one under a pixel of the smaller picture.
  units = if crop.width >= crop.height {
    nearest_units(crop.width, unit.width, most_units, photo.width, scaled.width)
  } else {
    nearest_units(crop.height, unit.height, most_units, photo.height, scaled.height)
  }

  (width, height) = (units * unit.width, units * unit.height)
  Rect {
    x: centered_start(width, crop.x, crop.width, photo.width, scaled.width),
    y: centered_start(height, crop.y, crop.height, photo.height, scaled.height),
    width,
    height,
  }
}

// No crop of the copy has a longer side that's nearer to the scaled one, and none of the same size
// has a middle that's nearer.
pub spec fn is_scaled_crop(
  after: Rect,
  before: Rect,
  ratio: Ratio,
  photo: Dimensions,
  scaled: Dimensions,
) -> Bool {
  scaled.bounds().contains(after)
    and ratio.matches(after)
    and is_centered(after.x, after.width, 2 * before.x + before.width, photo.width, scaled.width)
    and is_centered(
      after.y,
      after.height,
      2 * before.y + before.height,
      photo.height,
      scaled.height,
    )
    and every other: Rect {
      if scaled.bounds().contains(other) and ratio.matches(other) {
        side_error(after, before, photo, scaled) <= side_error(other, before, photo, scaled)
      }
    }
}

// Distances in the copy are multiplied by the photograph's side, to keep them whole.
spec fn side_error(after: Rect, before: Rect, photo: Dimensions, scaled: Dimensions) -> Int {
  if before.width >= before.height {
    distance(after.width * photo.width, before.width * scaled.width)
  } else {
    distance(after.height * photo.height, before.height * scaled.height)
  }
}

spec fn is_centered(start: Int, length: Int, twice_middle: Int, from: Int, to: Int) -> Bool {
  every other in 0..=to - length {
    distance((2 * start + length) * from, twice_middle * to)
      <= distance((2 * other + length) * from, twice_middle * to)
  }
}

spec fn distance(a: Int, b: Int) -> Int { max(a - b, b - a) }

// How many units come nearest to a length, once a side of `from` pixels has `to`.
fn nearest_units(length: Length, unit: Length, most: Length, from: Length, to: Length) -> Length {
  claim result <= most
  claim every other: Int {
    if is_in_units(other, unit, most) {
      distance(result * unit * from, length * to) <= distance(other * from, length * to)
    }
  }

  claim if to == from and is_in_units(length, unit, most) { result * unit == length }

  nearest(length * to, unit * from, 1, most)
}

spec fn is_in_units(length: Int, unit: Length, most: Int) -> Bool {
  length % unit == 0 and 1 <= length / unit <= most
}

// Where a run of `wanted` pixels starts if it's to have the same middle as an earlier run, as
// nearly as it can, once a side of `from` pixels has `to`.
fn centered_start(
  wanted: Length,
  start: Offset,
  length: Length,
  from: Length,
  to: Length,
) -> Offset {
  require wanted <= to
  claim result + wanted <= to and is_centered(result, wanted, 2 * start + length, from, to)
  claim if to == from and wanted == length and start + length <= from { result == start }

  nearest((2 * start + length) * to - wanted * from, 2 * from, 0, to - wanted)
}

// The number from `low` to `high` that's nearest to a fraction. A tie goes to the larger.
fn nearest(numerator: Int, denominator: Int, low: Int, high: Int) -> Int {
  require denominator > 0, low <= high
  claim low <= result <= high
  claim every other in low..=high {
    distance(result * denominator, numerator) <= distance(other * denominator, numerator)
  }

  (2 * numerator + denominator).floor_div(2 * denominator).clamp(low, high)
}
