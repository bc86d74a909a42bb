// Carries rectangles from a photograph over to a larger or smaller copy of it.
import ./geometry { Dimensions, Length, Offset, Ratio, Rect }

// Whether either side of `scaled` is the one that its other side implies, rounded down or up.
pub fn is_same_picture(photo: Dimensions, scaled: Dimensions) -> Bool {
  claim result
    == (is_rounded(scaled.height, scaled.width * photo.height, photo.width)
      or is_rounded(scaled.width, scaled.height * photo.width, photo.height))

  (scaled.height * photo.width - scaled.width * photo.height).abs() < max(photo.width, photo.height)
}

spec fn is_rounded(side: Int, numerator: Int, denominator: Length) -> Bool {
  side == numerator.floor_div(denominator) or side == numerator.ceil_div(denominator)
}

// A box's area in the copy, with its edges rounded outward.
pub fn scaled_area(area: Rect, photo: Dimensions, scaled: Dimensions) -> Rect {
  require photo.bounds().contains(area)
  claim scaled.bounds().contains(result) and is_scaled_area(result, area, photo, scaled)

  (x, width) = scaled_span(area.x, area.width, photo.width, scaled.width)
  (y, height) = scaled_span(area.y, area.height, photo.height, scaled.height)
  Rect { x, y, width, height }
}

pub spec fn is_scaled_area(
  after: Rect,
  before: Rect,
  photo: Dimensions,
  scaled: Dimensions,
) -> Bool {
  is_rounded_down(after.x, before.x * scaled.width, photo.width)
    and is_rounded_down(after.y, before.y * scaled.height, photo.height)
    and is_rounded_up(after.right(), before.right() * scaled.width, photo.width)
    and is_rounded_up(after.bottom(), before.bottom() * scaled.height, photo.height)
}

spec fn is_rounded_down(edge: Int, numerator: Int, denominator: Int) -> Bool {
  edge * denominator <= numerator < (edge + 1) * denominator
}

spec fn is_rounded_up(edge: Int, numerator: Int, denominator: Int) -> Bool {
  (edge - 1) * denominator < numerator <= edge * denominator
}

// Where a run of pixels starts, and how long it is, once a side of `from` pixels has `to`.
fn scaled_span(start: Offset, length: Length, from: Length, to: Length) -> (Offset, Length) {
  require start + length <= from

  first = start * to / from
  (first, ((start + length) * to).ceil_div(from) - first)
}

// The crop of the copy that comes nearest to framing what this one does, unless the copy is too
// small for any crop with these proportions.
pub fn scaled_crop(crop: Rect, ratio: Ratio, photo: Dimensions, scaled: Dimensions) -> Rect? {
  require photo.bounds().contains(crop), ratio.matches(crop)

  unit = ratio.unit()
  most_units = min(scaled.width / unit.width, scaled.height / unit.height)
  if most_units < 1 { return none }

  // The changes in width and in height may differ a little. Going by the longer side keeps the
  // effect of that on the other one under a pixel.
  nearest_units = if crop.width >= crop.height {
    nearest(crop.width / unit.width * scaled.width, photo.width)
  } else {
    nearest(crop.height / unit.height * scaled.height, photo.height)
  }

  units = nearest_units.clamp(1, most_units)
  (width, height) = (units * unit.width, units * unit.height)
  Rect {
    x: centered_start(width, crop.x, crop.width, photo.width, scaled.width),
    y: centered_start(height, crop.y, crop.height, photo.height, scaled.height),
    width,
    height,
  }
}

// Where a run of `wanted` pixels starts if it's to have the same middle as an earlier run, as
// nearly as it can, once a side of `from` pixels has `to`.
fn centered_start(
  wanted: Length,
  start: Offset,
  length: Length,
  from: Length,
  to: Length,
) -> Offset {
  require wanted <= to

  nearest((2 * start + length) * to - wanted * from, 2 * from).clamp(0, to - wanted)
}

// Divides, and rounds a half up.
fn nearest(numerator: Int, denominator: Int) -> Int {
  require denominator > 0

  (2 * numerator + denominator).floor_div(2 * denominator)
}
