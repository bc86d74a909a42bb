// Carries rectangles from a photograph over to a larger or smaller copy of it.
import ./geometry { Dimensions, Length, Offset, Rect }

// Whether either side of `scaled` is the one that its other side implies, rounded down or up.
pub fn is_same_picture(photo: Dimensions, scaled: Dimensions) -> Bool {
  claim result
    == (is_rounded(scaled.height, scaled.width * photo.height, photo.width)
      or is_rounded(scaled.width, scaled.height * photo.width, photo.height))

  (scaled.height * photo.width - scaled.width * photo.height).abs() < max(photo.width, photo.height)
}

spec fn is_rounded(side: Int, numerator: Int, denominator: Length) -> Bool {
  side == numerator.floor_div(denominator) or side == numerator.ceil_div(denominator)
}

// A box's area in the copy, with its edges rounded outward.
pub fn scaled_area(area: Rect, photo: Dimensions, scaled: Dimensions) -> Rect {
  require photo.bounds().contains(area)
  claim scaled.bounds().contains(result) and is_scaled_area(result, area, photo, scaled)

  (x, width) = scaled_span(area.x, area.width, photo.width, scaled.width)
  (y, height) = scaled_span(area.y, area.height, photo.height, scaled.height)
  Rect { x, y, width, height }
}

pub spec fn is_scaled_area(
  after: Rect,
  before: Rect,
  photo: Dimensions,
  scaled: Dimensions,
) -> Bool {
  is_rounded_down(after.x, before.x * scaled.width, photo.width)
    and is_rounded_down(after.y, before.y * scaled.height, photo.height)
    and is_rounded_up(after.right(), before.right() * scaled.width, photo.width)
    and is_rounded_up(after.bottom(), before.bottom() * scaled.height, photo.height)
}

spec fn is_rounded_down(edge: Int, numerator: Int, denominator: Int) -> Bool {
  edge * denominator <= numerator < (edge + 1) * denominator
}

spec fn is_rounded_up(edge: Int, numerator: Int, denominator: Int) -> Bool {
  (edge - 1) * denominator < numerator <= edge * denominator
}

// Where a run of pixels starts, and how long it is, once a side of `from` pixels has `to`.
fn scaled_span(start: Offset, length: Length, from: Length, to: Length) -> (Offset, Length) {
  require start + length <= from

  first = start * to / from
  (first, ((start + length) * to).ceil_div(from) - first)
}
