// Sizes and rectangles in whole pixels. (0, 0) is the photograph's top left corner.
part proofs/geometry

import json { Json }

// Far larger than any photograph, and small enough that the product of two lengths fits in an Int.
pub const max_length = 1_000_000_000

pub type Length = Int where 1 <= it <= max_length
pub type Offset = Int where 0 <= it <= max_length

pub data Dimensions is Json { width: Length, height: Length }

pub Dimensions is Shown {
  fn text(self) -> Text { "{@width}×{@height}" }
}

pub data Rect is Json { x: Offset, y: Offset, width: Length, height: Length }

pub Rect is Shown {
  fn text(self) -> Text { "{@width}×{@height} at {@x},{@y}" }
}

// The rectangle of this size whose corner is at (0, 0).
pub fn Dimensions.bounds(self) -> Rect { Rect { x: 0, y: 0, width: @width, height: @height } }

// The first column past the rectangle.
pub fn Rect.right(self) -> Int { @x + @width }

// The first row below the rectangle.
pub fn Rect.bottom(self) -> Int { @y + @height }

pub spec fn Rect.has_pixel(self, x: Int, y: Int) -> Bool {
  @x <= x < @x + @width and @y <= y < @y + @height
}

// Whether some photograph could contain it.
pub spec fn Rect.is_in_range(self) -> Bool { @right() <= max_length and @bottom() <= max_length }

pub fn Rect.contains(self, inner: Rect) -> Bool {
  claim result == every x: Int, y: Int {
    if inner.has_pixel(x, y) { @has_pixel(x, y) }
  }

  prove inner.has_pixel(inner.x, inner.y) and inner.has_pixel(inner.right() - 1, inner.bottom() - 1)

  @x <= inner.x and inner.right() <= @right() and @y <= inner.y and inner.bottom() <= @bottom()
}

// Rectangles that only touch don't overlap.
pub fn Rect.overlaps(self, other: Rect) -> Bool {
  claim result == any x: Int, y: Int { @has_pixel(x, y) and other.has_pixel(x, y) }

  spec first_x = max(@x, other.x)
  spec first_y = max(@y, other.y)
  prove if @x < other.right()
      and other.x < @right()
      and @y < other.bottom()
      and other.y < @bottom() {
    @has_pixel(first_x, first_y) and other.has_pixel(first_x, first_y)
  }

  @x < other.right() and other.x < @right() and @y < other.bottom() and other.y < @bottom()
}

// The pixel that a crop has to hold if it trims this rectangle.
pub fn Rect.middle(self) -> (Int, Int) {
  claim @has_pixel(result.0, result.1)

  (@x + @width / 2, @y + @height / 2)
}

pub fn Rect.holds_middle_of(self, inner: Rect) -> Bool {
  claim result == @has_pixel(inner.x + inner.width / 2, inner.y + inner.height / 2)

  (x, y) = inner.middle()
  @x <= x < @right() and @y <= y < @bottom()
}

pub fn Rect.overlap_with(self, other: Rect) -> Rect? {
  if not @overlaps(other) { return none }
  (x, y) = (max(@x, other.x), max(@y, other.y))
  Rect { x, y, width: min(@right(), other.right()) - x, height: min(@bottom(), other.bottom()) - y }
}

// The smallest rectangle that contains both.
pub fn Rect.joined_with(self, other: Rect) -> Rect {
  (x, y) = (min(@x, other.x), min(@y, other.y))
  Rect { x, y, width: max(@right(), other.right()) - x, height: max(@bottom(), other.bottom()) - y }
}

// Proportions as the editor asked for them, such as 16:9 or 1200:630.
pub data Ratio is Json { width: Length, height: Length }

pub Ratio is Shown {
  fn text(self) -> Text { "{@width}:{@height}" }
}

pub fn Ratio.matches(self, rect: Rect) -> Bool { rect.width * @height == rect.height * @width }

// The largest size with these proportions that's within both limits, if there is one.
pub fn Ratio.largest_within(self, max_width: Int, max_height: Int) -> Dimensions? {
  claim if result is some(size) {
    @matches(size.bounds()) and size.width <= max_width and size.height <= max_height
  }

  claim every rect: Rect {
    if @matches(rect) and rect.width <= max_width and rect.height <= max_height {
      result is some(size) and size.width >= rect.width and size.height >= rect.height
    }
  }

  unit = @unit()
  scale = min(max_width / unit.width, max_height / unit.height)
  if scale < 1 { return none }
  Dimensions { width: scale * unit.width, height: scale * unit.height }
}

// The smallest size with these proportions. Every other one is a whole multiple of it.
pub fn Ratio.unit(self) -> Dimensions {
  claim result.width * @height == result.height * @width
  claim every rect: Rect {
    if @matches(rect) {
      is_multiple(rect.width, rect.height, result.width, result.height)
    }
  } by {
    is_multiple_of_unit(self, rect)
  }

  divisor = @width.gcd(@height)
  Dimensions { width: @width / divisor, height: @height / divisor }
}

pub spec fn is_multiple(width: Int, height: Int, unit_width: Int, unit_height: Int) -> Bool {
  unit_width > 0 and width % unit_width == 0 and height == width / unit_width * unit_height
}
