// Sizes and rectangles in whole pixels. (0, 0) is the photograph's top left corner.

// Far larger than any photograph, and small enough that the product of two lengths fits in an Int.
pub const max_length = 1_000_000_000

pub type Length = Int where 1 <= it <= max_length
pub type Offset = Int where 0 <= it <= max_length

pub data Dimensions { width: Length, height: Length }

pub Dimensions is Shown {
  fn text(self) -> Text { "{@width}×{@height}" }
}

pub data Rect { x: Offset, y: Offset, width: Length, height: Length }

// The rectangle of this size whose corner is at (0, 0).
pub fn Dimensions.bounds(self) -> Rect { Rect { x: 0, y: 0, width: @width, height: @height } }

// The first column past the rectangle.
pub fn Rect.right(self) -> Int { @x + @width }

// The first row below the rectangle.
pub fn Rect.bottom(self) -> Int { @y + @height }
