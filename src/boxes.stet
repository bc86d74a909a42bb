// The boxes that the editor draws, and what each asks of a crop.
import ./geometry { Dimensions, Ratio, Rect }

// Trim is never a box's own mark, but only a shape's exception for a box to keep.
pub table Mark | title: Str  | is_kept: Bool {
  keep         | "keep"      | true
  leave_out    | "leave out" | false
  whole        | "whole"     | false
  trim         | "trim"      | true
}

// The mark that `m` goes on to.
pub table next_own_mark(mark: Mark) -> Mark {
  :keep           => :leave_out
  :leave_out      => :whole
  :whole or :trim => :keep
}

pub data MarkedBox { name: Text, mark: Mark, area: Rect }

pub fn MarkedBox.allows(self, crop: Rect) -> Bool {
  // No mark but trim allows a crop that shows one of the box's pixels and loses another.
  claim every x: Int, y: Int, other_x: Int, other_y: Int {
    if result and @mark != :trim and @area.has_pixel(x, y) and @area.has_pixel(other_x, other_y) {
      crop.has_pixel(x, y) == crop.has_pixel(other_x, other_y)
    }
  }

  claim every x: Int, y: Int {
    if result and @area.has_pixel(x, y) and @mark is :keep | :leave_out {
      crop.has_pixel(x, y) == (@mark == :keep)
    }
  }

  claim if @mark == :trim {
    result == crop.has_pixel(@area.x + @area.width / 2, @area.y + @area.height / 2)
  }

  // A crop that shows all of the box, or none, is refused only if the mark asks for the other.
  claim if @mark != :leave_out and every x: Int, y: Int {
    if @area.has_pixel(x, y) { crop.has_pixel(x, y) }
  } {
    result
  }

  claim if @mark is :leave_out | :whole
      and every x: Int, y: Int { not (@area.has_pixel(x, y) and crop.has_pixel(x, y)) } {
    result
  }

  // The slowest searches are among many whole boxes, so that mark is tested first.
  match @mark {
    :whole => crop.contains(@area) or not crop.overlaps(@area)
    :keep => crop.contains(@area)
    :leave_out => not crop.overlaps(@area)
    :trim => crop.holds_middle_of(@area)
  }
}

pub spec fn are_in_range(boxes: [MarkedBox]) -> Bool {
  every box in boxes { box.area.is_in_range() }
}

// Whether this is a crop that the program may suggest.
pub spec fn works(crop: Rect, photo: Dimensions, ratio: Ratio, boxes: [MarkedBox]) -> Bool {
  photo.bounds().contains(crop) and ratio.matches(crop) and every box in boxes { box.allows(crop) }
}
