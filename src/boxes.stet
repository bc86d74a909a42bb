// The boxes that the editor draws, and what each asks of a crop.
import ./geometry { Dimensions, Ratio, Rect }

pub table Mark | title: Str {
  keep         | "keep"
  leave_out    | "leave out"
  whole        | "whole"
}

pub data MarkedBox { name: Text, mark: Mark, area: Rect }

pub fn MarkedBox.allows(self, crop: Rect) -> Bool {
  // No mark allows a crop that shows one of the box's pixels and loses another.
  claim every x: Int, y: Int, other_x: Int, other_y: Int {
    if result and @area.has_pixel(x, y) and @area.has_pixel(other_x, other_y) {
      crop.has_pixel(x, y) == crop.has_pixel(other_x, other_y)
    }
  }

  claim every x: Int, y: Int {
    if result and @area.has_pixel(x, y) and @mark != :whole {
      crop.has_pixel(x, y) == (@mark == :keep)
    }
  }

  // A crop that shows all of the box, or none, is refused only if the mark asks for the other.
  claim if @mark != :leave_out and every x: Int, y: Int {
    if @area.has_pixel(x, y) { crop.has_pixel(x, y) }
  } {
    result
  }

  claim if @mark != :keep
      and every x: Int, y: Int { not (@area.has_pixel(x, y) and crop.has_pixel(x, y)) } {
    result
  }

  match @mark {
    :keep => crop.contains(@area)
    :leave_out => not crop.overlaps(@area)
    :whole => crop.contains(@area) or not crop.overlaps(@area)
  }
}

pub spec fn are_in_range(boxes: [MarkedBox]) -> Bool {
  every box in boxes { box.area.is_in_range() }
}

// Whether this is a crop that the program may suggest.
pub spec fn works(crop: Rect, photo: Dimensions, ratio: Ratio, boxes: [MarkedBox]) -> Bool {
  photo.bounds().contains(crop) and ratio.matches(crop) and every box in boxes { box.allows(crop) }
}
