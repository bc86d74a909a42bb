// Moves and resizes a rectangle with the arrow keys. It stops at the photograph's edges.
import ./geometry { Dimensions, Length, Ratio, Rect }

pub table Direction | x_sign: Int | y_sign: Int {
  left              | -1          | 0
  right             | 1           | 0
  up                | 0           | -1
  down              | 0           | 1
}

pub type Pace = coarse | fine | pixel

pub table next_pace(pace: Pace) -> Pace {
  :coarse => :fine
  :fine   => :pixel
  :pixel  => :coarse
}

// How many pixels one key is worth. A coarse step is a round number that crosses the photograph in
// 40 to 100 presses.
pub fn step_size(photo: Dimensions, pace: Pace) -> Length {
  limit = max(photo.width, photo.height) / 40
  var power = 1
  while power * 10 <= limit { power *= 10 }
  coarse = power * ([5, 2].first_where(digit => digit * power <= limit) else 1)
  match pace {
    :coarse => coarse
    :fine => max(coarse / 10, 1)
    :pixel => 1
  }
}

pub fn moved(rect: Rect, direction: Direction, step: Length, photo: Dimensions) -> Rect {
  require photo.bounds().contains(rect)
  claim photo.bounds().contains(result)
    and result.width == rect.width
    and result.height == rect.height

  Rect {
    ..rect,
    x: (rect.x + direction.x_sign * step).clamp(0, photo.width - rect.width),
    y: (rect.y + direction.y_sign * step).clamp(0, photo.height - rect.height),
  }
}

// Moves the bottom right corner.
pub fn stretched(rect: Rect, direction: Direction, step: Length, photo: Dimensions) -> Rect {
  require photo.bounds().contains(rect)
  claim photo.bounds().contains(result)

  Rect {
    ..rect,
    width: (rect.width + direction.x_sign * step).clamp(1, photo.width - rect.x),
    height: (rect.height + direction.y_sign * step).clamp(1, photo.height - rect.y),
  }
}

// Grows a crop for right and down, or shrinks it for left and up, about its middle. Its longer side
// changes by about `step`, or by as little as exact proportions allow.
pub fn zoomed(
  crop: Rect,
  ratio: Ratio,
  direction: Direction,
  step: Length,
  photo: Dimensions,
) -> Rect {
  require photo.bounds().contains(crop), ratio.matches(crop)
  claim photo.bounds().contains(result) and ratio.matches(result)

  unit = ratio.unit()
  change = (direction.x_sign + direction.y_sign) * max(step / max(unit.width, unit.height), 1)
  wanted_width = max(crop.width + change * unit.width, unit.width)
  Dimensions { width, height } = ratio.largest_within(min(wanted_width, photo.width), photo.height)
    else panic("the crop is at least one unit, and fits")
  Rect {
    x: (crop.x + (crop.width - width) / 2).clamp(0, photo.width - width),
    y: (crop.y + (crop.height - height) / 2).clamp(0, photo.height - height),
    width,
    height,
  }
}

// Where a new box appears: near the middle, and a whole number of coarse steps from the edges.
pub fn new_box_area(photo: Dimensions) -> Rect {
  claim photo.bounds().contains(result)

  step = step_size(photo, :coarse)
  width = max(photo.width / 6 / step * step, 1)
  height = max(photo.height / 4 / step * step, 1)
  Rect {
    x: (photo.width - width) / 2 / step * step,
    y: (photo.height - height) / 2 / step * step,
    width,
    height,
  }
}
