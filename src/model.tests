// Small photographs for generated tests, and a slow model that tries every rectangle, pixel by
// pixel. It's written from the rules in NOTES.md, and calls none of the program's code.
import random { Rng }
import ./boxes { Mark, MarkedBox }
import ./exceptions { Exceptions }
import ./geometry { Dimensions, Ratio, Rect }
import ./headline { Share }

pub fn rect(x: Int, y: Int, width: Int, height: Int) -> Rect { Rect { x, y, width, height } }

pub fn box(mark: Mark, x: Int, y: Int, width: Int, height: Int) -> MarkedBox {
  MarkedBox { name: "{mark.name} at {x},{y}", mark, area: rect(x, y, width, height) }
}

// Generated numbers lean toward the ends of their ranges, so these draw evenly from a seed instead.
pub fn any_photo(edit rng: Rng) -> Dimensions {
  Dimensions { width: 1 + rng.below(12), height: 1 + rng.below(9) }
}

pub fn any_ratio(edit rng: Rng) -> Ratio {
  Ratio { width: 1 + rng.below(4), height: 1 + rng.below(4) }
}

pub fn any_share(edit rng: Rng) -> Share {
  Share { width: 1 + rng.below(100), height: 1 + rng.below(100) }
}

pub fn any_boxes(edit rng: Rng, photo: Dimensions) -> List<MarkedBox> {
  List.filled_by(rng.below(7), _ => {
    (x, y) = (rng.below(photo.width), rng.below(photo.height))
    (width, height) =
      (1 + rng.below(min(photo.width - x, 4)), 1 + rng.below(min(photo.height - y, 4)))
    box([Mark.keep, :leave_out, :whole, :whole][rng.below(4)], x, y, width, height)
  })
}

// About a third of the boxes get one, which may equal the box's own mark.
pub fn any_exceptions(edit rng: Rng, all: [MarkedBox]) -> Exceptions {
  Exceptions.of(all.map(each => {
    if each.mark == :keep and rng.below(3) == 0 { return :trim }
    [Mark.keep, :leave_out, :whole].get(rng.below(9))
  }))
}

// The drawn mark, or keep if a plan couldn't have a box with that mark and this exception.
pub fn own_mark_for(drawn: Mark, exception: Mark?) -> Mark {
  if drawn == :trim or exception == :trim { :keep } else { drawn }
}

// Boxes as some shape has them, and so with any of the four marks.
pub fn any_boxes_of_a_shape(edit rng: Rng, photo: Dimensions) -> List<MarkedBox> {
  all = any_boxes(edit rng, photo)
  as_marked(all, any_exceptions(edit rng, all))
}

// The boxes as a shape with these exceptions has them.
pub fn as_marked(all: [MarkedBox], exceptions: Exceptions) -> List<MarkedBox> {
  var marked = copy all
  for at in 0..marked.size {
    if exceptions.get(at) is some(mark) { marked[at].mark = mark }
  }

  marked
}

// How many of the area's pixels are in the window.
pub fn pixels_shown(area: Rect, window: Rect) -> Int {
  var count = 0
  for x in area.x..area.x + area.width {
    for y in area.y..area.y + area.height {
      if window.x <= x < window.x + window.width and window.y <= y < window.y + window.height {
        count += 1
      }
    }
  }

  count
}

pub fn placements(window: Rect, width: Int, height: Int) -> List<Rect> {
  var found = List<Rect>()
  for x in window.x..=window.x + window.width - width {
    for y in window.y..=window.y + window.height - height { found.push(rect(x, y, width, height)) }
  }

  found
}

pub fn quiet_spots(crop: Rect, share: Share, all: [MarkedBox]) -> List<Rect> {
  placements(
    crop,
    (crop.width * share.width).ceil_div(100),
    (crop.height * share.height).ceil_div(100),
  ).filter(spot => all.all(each => pixels_shown(each.area, spot) == 0))
}

pub fn honors(crop: Rect, marked: MarkedBox) -> Bool {
  if marked.mark == :trim {
    Rect { x, y, width, height } = marked.area
    return pixels_shown(rect(x + width / 2, y + height / 2, 1, 1), crop) == 1
  }

  shown = pixels_shown(marked.area, crop)
  (shown == 0 and marked.mark != :keep)
    or (shown == marked.area.width * marked.area.height and marked.mark != :leave_out)
}

pub fn working_crops(photo: Dimensions, ratio: Ratio, all: [MarkedBox]) -> List<Rect> {
  var found = List<Rect>()
  for width in 1..=photo.width {
    for height in 1..=photo.height {
      if width * ratio.height == height * ratio.width {
        found.append(placements(rect(0, 0, photo.width, photo.height), width, height))
      }
    }
  }

  found.filter(crop => all.all(each => honors(crop, each)))
}

// The width of the largest crop with room for the headline, unless that gives up more than a
// quarter of the width that the boxes allow.
pub fn width_with_room(photo: Dimensions, ratio: Ratio, share: Share, all: [MarkedBox]) -> Int? {
  crops = working_crops(photo, ratio, all)
  first = try crops.map(crop => crop.width).max()
  with_room = crops.filter(crop => not quiet_spots(crop, share, all).is_empty())
  second = try with_room.map(crop => crop.width).max()
  if (first - second) * 4 > first { none } else { second }
}

// The pixels of a copy that show any of this area. They're compared on a grid that's fine enough
// for the pixels of both sizes.
pub fn pixels_showing(area: Rect, photo: Dimensions, scaled: Dimensions) -> Rect {
  columns = lines_showing(area.x, area.width, photo.width, scaled.width)
  rows = lines_showing(area.y, area.height, photo.height, scaled.height)
  rect(columns[0], rows[0], columns.size, rows.size)
}

fn lines_showing(start: Int, length: Int, from: Int, to: Int) -> List<Int> {
  var lines = List<Int>()
  for fine in start * to..(start + length) * to { lines.push_unique(fine / from) }
  lines
}

// What a pin becomes in a copy. Its longer side comes first, and then its middle. A tie goes to the
// larger crop, and to the right or down.
pub fn nearest_crop(pin: Rect, ratio: Ratio, photo: Dimensions, scaled: Dimensions) -> Rect? {
  working_crops(scaled, ratio, []).min_by(crop => {
    side_error = if pin.width >= pin.height {
      crop.width * photo.width - pin.width * scaled.width
    } else {
      crop.height * photo.height - pin.height * scaled.height
    }

    x_error = (2 * crop.x + crop.width) * photo.width - (2 * pin.x + pin.width) * scaled.width
    y_error = (2 * crop.y + crop.height) * photo.height - (2 * pin.y + pin.height) * scaled.height
    (side_error.abs(), -crop.width, x_error.abs() + y_error.abs(), -crop.x - crop.y)
  })
}

pub fn is_copy(photo: Dimensions, scaled: Dimensions) -> Bool {
  is_rounded_copy(photo, scaled) or is_rounded_copy(scaled, photo)
}

// Whether the height is the one that the width implies, rounded down or up, or the other way round.
fn is_rounded_copy(photo: Dimensions, scaled: Dimensions) -> Bool {
  height = F64(scaled.width * photo.height) / F64(photo.width)
  width = F64(scaled.height * photo.width) / F64(photo.height)
  [height.floor(), height.ceil()].has(F64(scaled.height))
    or [width.floor(), width.ceil()].has(F64(scaled.width))
}
