// Finds a quiet spot for the headline in a crop.
import ./boxes { MarkedBox }
import ./geometry { Dimensions, Length, Offset, Rect }
import ./region { Region }

pub type Percent = Int where 1 <= it <= 100

// How much of a crop's width and height its headline needs.
pub data Share { width: Percent, height: Percent }

// Rounds up, so that a headline never gets less than was asked for.
pub fn portion(length: Length, percent: Percent) -> Length {
  claim (result - 1) * 100 < length * percent <= result * 100
  claim result <= length

  (length * percent + 99) / 100
}

// Whether a headline may go in this spot.
pub spec fn is_quiet(spot: Rect, crop: Rect, share: Share, boxes: [MarkedBox]) -> Bool {
  spot.width == portion(crop.width, share.width)
    and spot.height == portion(crop.height, share.height)
    and crop.contains(spot)
    and is_clear(spot, boxes)
}

pub spec fn is_clear(rect: Rect, boxes: [MarkedBox]) -> Bool {
  every box in boxes { not rect.overlaps(box.area) }
}

// Returns the middle of the gap that leaves the widest margin all around the headline.
pub fn quiet_spot(crop: Rect, share: Share, boxes: [MarkedBox]) -> Rect? {
  proved require crop.is_in_range()
  claim if result is some(spot) { is_quiet(spot, crop, share, boxes) }
  claim if result is none {
    every spot: Rect { not is_quiet(spot, crop, share, boxes) }
  }

  size = Dimensions {
    width: portion(crop.width, share.width),
    height: portion(crop.height, share.height),
  }

  var gap = try find_gap(Region.inside(crop), size, boxes)
  gap = widen(gap, crop, boxes, across: true, down: true)
  gap = widen(gap, crop, boxes, across: true, down: false)
  gap = widen(gap, crop, boxes, across: false, down: true)
  Rect {
    x: gap.x + (gap.width - size.width) / 2,
    y: gap.y + (gap.height - size.height) / 2,
    width: size.width,
    height: size.height,
  }
}

// The steps are this and each smaller power of two, so they can add up to any number below 2^30.
// That's more than `geometry.max_length`, so no gap has further to grow.
const first_widening = 1 << 29

// Returns the largest gap, anywhere in the crop, that has this one's size plus the same number of
// pixels in each of the chosen directions. It's a binary search for that number.
fn widen(gap: Rect, crop: Rect, boxes: [MarkedBox], across: Bool, down: Bool) -> Rect {
  proved require crop.is_in_range() and crop.contains(gap) and is_clear(gap, boxes)
  claim crop.contains(result) and is_clear(result, boxes)
  claim result.width >= gap.width and result.height >= gap.height

  var widest = gap, step = first_widening
  while step > 0 {
    width = widest.width + if across { step } else { 0 }
    height = widest.height + if down { step } else { 0 }
    if width <= crop.width and height <= crop.height {
      widest = find_gap(Region.inside(crop), Dimensions { width, height }, boxes) else widest
    }

    step /= 2
  }

  widest
}

// Returns a rectangle of the region that has this size and overlaps no box.
fn find_gap(region: Region, size: Dimensions, boxes: [MarkedBox]) -> Rect? {
  proved require region.is_in_range()
  claim if result is some(gap) {
    region.has(gap)
      and gap.width == size.width
      and gap.height == size.height
      and is_clear(gap, boxes)
  }

  claim if result is none {
    every gap: Rect {
      if region.has(gap) and gap.width == size.width and gap.height == size.height {
        not is_clear(gap, boxes)
      }
    }
  }

  (x, last_x) = region.across.starts(size.width)
  (y, last_y) = region.down.starts(size.height)
  if x > last_x or y > last_y { return none }

  gap = Rect { x, y, width: size.width, height: size.height }
  obstacle = boxes.first_where(box => gap.overlaps(box.area)) else return gap
  for part in region.clear_of(obstacle.area) {
    if find_gap(part, size, boxes) is some(found) { return found }
  }

  none
}
