// Finds the best crop, by branch and bound. It proposes the best layout that a set of choices has,
// as if there were no boxes. If a box objects, it splits the choices into those that the box
// allows, and looks in each part that could still beat the best layout so far.
import ./boxes { MarkedBox, are_in_range, works }
import ./geometry { Dimensions, Length, Ratio, Rect }
import ./headline { Percent, Share, is_clear, is_quiet, portion }
import ./region { Limits, Region }

// Returns the largest crop that the boxes allow.
pub fn best_crop(photo: Dimensions, ratio: Ratio, boxes: [MarkedBox]) -> Rect? {
  proved require are_in_range(boxes)
  claim if result is some(crop) { works(crop, photo, ratio, boxes) }
  claim every other: Rect {
    if works(other, photo, ratio, boxes) { result is some(crop) and crop.width >= other.width }
  }

  // A headline that fills the crop and avoids nothing rules out no crop.
  goal = Goal { ratio, boxes, share: Share { width: 100, height: 100 }, avoided: [] }
  prove every other: Rect {
    if works(other, photo, ratio, boxes) { goal.is_met(Layout { crop: other, headline: other }) }
  }

  goal.best_layout(photo)?.crop
}

// Returns the largest crop that the boxes allow and that has a quiet spot for the headline.
pub fn best_crop_with_room(
  photo: Dimensions,
  ratio: Ratio,
  boxes: [MarkedBox],
  share: Share,
) -> Rect? {
  proved require are_in_range(boxes)
  claim if result is some(crop) {
    works(crop, photo, ratio, boxes) and any spot: Rect { is_quiet(spot, crop, share, boxes) }
  }

  claim every other: Rect, spot: Rect {
    if works(other, photo, ratio, boxes) and is_quiet(spot, other, share, boxes) {
      result is some(crop) and crop.width >= other.width
    }
  }

  goal = Goal { ratio, boxes, share, avoided: boxes }
  goal.best_layout(photo)?.crop
}

// The crop has to honor `boxes`, and the headline can't overlap any of `avoided`.
data Goal { ratio: Ratio, boxes: [MarkedBox], share: Share, avoided: [MarkedBox] }

data Layout { crop: Rect, headline: Rect }

spec fn Goal.has_shape(self, layout: Layout) -> Bool {
  @ratio.matches(layout.crop) and is_quiet(layout.headline, layout.crop, @share, [])
}

spec fn Goal.suits_boxes(self, layout: Layout) -> Bool {
  is_clear(layout.headline, @avoided) and every box in @boxes { box.allows(layout.crop) }
}

spec fn Goal.is_met(self, layout: Layout) -> Bool { @has_shape(layout) and @suits_boxes(layout) }

// The layouts that a branch of the search has left to choose from.
data Choices { crop: Region, headline: Region }

spec fn Choices.has(self, layout: Layout) -> Bool {
  @crop.has(layout.crop) and @headline.has(layout.headline)
}

spec fn is_as_large(found: Layout?, other: Layout) -> Bool {
  found is some(layout) and layout.crop.width >= other.crop.width
}

fn Goal.best_layout(self, photo: Dimensions) -> Layout? {
  proved require are_in_range(@boxes)
  claim if result is some(layout) { photo.bounds().contains(layout.crop) and @is_met(layout) }
  claim every other: Layout {
    if photo.bounds().contains(other.crop) and @is_met(other) { is_as_large(result, other) }
  }

  anywhere = Region.inside(photo.bounds())
  @improve(none, Choices { crop: anywhere, headline: anywhere }, focus_of(photo, @boxes))
}

// Returns the best of these choices, or `so_far` if none of them is better.
fn Goal.improve(self, so_far: Layout?, choices: Choices, focus: Rect) -> Layout? {
  proved require choices.crop.is_in_range()
  claim result == so_far or (result is some(layout) and choices.has(layout) and @is_met(layout))
  claim if so_far is some(layout) { is_as_large(result, layout) }
  claim every other: Layout {
    if choices.has(other) and @is_met(other) { is_as_large(result, other) }
  }

  proposal = @propose(choices, focus) else return so_far
  if so_far is some(rival) and not is_better(proposal.crop, rival.crop, focus) { return so_far }

  parts = @split(choices, proposal) else return proposal
  var best = so_far
  for at, part in parts {
    invariant every done in 0..at {
      every other: Layout {
        if parts[done].has(other) and @is_met(other) { is_as_large(best, other) }
      }
    }

    best = @improve(best, part, focus)
  }

  best
}

// If a box objects to the proposal, returns the choices that it leaves.
fn Goal.split(self, choices: Choices, proposal: Layout) -> List<Choices>? {
  claim if result is none { @suits_boxes(proposal) }
  claim if result is some(parts) {
    every part in parts {
      every layout: Layout {
        if part.has(layout) { choices.has(layout) }
      }
    }
  }

  claim if result is some(parts) {
    every layout: Layout {
      if choices.has(layout) and @suits_boxes(layout) {
        any part in parts { part.has(layout) }
      }
    }
  }

  if @boxes.first_where(box => not box.allows(proposal.crop)) is some(box) {
    return allowed_parts(choices.crop, box).map(crop => Choices { ..choices, crop })
  }

  covered = try @avoided.first_where(box => proposal.headline.overlaps(box.area))
  choices.headline.clear_of(covered.area).map(headline => Choices { ..choices, headline })
}

fn allowed_parts(region: Region, box: MarkedBox) -> List<Region> {
  claim every crop: Rect {
    (any part in result { part.has(crop) }) == (region.has(crop) and box.allows(crop))
  }

  match box.mark {
    :keep => [region.around(box.area)]
    :leave_out => region.clear_of(box.area)
    :whole => [region.around(box.area)] + region.clear_of(box.area)
    :trim => [region.around_middle_of(box.area)]
  }
}

// Returns the best of these choices, without looking at the boxes.
fn Goal.propose(self, choices: Choices, focus: Rect) -> Layout? {
  proved require choices.crop.is_in_range()
  claim if result is some(layout) { choices.has(layout) and @has_shape(layout) }
  claim every other: Layout {
    if choices.has(other) and @has_shape(other) { is_as_large(result, other) }
  }

  across = Axis {
    crop: choices.crop.across,
    headline: choices.headline.across,
    percent: @share.width,
  }

  down = Axis { crop: choices.crop.down, headline: choices.headline.down, percent: @share.height }
  Dimensions { width, height } = try @ratio.largest_within(across.longest(), down.longest())
  (x, headline_x) = try across.place(width, centered(width, focus.x, focus.width))
  (y, headline_y) = try down.place(height, centered(height, focus.y, focus.height))
  Layout {
    crop: Rect { x, y, width, height },
    headline: Rect {
      x: headline_x,
      y: headline_y,
      width: portion(width, @share.width),
      height: portion(height, @share.height),
    },
  }
}

// The choices along one axis. The two axes have only the crop's proportions in common.
data Axis { crop: Limits, headline: Limits, percent: Percent }

spec fn Axis.admits(self, start: Int, length: Length, headline_start: Int) -> Bool {
  @crop.admit(start, length)
    and @headline.admit(headline_start, portion(length, @percent))
    and start <= headline_start <= start + length - portion(length, @percent)
}

// No crop can be longer than this, or it or its headline would pass a limit.
fn Axis.longest(self) -> Int {
  claim every start: Int, length: Length, headline_start: Int {
    if @admits(start, length, headline_start) { length <= result }
  }

  min(@crop.max_end - @crop.min_start, @headline_room() * 100 / @percent)
}

fn Axis.headline_room(self) -> Int {
  min(@crop.max_end, @headline.max_end) - max(@crop.min_start, @headline.min_start)
}

// Returns where the crop and its headline start, with the crop as near to `ideal` as it can be.
fn Axis.place(self, length: Length, ideal: Int) -> (Int, Int)? {
  proved require length <= @longest()
  claim if result is some((start, headline_start)) { @admits(start, length, headline_start) }

  // Up to `longest`, a longer crop is easier to place. That's why only one size has to be tried.
  claim every start: Int, shorter: Length, headline_start: Int {
    if shorter <= length and @admits(start, shorter, headline_start) { result is not none }
  }

  headline_length = portion(length, @percent)

  // The headline never grows faster than its crop, so the room around it never shrinks.
  prove every shorter: Length {
    if shorter <= length {
      0 <= headline_length - portion(shorter, @percent) <= length - shorter
    }
  }

  (first_spot, last_spot) = @headline.starts(headline_length)
  (first_start, last_start) = @crop.starts(length)
  first = max(first_start, first_spot + headline_length - length)
  last = min(last_start, last_spot)
  if first_spot > last_spot or first > last { return none }

  start = ideal.clamp(first, last)
  (start, max(start, first_spot))
}

// What a crop should be centered on: all the things to keep or trim, or else the whole photograph.
fn focus_of(photo: Dimensions, boxes: [MarkedBox]) -> Rect {
  proved require are_in_range(boxes)

  var focus: Rect? = none
  for box in boxes {
    invariant if focus is some(joined) { joined.is_in_range() }

    if box.mark.is_kept { focus = box.area.joined_with(focus else box.area) }
  }

  focus else photo.bounds()
}

// Where something of this length starts if it has the same middle as the focus.
fn centered(length: Int, focus_start: Int, focus_length: Int) -> Int {
  focus_start + (focus_length - length).floor_div(2)
}

fn is_better(crop: Rect, rival: Rect, focus: Rect) -> Bool {
  if crop.width != rival.width { return crop.width > rival.width }
  distance_off_center(crop, focus) < distance_off_center(rival, focus)
}

fn distance_off_center(crop: Rect, focus: Rect) -> Int {
  (crop.x - centered(crop.width, focus.x, focus.width)).abs()
    + (crop.y - centered(crop.height, focus.y, focus.height)).abs()
}
