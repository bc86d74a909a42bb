// The shapes that the photograph has to serve as, and what becomes of each.
import ./blockers { in_the_way, is_in_a_conflict, rule_out_every_crop, works_except }
import ./boxes { MarkedBox, are_in_range, works }
import ./exceptions { Exceptions }
import ./geometry { Dimensions, Ratio, Rect }
import ./headline { Share, is_quiet, quiet_spot }
import ./search { best_crop, best_crop_with_room }

// `headline` is none for a shape that carries none. `pin` is a crop that was placed by hand.
pub data Shape {
  name: Text,
  ratio: Ratio,
  headline: Share? = none,
  pin: Rect? = none,
  exceptions: Exceptions = Exceptions.empty(),
}

// `headline` is none if the shape has no headline, or if the crop has no room for it.
pub data Framing { crop: Rect, headline: Rect? }

// The boxes that are in the way have the marks that the shape gives them.
pub type Outcome = suggested(Framing) | pinned(Framing) | blocked(List<MarkedBox>) | photo_too_small

pub fn Outcome.framing(self) -> Framing? {
  claim if self is :suggested(framing) | :pinned(framing) {
    result == framing
  } else {
    result is none
  }

  match self {
    :suggested(framing) | :pinned(framing) => framing
    :blocked(_) | :photo_too_small => none
  }
}

// All that the editor is promised about an outcome, given the boxes as they're marked for this
// shape.
pub spec fn Shape.is_served_by(
  self,
  outcome: Outcome,
  photo: Dimensions,
  boxes: [MarkedBox],
) -> Bool {
  match outcome {
    :suggested(framing) => @pin is none
      and works(framing.crop, photo, @ratio, boxes)
      and @has_right_headline(framing, boxes)
      and @is_wide_enough(framing.crop, photo, boxes)
      and every other: Rect {
        if works(other, photo, @ratio, boxes) and @is_wide_enough(other, photo, boxes) {
          not @prefers(other, framing.crop, boxes)
        }
      }
    :pinned(framing) => @pin == framing.crop and @has_right_headline(framing, boxes)
    :blocked(named) => @pin is none
      and not named.is_empty()
      and rule_out_every_crop(boxes, photo, @ratio)
      and rule_out_every_crop(named, photo, @ratio)
      and (every box in named { is_in_a_conflict(box, photo, @ratio, boxes) })
      and any crop: Rect { works_except(crop, photo, @ratio, boxes, named) }
    :photo_too_small => @pin is none and rule_out_every_crop([], photo, @ratio)
  }
}

spec fn Shape.has_room_in(self, crop: Rect, boxes: [MarkedBox]) -> Bool {
  @headline is some(share) and any spot: Rect { is_quiet(spot, crop, share, boxes) }
}

spec fn Shape.has_right_headline(self, framing: Framing, boxes: [MarkedBox]) -> Bool {
  spot = framing.headline else return not @has_room_in(framing.crop, boxes)
  @headline is some(share) and is_quiet(spot, framing.crop, share, boxes)
}

// Whether it's at least three quarters as wide as every crop that works.
spec fn Shape.is_wide_enough(self, crop: Rect, photo: Dimensions, boxes: [MarkedBox]) -> Bool {
  every other: Rect {
    if works(other, photo, @ratio, boxes) { 4 * crop.width >= 3 * other.width }
  }
}

// Among the crops that are wide enough, room for the headline comes first, and then size.
spec fn Shape.prefers(self, crop: Rect, rival: Rect, boxes: [MarkedBox]) -> Bool {
  if @has_room_in(crop, boxes) == @has_room_in(rival, boxes) {
    crop.width > rival.width
  } else {
    @has_room_in(crop, boxes)
  }
}

pub fn Shape.outcome(self, photo: Dimensions, boxes: [MarkedBox]) -> Outcome {
  proved require are_in_range(boxes) and if @pin is some(crop) { crop.is_in_range() }
  claim @is_served_by(result, photo, @exceptions.marking(boxes))

  // None of the picture is given up for a headline that then doesn't fit.
  claim if result is :suggested(framing) and framing.headline is none {
    every other: Rect {
      if works(other, photo, @ratio, @exceptions.marking(boxes)) {
        framing.crop.width >= other.width
      }
    }
  }

  @outcome_as_marked(photo, @exceptions.applied_to(boxes))
}

fn Shape.outcome_as_marked(self, photo: Dimensions, boxes: [MarkedBox]) -> Outcome {
  proved require are_in_range(boxes) and if @pin is some(crop) { crop.is_in_range() }
  claim @is_served_by(result, photo, boxes)

  if @pin is some(crop) { return :pinned(@framed(crop, boxes)) }
  largest = best_crop(photo, @ratio, boxes) else {
    if best_crop(photo, @ratio, []) is none { return :photo_too_small }
    return :blocked(in_the_way(photo, @ratio, boxes))
  }

  if @headline is some(share)
      and best_crop_with_room(photo, @ratio, boxes, share) is some(crop)
      and 4 * crop.width >= 3 * largest.width {
    return :suggested(@framed(crop, boxes))
  }

  :suggested(@framed(largest, boxes))
}

fn Shape.framed(self, crop: Rect, boxes: [MarkedBox]) -> Framing {
  proved require crop.is_in_range()
  claim result.crop == crop and @has_right_headline(result, boxes)

  share = @headline else return Framing { crop, headline: none }
  Framing { crop, headline: quiet_spot(crop, share, boxes) }
}
