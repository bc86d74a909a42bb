// Names the boxes that stand in the way when no crop works.
import ./boxes { MarkedBox, are_in_range, works }
import ./geometry { Dimensions, Ratio, Rect }
import ./search { best_crop }

pub spec fn rule_out_every_crop(boxes: [MarkedBox], photo: Dimensions, ratio: Ratio) -> Bool {
  every crop: Rect { not works(crop, photo, ratio, boxes) }
}

// Together these boxes rule out every crop, and without any one of them they wouldn't.
spec fn is_conflict(group: [MarkedBox], photo: Dimensions, ratio: Ratio) -> Bool {
  rule_out_every_crop(group, photo, ratio) and every box in group {
    any crop: Rect { works_except(crop, photo, ratio, group, [box]) }
  }
}

pub spec fn is_in_a_conflict(
  box: MarkedBox,
  photo: Dimensions,
  ratio: Ratio,
  boxes: [MarkedBox],
) -> Bool {
  any group: List<MarkedBox> {
    group.has(box)
      and is_conflict(group, photo, ratio)
      and every member in group { boxes.has(member) }
  }
}

// Whether this crop would work if the ignored boxes weren't there.
pub spec fn works_except(
  crop: Rect,
  photo: Dimensions,
  ratio: Ratio,
  boxes: [MarkedBox],
  ignored: [MarkedBox],
) -> Bool {
  works(crop, photo, ratio, []) and every box in boxes { ignored.has(box) or box.allows(crop) }
}

// Returns the boxes of one conflict after another, until the boxes that are left allow a crop. The
// photograph has to be large enough for the ratio.
pub fn in_the_way(photo: Dimensions, ratio: Ratio, boxes: [MarkedBox]) -> List<MarkedBox> {
  proved require are_in_range(boxes) and not rule_out_every_crop([], photo, ratio)

  // No box is blamed for nothing.
  claim every box in result { is_in_a_conflict(box, photo, ratio, boxes) }

  // The boxes that are named are enough to explain why no crop works.
  claim if rule_out_every_crop(boxes, photo, ratio) { rule_out_every_crop(result, photo, ratio) }

  // Dealing with them is enough to get a crop.
  claim any crop: Rect { works_except(crop, photo, ratio, boxes, result) }

  // The last box of each conflict is set aside. With the things to keep first, they stay, so that
  // everything that clashes with one of them is named.
  var left = boxes.sorted_by(box => not box.mark.is_kept), named = List<MarkedBox>()
  while find_conflict(photo, ratio, left) is some(conflict) {
    invariant every box in left { boxes.has(box) }
    invariant every box in named { is_in_a_conflict(box, photo, ratio, boxes) }
    invariant every box in boxes { left.has(box) or named.has(box) }
    invariant if not named.is_empty() { rule_out_every_crop(named, photo, ratio) }

    last =
      copy (left.last_where(box => conflict.has(box)) else panic("the photograph is too small"))
    left.retain(box => box != last)
    named.extend(conflict)
  }

  // The boxes that are left allow a crop, so if all of them together don't, some were named.
  prove if rule_out_every_crop(boxes, photo, ratio) { not named.is_empty() }
  in_order = boxes.filter(box => named.has(box))

  // Putting them in order loses none, so a crop that suited these would suit the named ones.
  prove every crop: Rect {
    if works(crop, photo, ratio, in_order) { works(crop, photo, ratio, named) }
  } by {
    prove every box in named { in_order.has(box) }
  }

  in_order
}

// Returns a conflict among these boxes, or none if they allow a crop.
fn find_conflict(photo: Dimensions, ratio: Ratio, boxes: [MarkedBox]) -> List<MarkedBox>? {
  proved require are_in_range(boxes)
  claim if result is none {
    any crop: Rect { works(crop, photo, ratio, boxes) }
  }

  claim if result is some(group) {
    is_conflict(group, photo, ratio) and every box in group { boxes.has(box) }
  }

  // Gathering only the boxes that object keeps each search small.
  var suspects = List<MarkedBox>()
  while best_crop(photo, ratio, suspects) is some(crop) {
    invariant every box in suspects { boxes.has(box) }

    suspects.push(try boxes.first_where(box => not box.allows(crop)))
  }

  var group = copy suspects
  for at, suspect in suspects {
    invariant rule_out_every_crop(group, photo, ratio)
    invariant every box in group { suspects.has(box) }
    invariant every box in suspects[..at] {
      if group.has(box) {
        any crop: Rect { works_except(crop, photo, ratio, group, [box]) }
      }
    }

    others = group.filter(box => box != suspect)
    if best_crop(photo, ratio, others) is none { group = others }
  }

  group
}
