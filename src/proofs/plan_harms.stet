// What must never happen to the editor, proved of every plan.
part of plan

// Every crop that any plan has is inside the photograph and in proportion, and a suggested one
// honors each box, pixel by pixel.
pub proof fn no_crop_does_harm(plan: Plan, at: Size) {
  require at < plan.shapes.size

  claim if plan.outcomes[at].framing() is some(framing) {
    framing.crop.x + framing.crop.width <= plan.photo.width
      and framing.crop.y + framing.crop.height <= plan.photo.height
      and framing.crop.width * plan.shapes[at].ratio.height
        == framing.crop.height * plan.shapes[at].ratio.width
  }

  // A box is cut only if this shape trims it, and then it's one to keep and its middle is there.
  claim if plan.outcomes[at] is :suggested(framing) {
    every box_at, box in plan.boxes {
      if plan.shapes[at].exceptions.get(box_at) == :trim {
        box.mark == :keep
          and framing.crop.has_pixel(
            box.area.x + box.area.width / 2,
            box.area.y + box.area.height / 2,
          )
      } else {
        every x: Int, y: Int, other_x: Int, other_y: Int {
          if box.area.has_pixel(x, y) and box.area.has_pixel(other_x, other_y) {
            framing.crop.has_pixel(x, y) == framing.crop.has_pixel(other_x, other_y)
          }
        }
      }
    }
  }

  claim if plan.outcomes[at] is :suggested(framing) {
    every box_at, box in plan.boxes {
      mark = plan.shapes[at].exceptions.get(box_at) else box.mark
      every x: Int, y: Int {
        if box.area.has_pixel(x, y) and mark is :keep | :leave_out {
          framing.crop.has_pixel(x, y) == (mark == :keep)
        }
      }
    }
  }
}

// Every pixel of every headline is in its crop, and in no box.
pub proof fn no_headline_does_harm(plan: Plan, at: Size) {
  require at < plan.shapes.size

  claim if plan.outcomes[at].framing() is some(framing) and framing.headline is some(spot) {
    every x: Int, y: Int {
      if spot.has_pixel(x, y) {
        framing.crop.has_pixel(x, y) and every box in plan.boxes { not box.area.has_pixel(x, y) }
      }
    }
  }
}

// What becomes of a shape doesn't depend on the other shapes at all.
pub proof fn no_shape_affects_another(plan: Plan, at: Size, other: Plan, other_at: Size) {
  require at < plan.shapes.size, other_at < other.shapes.size
  require other.photo == plan.photo, other.boxes == plan.boxes
  require other.shapes[other_at] == plan.shapes[at]
  claim other.outcomes[other_at] == plan.outcomes[at]
}

// The editor is never sent after a box that isn't there, or left with no crop once she has deleted
// all the boxes that were named.
pub proof fn deleting_what_is_named_gives_a_crop(before: Plan, after: Plan, at: Size) {
  require at < before.shapes.size, at < after.shapes.size, after.photo == before.photo
  require after.shapes[at] == Shape { ..before.shapes[at], exceptions: after.shapes[at].exceptions }

  spec earlier = before.shapes[at].exceptions.marking(before.boxes)
  spec left = after.shapes[at].exceptions.marking(after.boxes)
  claim if before.outcomes[at] is :blocked(named) {
    every box in named { earlier.has(box) }
  }

  claim if before.outcomes[at] is :blocked(named)
      and every box in left { earlier.has(box) and not named.has(box) } {
    after.outcomes[at] is :suggested(_)
  }

  // A crop that works but for the named boxes works outright once they're gone.
  ratio = before.shapes[at].ratio
  if before.outcomes[at] is :blocked(gone)
      and every box in left { earlier.has(box) and not gone.has(box) } {
    prove every crop: Rect {
      if works_except(crop, before.photo, ratio, earlier, gone) {
        works(crop, after.photo, ratio, left)
      }
    }
  }
}

// If a pixel of the copy shows any part of one that a box had, the box has it.
pub proof fn scaling_uncovers_nothing(
  before: Plan,
  after: Plan,
  at: Size,
  x: Int,
  y: Int,
  copy_x: Int,
  copy_y: Int,
) {
  require after.is_scaled_from(before), at < before.boxes.size
  require before.boxes[at].area.has_pixel(x, y)
  require shows_part_of(copy_x, after.photo.width, x, before.photo.width)
  require shows_part_of(copy_y, after.photo.height, y, before.photo.height)
  claim after.boxes[at].area.has_pixel(copy_x, copy_y)
}

// Whether one of `count` columns or rows overlaps one of `other_count` that span the same picture.
spec fn shows_part_of(at: Int, count: Int, other_at: Int, other_count: Int) -> Bool {
  at * other_count < (other_at + 1) * count and other_at * count < (at + 1) * other_count
}

// A plan that was scaled can be scaled straight back.
pub proof fn scaling_can_be_reversed(before: Plan, scaled: Dimensions) {
  claim if before.scaled_to(scaled) returns after { not (after.scaled_to(before.photo) fails _) }

  // The two sizes are the same picture either way, and each pin had room in the size it came from.
  prove is_same_picture(before.photo, scaled) == is_same_picture(scaled, before.photo)
  prove every shape in before.shapes { can_be_scaled(shape, before.photo) }
}
