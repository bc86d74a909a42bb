// A photograph's size, its boxes and its shapes, with the outcome for each shape. A plan never
// changes. An edit makes a new one through `Plan.new`, so an outcome can't be out of date.
part proofs/plan_terms, proofs/plan_harms

import ./blockers { works_except }
import ./boxes { MarkedBox, works }
import ./exceptions { Exceptions }
import ./geometry { Dimensions, Ratio, Rect }
import ./headline { Share }
import ./refusals { BadCopy, BadMark, Misfit }
import ./scaling { is_same_picture, is_scaled_area, is_scaled_crop, scaled_area, scaled_crop }
import ./shapes { Outcome, Shape }

pub type Plan {
  pub readonly photo: Dimensions,
  pub readonly boxes: List<MarkedBox>,
  pub readonly shapes: List<Shape>,
  pub readonly outcomes: List<Outcome>,
}
  claim @outcomes.size == @shapes.size
  claim every at in 0..@shapes.size {
    @shapes[at].is_served_by(@outcomes[at], @photo, @shapes[at].exceptions.marking(@boxes))
  }
  claim fit_together(@photo, @boxes, @shapes)
  // The outcomes depend on nothing else, so the same parts always make the same plan.
  claim every at in 0..@shapes.size { @outcomes[at] == @shapes[at].outcome(@photo, @boxes) }

pub fn Plan.new(photo: Dimensions, take boxes: List<MarkedBox>, take shapes: List<Shape>) -> Plan {
  // No parts can crash the search. Its depth grows with the number of boxes, and isn't limited.
  claim never panics except ["deep recursion"]
  claim succeeds == fit_together(photo, old boxes, old shapes)
  claim if succeeds { result.is_made_of(photo, old boxes, old shapes) }

  check_names(boxes.map(box => box.name))
  check_names(shapes.map(shape => shape.name))
  for box in boxes {
    if not photo.bounds().contains(box.area) { fail Misfit.box_outside(box.name) }
    if box.mark == :trim { fail BadMark.trim_as_own_mark(box.name) }
  }

  for shape in shapes {
    crop = shape.pin else continue
    if not photo.bounds().contains(crop) { fail Misfit.pin_outside(shape.name) }
    if not shape.ratio.matches(crop) { fail Misfit.pin_out_of_proportion(shape.name) }
  }

  for shape in shapes { check_exceptions(shape, boxes) }

  outcomes = shapes.map(shape => shape.outcome(photo, boxes))
  Plan { photo, boxes, shapes, outcomes }
}

// Messages and the saved file refer to boxes and shapes by name.
fn check_names(names: [Text]) {
  claim succeeds == are_usable(names)

  var seen = Set<Text>()
  for name in names {
    if name.is_blank() { fail Misfit.blank_name }
    if not seen.add(name) { fail Misfit.name_taken(name) }
  }
}

fn check_exceptions(shape: Shape, boxes: [MarkedBox]) {
  claim succeeds == are_allowed(shape.exceptions, boxes)

  if shape.exceptions.end() > boxes.size { fail BadMark.stray_exception(shape.name) }
  for at, box in boxes {
    if shape.exceptions.get(at) == :trim and box.mark != :keep {
      fail BadMark.trimmed_but_not_kept(shape.name, box.name)
    }
  }
}

// A plan with no boxes yet, for the three shapes that most pages need.
pub fn Plan.starter(photo: Dimensions) -> Plan {
  Plan.new(
    photo,
    [],
    [
      Shape {
        name: "Wide banner",
        ratio: Ratio { width: 3, height: 1 },
        headline: Share { width: 35, height: 30 },
      },
      Shape {
        name: "Square tile",
        ratio: Ratio { width: 1, height: 1 },
        headline: Share { width: 60, height: 15 },
      },
      Shape {
        name: "Phone header",
        ratio: Ratio { width: 9, height: 16 },
        headline: Share { width: 80, height: 12 },
      },
    ],
  ) catch _ {
    panic("these shapes fit any photograph")
  }
}

pub fn Plan.with_photo(self, photo: Dimensions) -> Plan {
  claim succeeds == fit_together(photo, @boxes, @shapes)
  claim if succeeds { result.is_made_of(photo, @boxes, @shapes) }

  Plan.new(photo, copy @boxes, copy @shapes)
}

// The same plan, for a larger or smaller copy of the photograph.
pub fn Plan.scaled_to(self, scaled: Dimensions) -> Plan {
  claim succeeds
    == (is_same_picture(@photo, scaled) and every shape in @shapes { can_be_scaled(shape, scaled) })
  claim if succeeds { result.photo == scaled and result.is_scaled_from(self) }
  claim if scaled == @photo { succeeds and result == self }

  if not is_same_picture(@photo, scaled) { fail BadCopy.another_picture(@photo, scaled) }

  boxes = @boxes.map(box => MarkedBox { ..box, area: scaled_area(box.area, @photo, scaled) })
  shapes = @shapes.map(shape => with_scaled_pin(shape, @photo, scaled))
  Plan.new(scaled, boxes, shapes)
}

fn with_scaled_pin(shape: Shape, photo: Dimensions, scaled: Dimensions) -> Shape {
  claim succeeds == can_be_scaled(shape, scaled)
  claim if succeeds { is_scaled_shape(result, shape, photo, scaled) }
  claim if succeeds and scaled == photo { result == shape }

  crop = shape.pin else return shape
  pin = scaled_crop(crop, shape.ratio, photo, scaled)
    else fail BadCopy.too_small_for_pin(shape.name, shape.ratio)
  Shape { ..shape, pin }
}

// Replaces a box, or adds one if `at` is the number of boxes.
pub fn Plan.with_box(self, at: Size, box: MarkedBox) -> Plan {
  require at <= @boxes.size
  claim succeeds == fit_together(@photo, stored_at(@boxes, at, box), @shapes)
  claim if succeeds {
    result.is_made_of(@photo, stored_at(@boxes, at, box), @shapes)
  }

  Plan.new(@photo, replaced(@boxes, at, box), @shapes)
}

pub fn Plan.without_box(self, at: Size) -> Plan {
  require at < @boxes.size
  claim result.lacks_only_box(self, at)

  shapes = @shapes.map(shape => Shape { ..shape, exceptions: shape.exceptions.without_box(at) })
  Plan.new(@photo, @boxes[..at] + @boxes[at + 1..], shapes) catch _ {
    panic("the other boxes still fit")
  }
}

// Replaces a shape, or adds one if `at` is the number of shapes.
pub fn Plan.with_shape(self, at: Size, shape: Shape) -> Plan {
  require at <= @shapes.size
  claim succeeds == fit_together(@photo, @boxes, stored_at(@shapes, at, shape))
  claim if succeeds {
    result.is_made_of(@photo, @boxes, stored_at(@shapes, at, shape))
  }

  Plan.new(@photo, @boxes, replaced(@shapes, at, shape))
}

pub fn Plan.without_shape(self, at: Size) -> Plan {
  require at < @shapes.size
  claim result.is_made_of(@photo, @boxes, @shapes.without(at))

  Plan.new(@photo, @boxes, @shapes[..at] + @shapes[at + 1..]) catch _ {
    panic("the other shapes still fit")
  }
}

// The boxes as they're marked for this shape. In a plan with no shapes, they have their own marks.
pub fn Plan.boxes_for(self, shape_at: Size) -> List<MarkedBox> {
  shape = @shapes.get(shape_at) else return @boxes
  shape.exceptions.applied_to(@boxes)
}

pub fn Plan.has_exception(self, shape_at: Size, box_at: Size) -> Bool {
  @shapes.get(shape_at) is some(shape) and shape.exceptions.get(box_at) is not none
}

// A shape is in trouble if it has no crop, or one that breaks a box as it's marked for that shape.
pub fn Plan.has_trouble(self, at: Size) -> Bool {
  require at < @shapes.size
  claim result
    == not (@outcomes[at].framing() is some(framing)
      and works(framing.crop, @photo, @shapes[at].ratio, @shapes[at].exceptions.marking(@boxes)))

  match @outcomes[at] {
    :suggested(_) => false
    :pinned(framing) => @boxes_for(at).any(box => not box.allows(framing.crop))
    :blocked(_) | :photo_too_small => true
  }
}

pub fn Plan.unused_box_name(self) -> Text {
  var number = @boxes.size + 1
  while @boxes.any(box => box.name == "Box {number}") { number += 1 }
  "Box {number}"
}

fn replaced<T: Copy>(items: [T], at: Size, take item: T) -> List<T> {
  var changed = copy items
  if at == items.size { changed.push(item) } else { changed[at] = item }
  changed
}
