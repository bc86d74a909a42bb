// A photograph's size, its boxes and its shapes, with the outcome for each shape. A plan never
// changes. An edit makes a new one through `Plan.new`, so an outcome can't be out of date.
import ./blockers { works_except }
import ./boxes { MarkedBox, works }
import ./exceptions { Exceptions }
import ./geometry { Dimensions, Ratio, Rect }
import ./headline { Share }
import ./scaling { is_same_picture, is_scaled_area, is_scaled_crop, scaled_area, scaled_crop }
import ./shapes { Outcome, Shape }

pub type Plan {
  pub readonly photo: Dimensions,
  pub readonly boxes: List<MarkedBox>,
  pub readonly shapes: List<Shape>,
  pub readonly outcomes: List<Outcome>,
}
  claim @outcomes.size == @shapes.size
  claim every at in 0..@shapes.size {
    @shapes[at].is_served_by(@outcomes[at], @photo, @shapes[at].exceptions.marking(@boxes))
  }
  claim fit_together(@photo, @boxes, @shapes)
  // The outcomes depend on nothing else, so the same parts always make the same plan.
  claim every at in 0..@shapes.size { @outcomes[at] == @shapes[at].outcome(@photo, @boxes) }

// Whether these parts make a plan.
pub spec fn fit_together(photo: Dimensions, boxes: [MarkedBox], shapes: [Shape]) -> Bool {
  are_usable(boxes.map(box => box.name))
    and are_usable(shapes.map(shape => shape.name))
    and (every box in boxes { photo.bounds().contains(box.area) and box.mark != :trim })
    and (every shape in shapes { are_allowed(shape.exceptions, boxes) })
    and every shape in shapes {
      if shape.pin is some(crop) { photo.bounds().contains(crop) and shape.ratio.matches(crop) }
    }
}

// Each exception has a box, and only a box to keep is trimmed.
spec fn are_allowed(exceptions: Exceptions, boxes: [MarkedBox]) -> Bool {
  exceptions.end() <= boxes.size and every at, box in boxes {
    if exceptions.get(at) == :trim { box.mark == :keep }
  }
}

// No name is blank, and none is used twice.
spec fn are_usable(names: [Text]) -> Bool {
  every at, name in names {
    not name.is_blank() and every earlier in 0..at { names[earlier] != name }
  }
}

pub spec fn Plan.is_made_of(self, photo: Dimensions, boxes: [MarkedBox], shapes: [Shape]) -> Bool {
  @photo == photo and @boxes == boxes and @shapes == shapes
}

// Every shape is still there, with the pin that it had or with none, and a new shape has none.
pub spec fn Plan.keeps_pins_of(self, earlier: Plan) -> Bool {
  @shapes.size >= earlier.shapes.size
    and every at, shape in @shapes { shape.pin == earlier.shapes.get(at)?.pin }
}

// The same for its exceptions.
pub spec fn Plan.keeps_exceptions_of(self, earlier: Plan) -> Bool {
  @shapes.size >= earlier.shapes.size and every at, shape in @shapes {
    if at < earlier.shapes.size {
      shape.exceptions == earlier.shapes[at].exceptions
    } else {
      shape.exceptions.is_empty()
    }
  }
}

// Whether this box is gone, with its exceptions, and all else is as it was.
pub spec fn Plan.lacks_only_box(self, earlier: Plan, gone: Int) -> Bool {
  0 <= gone < earlier.boxes.size
    and @photo == earlier.photo
    and @boxes == earlier.boxes.without(gone)
    and @shapes.size == earlier.shapes.size
    and every at, shape in earlier.shapes {
      @shapes[at] == Shape { ..shape, exceptions: @shapes[at].exceptions }
        and every box_at in 0..@boxes.size {
          @shapes[at].exceptions.get(box_at)
            == shape.exceptions.get(if box_at < gone { box_at } else { box_at + 1 })
        }
    }
}

// Whether all is as it was, but for the box at this position, which may be a new last one.
pub spec fn Plan.differs_only_in_box(self, earlier: Plan, at: Int) -> Bool {
  @boxes.get(at) is some(box)
    and @is_made_of(earlier.photo, stored_at(earlier.boxes, at, box), earlier.shapes)
}

// The same for a shape.
pub spec fn Plan.differs_only_in_shape(self, earlier: Plan, at: Int) -> Bool {
  @shapes.get(at) is some(shape)
    and @is_made_of(earlier.photo, earlier.boxes, stored_at(earlier.shapes, at, shape))
}

// The same for a shape's pin.
pub spec fn Plan.differs_only_in_pin(self, earlier: Plan, at: Int) -> Bool {
  @differs_only_in_shape(earlier, at)
    and earlier.shapes.get(at) is some(shape)
    and @shapes[at] == Shape { ..shape, pin: @shapes[at].pin }
}

// The same for one shape's exception for one box.
pub spec fn Plan.differs_only_in_exception(self, earlier: Plan, at: Int, box_at: Int) -> Bool {
  @differs_only_in_shape(earlier, at)
    and earlier.shapes.get(at) is some(shape)
    and @shapes[at] == Shape { ..shape, exceptions: @shapes[at].exceptions }
    and every other in 0..@boxes.size {
      other == box_at or @shapes[at].exceptions.get(other) == shape.exceptions.get(other)
    }
}

// Whether the boxes and the pins have followed the photograph to its size, and all else is as it
// was.
pub spec fn Plan.is_scaled_from(self, earlier: Plan) -> Bool {
  @boxes.size == earlier.boxes.size
    and @shapes.size == earlier.shapes.size
    and (every at, box in earlier.boxes {
      @boxes[at] == MarkedBox { ..box, area: @boxes[at].area }
        and is_scaled_area(@boxes[at].area, box.area, earlier.photo, @photo)
    })
    and every at, shape in earlier.shapes {
      is_scaled_shape(@shapes[at], shape, earlier.photo, @photo)
    }
}

spec fn is_scaled_shape(
  after: Shape,
  before: Shape,
  photo: Dimensions,
  scaled: Dimensions,
) -> Bool {
  crop = before.pin else return after == before
  after.pin is some(pin)
    and after == Shape { ..before, pin }
    and is_scaled_crop(pin, crop, before.ratio, photo, scaled)
}

// The same items in the same order, but with `item` at this position, which may be a new last one.
pub spec fn stored_at<T: Exact>(items: [T], at: Int, item: T) -> [T] {
  if 0 <= at < items.size { items.with_item_at(at, item) } else { items + [item] }
}

// Why some parts don't make a plan, or a plan can't be scaled. A Text is the name of a box or a
// shape.
pub type Misfit =
  | blank_name
  | name_taken(Text)
  | box_outside(Text)
  | pin_outside(Text)
  | pin_out_of_proportion(Text)
  | stray_exception(Text)
  | unknown_box(shape: Text, box: Text)
  | two_exceptions(shape: Text, box: Text)
  | trimmed_but_not_kept(shape: Text, box: Text)
  | trim_as_own_mark(Text)
  | another_picture(photo: Dimensions, scaled: Dimensions)
  | too_small_for_pin(shape: Text, ratio: Ratio)

pub fn Misfit.message(self) -> Text {
  match self {
    :blank_name => "A name can't be blank."
    :name_taken(name) => "The name {name} is already taken."
    :box_outside(name) => "The box {name} doesn't fit inside the photograph."
    :pin_outside(name) => "The crop pinned for {name} doesn't fit inside the photograph."
    :pin_out_of_proportion(name) => "The crop pinned for {name} has the wrong proportions."
    :stray_exception(name) => "The shape {name} has an exception for a box that isn't there."
    :unknown_box(shape, box) =>
      "The shape {shape} has an exception for {box}, but no box has that name."
    :two_exceptions(shape, box) => "The shape {shape} has more than one exception for {box}."
    :trimmed_but_not_kept(shape, box) =>
      "The shape {shape} trims {box}, so that box's own mark has to be keep."
    :trim_as_own_mark(name) => "The box {name} is marked trim, which can only be an exception."
    :another_picture(photo, scaled) => {
      height = (scaled.width * photo.height).ceil_div(photo.width)
      "That isn't the same picture as {photo}. For that width, try {scaled.width}x{height}."
    }
    :too_small_for_pin(shape, ratio) =>
      "That's too small for the crop pinned for {shape}. An exact {ratio} needs {ratio.unit()}."
  }
}

pub fn Plan.new(photo: Dimensions, take boxes: List<MarkedBox>, take shapes: List<Shape>) -> Plan {
  // No parts can crash the search. Its depth grows with the number of boxes, and isn't limited.
  claim never panics except ["deep recursion"]
  claim succeeds == fit_together(photo, old boxes, old shapes)
  claim if succeeds { result.is_made_of(photo, old boxes, old shapes) }

  check_names(boxes.map(box => box.name))
  check_names(shapes.map(shape => shape.name))
  for box in boxes {
    if not photo.bounds().contains(box.area) { fail Misfit.box_outside(box.name) }
    if box.mark == :trim { fail Misfit.trim_as_own_mark(box.name) }
  }

  for shape in shapes {
    crop = shape.pin else continue
    if not photo.bounds().contains(crop) { fail Misfit.pin_outside(shape.name) }
    if not shape.ratio.matches(crop) { fail Misfit.pin_out_of_proportion(shape.name) }
  }

  for shape in shapes { check_exceptions(shape, boxes) }

  outcomes = shapes.map(shape => shape.outcome(photo, boxes))
  Plan { photo, boxes, shapes, outcomes }
}

// Messages and the saved file refer to boxes and shapes by name.
fn check_names(names: [Text]) {
  claim succeeds == are_usable(names)

  var seen = Set<Text>()
  for name in names {
    if name.is_blank() { fail Misfit.blank_name }
    if not seen.add(name) { fail Misfit.name_taken(name) }
  }
}

fn check_exceptions(shape: Shape, boxes: [MarkedBox]) {
  claim succeeds == are_allowed(shape.exceptions, boxes)

  if shape.exceptions.end() > boxes.size { fail Misfit.stray_exception(shape.name) }
  for at, box in boxes {
    if shape.exceptions.get(at) == :trim and box.mark != :keep {
      fail Misfit.trimmed_but_not_kept(shape.name, box.name)
    }
  }
}

// A plan with no boxes yet, for the three shapes that most pages need.
pub fn Plan.starter(photo: Dimensions) -> Plan {
  Plan.new(
    photo,
    [],
    [
      Shape {
        name: "Wide banner",
        ratio: Ratio { width: 3, height: 1 },
        headline: Share { width: 35, height: 30 },
      },
      Shape {
        name: "Square tile",
        ratio: Ratio { width: 1, height: 1 },
        headline: Share { width: 60, height: 15 },
      },
      Shape {
        name: "Phone header",
        ratio: Ratio { width: 9, height: 16 },
        headline: Share { width: 80, height: 12 },
      },
    ],
  ) catch misfit {
    panic("{misfit.message()}")
  }
}

pub fn Plan.with_photo(self, photo: Dimensions) -> Plan {
  claim succeeds == fit_together(photo, @boxes, @shapes)
  claim if succeeds { result.is_made_of(photo, @boxes, @shapes) }

  Plan.new(photo, copy @boxes, copy @shapes)
}

// The same plan, for a larger or smaller copy of the photograph.
pub fn Plan.scaled_to(self, scaled: Dimensions) -> Plan {
  claim succeeds
    == (is_same_picture(@photo, scaled) and every shape in @shapes { can_be_scaled(shape, scaled) })
  claim if succeeds { result.photo == scaled and result.is_scaled_from(self) }
  claim if scaled == @photo { succeeds and result == self }

  if not is_same_picture(@photo, scaled) { fail Misfit.another_picture(@photo, scaled) }

  boxes = @boxes.map(box => MarkedBox { ..box, area: scaled_area(box.area, @photo, scaled) })
  shapes = @shapes.map(shape => with_scaled_pin(shape, @photo, scaled))
  Plan.new(scaled, boxes, shapes)
}

// A pin needs room for the smallest crop of its shape.
spec fn can_be_scaled(shape: Shape, scaled: Dimensions) -> Bool {
  shape.pin is none or scaled.bounds().contains(shape.ratio.unit().bounds())
}

fn with_scaled_pin(shape: Shape, photo: Dimensions, scaled: Dimensions) -> Shape {
  claim succeeds == can_be_scaled(shape, scaled)
  claim if succeeds { is_scaled_shape(result, shape, photo, scaled) }
  claim if succeeds and scaled == photo { result == shape }

  crop = shape.pin else return shape
  pin = scaled_crop(crop, shape.ratio, photo, scaled)
    else fail Misfit.too_small_for_pin(shape.name, shape.ratio)
  Shape { ..shape, pin }
}

// Replaces a box, or adds one if `at` is the number of boxes.
pub fn Plan.with_box(self, at: Size, box: MarkedBox) -> Plan {
  require at <= @boxes.size
  claim succeeds == fit_together(@photo, stored_at(@boxes, at, box), @shapes)
  claim if succeeds {
    result.is_made_of(@photo, stored_at(@boxes, at, box), @shapes)
  }

  Plan.new(@photo, replaced(@boxes, at, box), @shapes)
}

pub fn Plan.without_box(self, at: Size) -> Plan {
  require at < @boxes.size
  claim result.lacks_only_box(self, at)

  shapes = @shapes.map(shape => Shape { ..shape, exceptions: shape.exceptions.without_box(at) })
  Plan.new(@photo, @boxes[..at] + @boxes[at + 1..], shapes) catch _ {
    panic("the other boxes still fit")
  }
}

// Replaces a shape, or adds one if `at` is the number of shapes.
pub fn Plan.with_shape(self, at: Size, shape: Shape) -> Plan {
  require at <= @shapes.size
  claim succeeds == fit_together(@photo, @boxes, stored_at(@shapes, at, shape))
  claim if succeeds {
    result.is_made_of(@photo, @boxes, stored_at(@shapes, at, shape))
  }

  Plan.new(@photo, @boxes, replaced(@shapes, at, shape))
}

pub fn Plan.without_shape(self, at: Size) -> Plan {
  require at < @shapes.size
  claim result.is_made_of(@photo, @boxes, @shapes.without(at))

  Plan.new(@photo, @boxes, @shapes[..at] + @shapes[at + 1..]) catch _ {
    panic("the other shapes still fit")
  }
}

// The boxes as they're marked for this shape. In a plan with no shapes, they have their own marks.
pub fn Plan.boxes_for(self, shape_at: Size) -> List<MarkedBox> {
  shape = @shapes.get(shape_at) else return @boxes
  shape.exceptions.applied_to(@boxes)
}

pub fn Plan.has_exception(self, shape_at: Size, box_at: Size) -> Bool {
  @shapes.get(shape_at) is some(shape) and shape.exceptions.get(box_at) is not none
}

// Whether the shape has no crop, or one that breaks a box as it's marked for that shape.
pub fn Plan.has_trouble(self, at: Size) -> Bool {
  require at < @shapes.size
  claim result
    == not (@outcomes[at].framing() is some(framing)
      and works(framing.crop, @photo, @shapes[at].ratio, @shapes[at].exceptions.marking(@boxes)))

  match @outcomes[at] {
    :suggested(_) => false
    :pinned(framing) => @boxes_for(at).any(box => not box.allows(framing.crop))
    :blocked(_) | :photo_too_small => true
  }
}

pub fn Plan.unused_box_name(self) -> Text {
  var number = @boxes.size + 1
  while @boxes.any(box => box.name == "Box {number}") { number += 1 }
  "Box {number}"
}

fn replaced<T: Copy>(items: [T], at: Size, take item: T) -> List<T> {
  var changed = copy items
  if at == items.size { changed.push(item) } else { changed[at] = item }
  changed
}

// Every crop that any plan has is inside the photograph and in proportion, and a suggested one
// honors each box, pixel by pixel.
pub proof fn no_crop_does_harm(plan: Plan, at: Size) {
  require at < plan.shapes.size

  claim if plan.outcomes[at].framing() is some(framing) {
    framing.crop.x + framing.crop.width <= plan.photo.width
      and framing.crop.y + framing.crop.height <= plan.photo.height
      and framing.crop.width * plan.shapes[at].ratio.height
        == framing.crop.height * plan.shapes[at].ratio.width
  }

  // A box is cut only if this shape trims it, and then it's one to keep and its middle is there.
  claim if plan.outcomes[at] is :suggested(framing) {
    every box_at, box in plan.boxes {
      if plan.shapes[at].exceptions.get(box_at) == :trim {
        box.mark == :keep
          and framing.crop.has_pixel(
            box.area.x + box.area.width / 2,
            box.area.y + box.area.height / 2,
          )
      } else {
        every x: Int, y: Int, other_x: Int, other_y: Int {
          if box.area.has_pixel(x, y) and box.area.has_pixel(other_x, other_y) {
            framing.crop.has_pixel(x, y) == framing.crop.has_pixel(other_x, other_y)
          }
        }
      }
    }
  }

  claim if plan.outcomes[at] is :suggested(framing) {
    every box_at, box in plan.boxes {
      mark = plan.shapes[at].exceptions.get(box_at) else box.mark
      every x: Int, y: Int {
        if box.area.has_pixel(x, y) and mark is :keep | :leave_out {
          framing.crop.has_pixel(x, y) == (mark == :keep)
        }
      }
    }
  }
}

// Every pixel of every headline is in its crop, and in no box.
pub proof fn no_headline_does_harm(plan: Plan, at: Size) {
  require at < plan.shapes.size

  claim if plan.outcomes[at].framing() is some(framing) and framing.headline is some(spot) {
    every x: Int, y: Int {
      if spot.has_pixel(x, y) {
        framing.crop.has_pixel(x, y) and every box in plan.boxes { not box.area.has_pixel(x, y) }
      }
    }
  }
}

// What becomes of a shape doesn't depend on the other shapes at all.
pub proof fn no_shape_affects_another(plan: Plan, at: Size, other: Plan, other_at: Size) {
  require at < plan.shapes.size, other_at < other.shapes.size
  require other.photo == plan.photo, other.boxes == plan.boxes
  require other.shapes[other_at] == plan.shapes[at]
  claim other.outcomes[other_at] == plan.outcomes[at]
}

// If a pixel of the copy shows any part of one that a box had, the box has it.
pub proof fn scaling_uncovers_nothing(
  before: Plan,
  after: Plan,
  at: Size,
  x: Int,
  y: Int,
  copy_x: Int,
  copy_y: Int,
) {
  require after.is_scaled_from(before), at < before.boxes.size
  require before.boxes[at].area.has_pixel(x, y)
  require shows_part_of(copy_x, after.photo.width, x, before.photo.width)
  require shows_part_of(copy_y, after.photo.height, y, before.photo.height)
  claim after.boxes[at].area.has_pixel(copy_x, copy_y)
}

// A plan that was scaled can be scaled straight back.
pub proof fn scaling_can_be_reversed(before: Plan, scaled: Dimensions) {
  claim if before.scaled_to(scaled) returns after { not (after.scaled_to(before.photo) fails _) }
}

// Whether one of `count` columns or rows overlaps one of `other_count` that span the same picture.
spec fn shows_part_of(at: Int, count: Int, other_at: Int, other_count: Int) -> Bool {
  at * other_count < (other_at + 1) * count and other_at * count < (at + 1) * other_count
}

// The editor is never sent after a box that isn't there, or left with no crop once she has deleted
// all the boxes that were named.
pub proof fn deleting_what_is_named_gives_a_crop(before: Plan, after: Plan, at: Size) {
  require at < before.shapes.size, at < after.shapes.size, after.photo == before.photo
  require after.shapes[at] == Shape { ..before.shapes[at], exceptions: after.shapes[at].exceptions }

  spec earlier = before.shapes[at].exceptions.marking(before.boxes)
  spec left = after.shapes[at].exceptions.marking(after.boxes)
  claim if before.outcomes[at] is :blocked(named) {
    every box in named { earlier.has(box) }
  }

  claim if before.outcomes[at] is :blocked(named)
      and every box in left { earlier.has(box) and not named.has(box) } {
    after.outcomes[at] is :suggested(_)
  }

  // A crop that works but for the named boxes works outright once they're gone.
  ratio = before.shapes[at].ratio
  if before.outcomes[at] is :blocked(gone)
      and every box in left { earlier.has(box) and not gone.has(box) } {
    prove every crop: Rect {
      if works_except(crop, before.photo, ratio, earlier, gone) {
        works(crop, after.photo, ratio, left)
      }
    }
  }
}
