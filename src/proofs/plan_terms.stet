// The terms in which claims say what makes a plan, and how one differs from another. They're kept
// apart from the code that they check, so that one slip can't change both.
part of plan

// Whether these parts make a plan.
pub spec fn fit_together(photo: Dimensions, boxes: [MarkedBox], shapes: [Shape]) -> Bool {
  are_usable(boxes.map(box => box.name))
    and are_usable(shapes.map(shape => shape.name))
    and (every box in boxes { photo.bounds().contains(box.area) and box.mark != :trim })
    and (every shape in shapes { are_allowed(shape.exceptions, boxes) })
    and every shape in shapes {
      if shape.pin is some(crop) { photo.bounds().contains(crop) and shape.ratio.matches(crop) }
    }
}

// Each exception has a box, and only a box to keep is trimmed.
spec fn are_allowed(exceptions: Exceptions, boxes: [MarkedBox]) -> Bool {
  exceptions.end() <= boxes.size and every at, box in boxes {
    if exceptions.get(at) == :trim { box.mark == :keep }
  }
}

// No name is blank, and none is used twice.
spec fn are_usable(names: [Text]) -> Bool {
  every at, name in names {
    not name.is_blank() and every earlier in 0..at { names[earlier] != name }
  }
}

pub spec fn Plan.is_made_of(self, photo: Dimensions, boxes: [MarkedBox], shapes: [Shape]) -> Bool {
  @photo == photo and @boxes == boxes and @shapes == shapes
}

// The same items in the same order, but with `item` at this position, which may be a new last one.
pub spec fn stored_at<T: Exact>(items: [T], at: Int, item: T) -> [T] {
  if 0 <= at < items.size { items.with_item_at(at, item) } else { items + [item] }
}

// Every shape is still there, with the pin that it had or with none, and a new shape has none.
pub spec fn Plan.keeps_pins_of(self, earlier: Plan) -> Bool {
  @shapes.size >= earlier.shapes.size
    and every at, shape in @shapes { shape.pin == earlier.shapes.get(at)?.pin }
}

// The same for its exceptions.
pub spec fn Plan.keeps_exceptions_of(self, earlier: Plan) -> Bool {
  @shapes.size >= earlier.shapes.size and every at, shape in @shapes {
    if at < earlier.shapes.size {
      shape.exceptions == earlier.shapes[at].exceptions
    } else {
      shape.exceptions.is_empty()
    }
  }
}

// Whether this box is gone, with its exceptions, and all else is as it was.
pub spec fn Plan.lacks_only_box(self, earlier: Plan, gone: Int) -> Bool {
  0 <= gone < earlier.boxes.size
    and @photo == earlier.photo
    and @boxes == earlier.boxes.without(gone)
    and @shapes.size == earlier.shapes.size
    and every at, shape in earlier.shapes {
      @shapes[at] == Shape { ..shape, exceptions: @shapes[at].exceptions }
        and every box_at in 0..@boxes.size {
          @shapes[at].exceptions.get(box_at)
            == shape.exceptions.get(if box_at < gone { box_at } else { box_at + 1 })
        }
    }
}

// Whether all is as it was, but for the box at this position, which may be a new last one.
pub spec fn Plan.differs_only_in_box(self, earlier: Plan, at: Int) -> Bool {
  @boxes.get(at) is some(box)
    and @is_made_of(earlier.photo, stored_at(earlier.boxes, at, box), earlier.shapes)
}

// The same for a shape.
pub spec fn Plan.differs_only_in_shape(self, earlier: Plan, at: Int) -> Bool {
  @shapes.get(at) is some(shape)
    and @is_made_of(earlier.photo, earlier.boxes, stored_at(earlier.shapes, at, shape))
}

// The same for a shape's pin.
pub spec fn Plan.differs_only_in_pin(self, earlier: Plan, at: Int) -> Bool {
  @differs_only_in_shape(earlier, at)
    and earlier.shapes.get(at) is some(shape)
    and @shapes[at] == Shape { ..shape, pin: @shapes[at].pin }
}

// The same for one shape's exception for one box.
pub spec fn Plan.differs_only_in_exception(self, earlier: Plan, at: Int, box_at: Int) -> Bool {
  @differs_only_in_shape(earlier, at)
    and earlier.shapes.get(at) is some(shape)
    and @shapes[at] == Shape { ..shape, exceptions: @shapes[at].exceptions }
    and every other in 0..@boxes.size {
      other == box_at or @shapes[at].exceptions.get(other) == shape.exceptions.get(other)
    }
}

// Whether the boxes and the pins have followed the photograph to its size, and all else is as it
// was.
pub spec fn Plan.is_scaled_from(self, earlier: Plan) -> Bool {
  @boxes.size == earlier.boxes.size
    and @shapes.size == earlier.shapes.size
    and (every at, box in earlier.boxes {
      @boxes[at] == MarkedBox { ..box, area: @boxes[at].area }
        and is_scaled_area(@boxes[at].area, box.area, earlier.photo, @photo)
    })
    and every at, shape in earlier.shapes {
      is_scaled_shape(@shapes[at], shape, earlier.photo, @photo)
    }
}

spec fn is_scaled_shape(
  after: Shape,
  before: Shape,
  photo: Dimensions,
  scaled: Dimensions,
) -> Bool {
  crop = before.pin else return after == before
  after.pin is some(pin)
    and after == Shape { ..before, pin }
    and is_scaled_crop(pin, crop, before.ratio, photo, scaled)
}

// A pin needs room for the smallest crop of its shape.
spec fn can_be_scaled(shape: Shape, scaled: Dimensions) -> Bool {
  shape.pin is none or scaled.bounds().contains(shape.ratio.unit().bounds())
}
