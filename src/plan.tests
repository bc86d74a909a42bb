import random
import ./exceptions { Exceptions }
import ./model { box, rect }
import ./samples { any_plan }

fn campus() -> Plan { Plan.starter(Dimensions { width: 6000, height: 4000 }) }

fn with_tile_pinned(crop: geometry.Rect) -> Plan {
  campus().with_shape(1, Shape { ..campus().shapes[1], pin: crop })
}

test "the outcomes follow the boxes as they come and go" {
  crowd = box(:keep, 0, 3000, 3000, 500)
  plan = campus().with_box(0, crowd)
  expect plan.outcomes[2] == :blocked([crowd])
  expect plan.without_box(0) == campus()
}

test "a box may touch the photograph's edge, but not pass it" {
  plan = campus().with_box(0, box(:whole, 5000, 3000, 1000, 1000))
  expect plan.with_box(0, box(:whole, 5001, 3000, 1000, 1000)) fails :box_outside(_)
  expect plan.with_photo(Dimensions { width: 6000, height: 3999 }) fails :box_outside(_)
}

test "a pin has to be a crop of its shape" {
  expect with_tile_pinned(rect(5001, 0, 1000, 1000)) fails :pin_outside("Square tile")
  expect with_tile_pinned(rect(0, 0, 1000, 1001)) fails :pin_out_of_proportion("Square tile")

  plan = with_tile_pinned(rect(5000, 0, 1000, 1000))
  expect plan.with_photo(Dimensions { width: 5999, height: 4000 }) fails :pin_outside(_)
  expect plan.without_shape(0).outcomes[0] == plan.outcomes[1]
}

test "names can't be blank or used twice" {
  tower = box(:keep, 0, 0, 10, 10)
  expect campus().with_box(0, tower).with_box(1, tower) fails :name_taken(_)
  expect campus().with_box(0, MarkedBox { ..tower, name: " " }) fails :blank_name
  expect campus().with_shape(3, campus().shapes[0]) fails :name_taken("Wide banner")
}

// The phone header can't hold both boxes, so it may do without the second.
fn with_an_exception() -> Plan {
  plan = campus()
    .with_box(0, box(:keep, 3700, 700, 1100, 1700))
    .with_box(1, box(:keep, 1000, 1500, 800, 600))
  plan.with_shape(2, Shape { ..plan.shapes[2], exceptions: Exceptions.of([none, :whole]) })
}

test "an exception frees its own shape, and changes no other" {
  freed = with_an_exception()
  plain = freed.with_shape(2, campus().shapes[2])
  expect plain.outcomes[2] is :blocked(_)
  expect freed.outcomes[2].framing()?.crop == rect(3125, 0, 2250, 4000)
  expect freed.outcomes[..2] == plain.outcomes[..2]
}

test "an exception follows its box when another is deleted, and goes when its own is" {
  expect with_an_exception().without_box(0).shapes[2].exceptions == Exceptions.of([:whole])
  expect with_an_exception().without_box(1).shapes == campus().shapes
}

test "an exception has to have a box" {
  expect campus().with_shape(2, with_an_exception().shapes[2]) fails :stray_exception(
    "Phone header"
  )
}

test "only an exception can trim, and only a box to keep" {
  expect campus().with_box(0, box(:trim, 0, 0, 10, 10)) fails :trim_as_own_mark(_)

  other = box(each(:whole, :leave_out), 0, 0, 10, 10)
  trimming = Shape { ..campus().shapes[2], exceptions: Exceptions.of([:trim]) }
  expect campus().with_box(0, other).with_shape(2, trimming) fails :trimmed_but_not_kept(
    "Phone header",
    _,
  )
}

test "a copy that's too small for a shape is refused only if that shape is pinned" {
  (plan, tiny) = (with_tile_pinned(rect(0, 0, 1000, 1000)), Dimensions { width: 15, height: 10 })
  expect plan.scaled_to(tiny).outcomes[2] == :photo_too_small

  pinned = plan.with_shape(2, Shape { ..plan.shapes[2], pin: rect(0, 0, 900, 1600) })
  expect pinned.scaled_to(tiny) fails :too_small_for_pin("Phone header", _)
}

test "boxes that touched may overlap in a copy, and are then in the way" {
  plan = campus()
    .with_box(0, box(:keep, 0, 0, 1001, 500))
    .with_box(1, box(:leave_out, 1001, 0, 500, 500))
  expect plan.outcomes[1] is :suggested(_)
  expect plan.scaled_to(Dimensions { width: 3000, height: 2000 }).outcomes[1] is :blocked(_)
}

test "scaling to any small size agrees with the model" (seed: u64) {
  var rng = random.new(seed)
  shape_count = rng.below(4)
  plan = any_plan(edit rng, shape_count)
  expect plan.scaled_to(plan.photo) == plan

  for _ in 0..10 {
    scaled = model.any_photo(edit rng)
    shapes = plan.shapes.map(shape => Shape {
      ..shape,
      pin: model.nearest_crop(shape.pin else return shape, shape.ratio, plan.photo, scaled),
    })

    if not model.is_copy(plan.photo, scaled) {
      expect plan.scaled_to(scaled) fails :another_picture(_, _)
    } else if shapes.count(shape => shape.pin is none)
        > plan.shapes.count(shape => shape.pin is none) {
      expect plan.scaled_to(scaled) fails :too_small_for_pin(_, _)
    } else {
      boxes = plan.boxes.map(each => MarkedBox {
        ..each,
        area: model.pixels_showing(each.area, plan.photo, scaled),
      })

      expect plan.scaled_to(scaled) == Plan.new(scaled, boxes, shapes)
    }
  }
}
