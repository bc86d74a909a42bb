import ./exceptions { Exceptions }
import ./model { box, rect }

fn campus() -> Plan { Plan.starter(Dimensions { width: 6000, height: 4000 }) }

fn with_tile_pinned(crop: geometry.Rect) -> Plan {
  campus().with_shape(1, Shape { ..campus().shapes[1], pin: crop })
}

test "the outcomes follow the boxes as they come and go" {
  crowd = box(:keep, 0, 3000, 3000, 500)
  plan = campus().with_box(0, crowd)
  expect plan.outcomes[2] == :blocked([crowd])
  expect plan.without_box(0) == campus()
}

test "a box may touch the photograph's edge, but not pass it" {
  plan = campus().with_box(0, box(:whole, 5000, 3000, 1000, 1000))
  expect plan.with_box(0, box(:whole, 5001, 3000, 1000, 1000)) fails :box_outside(_)
  expect plan.with_photo(Dimensions { width: 6000, height: 3999 }) fails :box_outside(_)
}

test "a pin has to be a crop of its shape" {
  expect with_tile_pinned(rect(5001, 0, 1000, 1000)) fails :pin_outside("Square tile")
  expect with_tile_pinned(rect(0, 0, 1000, 1001)) fails :pin_out_of_proportion("Square tile")

  plan = with_tile_pinned(rect(5000, 0, 1000, 1000))
  expect plan.with_photo(Dimensions { width: 5999, height: 4000 }) fails :pin_outside(_)
  expect plan.without_shape(0).outcomes[0] == plan.outcomes[1]
}

test "names can't be blank or used twice" {
  tower = box(:keep, 0, 0, 10, 10)
  expect campus().with_box(0, tower).with_box(1, tower) fails :name_taken(_)
  expect campus().with_box(0, MarkedBox { ..tower, name: " " }) fails :blank_name
  expect campus().with_shape(3, campus().shapes[0]) fails :name_taken("Wide banner")
}

// The phone header can't hold both boxes, so it may do without the second.
fn with_an_exception() -> Plan {
  plan = campus()
    .with_box(0, box(:keep, 3700, 700, 1100, 1700))
    .with_box(1, box(:keep, 1000, 1500, 800, 600))
  plan.with_shape(2, Shape { ..plan.shapes[2], exceptions: Exceptions.of([none, :whole]) })
}

test "an exception frees its own shape, and changes no other" {
  freed = with_an_exception()
  plain = freed.with_shape(2, campus().shapes[2])
  expect plain.outcomes[2] is :blocked(_)
  expect freed.outcomes[2].framing()?.crop == rect(3125, 0, 2250, 4000)
  expect freed.outcomes[..2] == plain.outcomes[..2]
}

test "an exception follows its box when another is deleted, and goes when its own is" {
  expect with_an_exception().without_box(0).shapes[2].exceptions == Exceptions.of([:whole])
  expect with_an_exception().without_box(1).shapes == campus().shapes
}

test "an exception has to have a box" {
  expect campus().with_shape(2, with_an_exception().shapes[2]) fails :stray_exception(
    "Phone header"
  )
}

test "only an exception can trim, and only a box to keep" {
  expect campus().with_box(0, box(:trim, 0, 0, 10, 10)) fails :trim_as_own_mark(_)

  other = box(each(:whole, :leave_out), 0, 0, 10, 10)
  trimming = Shape { ..campus().shapes[2], exceptions: Exceptions.of([:trim]) }
  expect campus().with_box(0, other).with_shape(2, trimming) fails :trimmed_but_not_kept(
    "Phone header",
    _,
  )
}
