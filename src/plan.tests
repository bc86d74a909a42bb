import ./model { box, rect }

fn campus() -> Plan { Plan.starter(Dimensions { width: 6000, height: 4000 }) }

fn with_tile_pinned(crop: geometry.Rect) -> Plan {
  campus().with_shape(1, Shape { ..campus().shapes[1], pin: crop })
}

test "the outcomes follow the boxes as they come and go" {
  crowd = box(:keep, 0, 3000, 3000, 500)
  plan = campus().with_box(0, crowd)
  expect plan.outcomes[2] == :blocked([crowd])
  expect plan.without_box(0) == campus()
}

test "a box may touch the photograph's edge, but not pass it" {
  plan = campus().with_box(0, box(:whole, 5000, 3000, 1000, 1000))
  expect plan.with_box(0, box(:whole, 5001, 3000, 1000, 1000)) fails :box_outside(_)
  expect plan.with_photo(Dimensions { width: 6000, height: 3999 }) fails :box_outside(_)
}

test "a pin has to be a crop of its shape" {
  expect with_tile_pinned(rect(5001, 0, 1000, 1000)) fails :pin_outside("Square tile")
  expect with_tile_pinned(rect(0, 0, 1000, 1001)) fails :pin_out_of_proportion("Square tile")

  plan = with_tile_pinned(rect(5000, 0, 1000, 1000))
  expect plan.with_photo(Dimensions { width: 5999, height: 4000 }) fails :pin_outside(_)
  expect plan.without_shape(0).outcomes[0] == plan.outcomes[1]
}

test "names can't be blank or used twice" {
  tower = box(:keep, 0, 0, 10, 10)
  expect campus().with_box(0, tower).with_box(1, tower) fails :name_taken(_)
  expect campus().with_box(0, MarkedBox { ..tower, name: " " }) fails :blank_name
  expect campus().with_shape(3, campus().shapes[0]) fails :name_taken("Wide banner")
}
