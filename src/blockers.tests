import random
import ./model { box }

const campus = Dimensions { width: 6000, height: 4000 }
const phone = Ratio { width: 9, height: 16 }

test "two things to keep that are too far apart are named, and one between them isn't" {
  (west, middle, east) =
    (box(:keep, 1000, 0, 99, 99), box(:keep, 2200, 0, 99, 99), box(:keep, 3400, 0, 99, 99))
  expect in_the_way(campus, phone, [west, middle, east]) == [west, east]
}

test "everything that overlaps a thing to keep is named, whichever was drawn first" {
  (bins, crane) = (box(:leave_out, 950, 0, 99, 99), box(:leave_out, 1450, 0, 99, 99))
  (tower, dean) = (box(:keep, 1000, 0, 500, 500), box(:whole, 5000, 0, 99, 99))
  expect in_the_way(campus, phone, [bins, dean, tower, crane]) == [bins, tower, crane]
}

test "so is everything that covers the middle of a trimmed box, but not the rest of it" {
  (bins, crane) = (box(:leave_out, 1200, 200, 99, 99), box(:leave_out, 1250, 250, 1, 1))
  (library, van) = (box(:trim, 1000, 0, 501, 501), box(:leave_out, 1000, 0, 99, 99))
  expect in_the_way(campus, phone, [bins, van, crane, library]) == [bins, crane, library]
}

test "a whole box is named if keeping something drags it in" {
  (tower, crowd) = (box(:keep, 1000, 0, 500, 500), box(:whole, 1400, 400, 3000, 500))
  expect in_the_way(campus, phone, [tower, crowd]) == [tower, crowd]
}

// Whether some of the named boxes rule out every crop with this one, but not without it.
fn is_to_blame(suspect: MarkedBox, named: [MarkedBox], crops: [Rect]) -> Bool {
  for subset in 0..1 << named.size {
    var left = copy crops
    for at, each in named {
      if ((subset >> at) & 1) == 1 { left.retain(crop => model.honors(crop, each)) }
    }

    if not left.is_empty() and not left.any(crop => model.honors(crop, suspect)) { return true }
  }

  false
}

test "every box that's named is to blame, and a crop works without them" (seed: u64) {
  var rng = random.new(seed)
  photo = model.any_photo(edit rng)
  (ratio, all) = (model.any_ratio(edit rng), model.any_boxes_of_a_shape(edit rng, photo))
  crops = model.working_crops(photo, ratio, [])
  if crops.is_empty() { return }

  named = in_the_way(photo, ratio, all)
  expect named.is_empty() == not model.working_crops(photo, ratio, all).is_empty()
  expect named.all(each => is_to_blame(each, named, crops))
  expect not model.working_crops(photo, ratio, all.filter(each => not named.has(each))).is_empty()
}
