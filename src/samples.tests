// Boxes and plans that several modules' tests start from.
import random
import ./boxes { Mark, MarkedBox }
import ./exceptions { Exceptions }
import ./geometry { Dimensions, Ratio }
import ./model { rect }
import ./plan { Plan }
import ./shapes { Shape }

pub const tower = MarkedBox { name: "Tower", mark: :keep, area: rect(3700, 700, 1100, 1700) }
pub const sign = MarkedBox { name: "Sign", mark: :keep, area: rect(1000, 1500, 800, 600) }

pub fn shape_of(name: Str, width: Int, height: Int) -> Shape {
  Shape { name, ratio: Ratio { width, height } }
}

// These boxes, for a banner and a phone header with these exceptions.
pub fn two_shapes(all: [MarkedBox], banner: [Mark?] = [], phone: [Mark?] = []) -> Plan {
  Plan.new(Dimensions { width: 6000, height: 4000 }, all, [
    Shape {
      name: "Banner",
      ratio: Ratio { width: 3, height: 1 },
      exceptions: Exceptions.of(banner),
    },
    Shape {
      name: "Phone",
      ratio: Ratio { width: 9, height: 16 },
      exceptions: Exceptions.of(phone),
    },
  ])
}

// At 80 columns Phone is out of view, and it can't hold both boxes.
pub fn four_shapes() -> Plan {
  Plan.new(
    Dimensions { width: 6000, height: 4000 },
    [tower, sign],
    [
      shape_of("Banner", 3, 1),
      shape_of("Tile", 1, 1),
      shape_of("Wide", 16, 9),
      shape_of("Phone", 9, 16),
    ],
  )
}

// A plan of a small photograph, in which about one shape in `pin_odds` is pinned. Each box's name
// is one digit, so that its label hides little of its outline.
pub fn any_plan(edit rng: random.Rng, shape_count: Size, pin_odds: Size = 2) -> Plan {
  photo = model.any_photo(edit rng)
  var all = model.any_boxes(edit rng, photo)
  for at in 0..all.size { all[at].name = "{at}" }
  Plan.new(photo, all, List.filled_by(shape_count, at => {
    ratio = model.any_ratio(edit rng)
    crops = model.working_crops(photo, ratio, [])
    Shape {
      name: "Card {at}",
      ratio,
      headline: model.any_share(edit rng),
      pin: crops.get(rng.below(pin_odds * crops.size + 1)),
      exceptions: model.any_exceptions(edit rng, all),
    }
  }))
}
