// Boxes and plans that several modules' tests start from.
import ./boxes { Mark, MarkedBox }
import ./exceptions { Exceptions }
import ./geometry { Dimensions, Ratio }
import ./model { rect }
import ./plan { Plan }
import ./shapes { Shape }

pub const tower = MarkedBox { name: "Tower", mark: :keep, area: rect(3700, 700, 1100, 1700) }
pub const sign = MarkedBox { name: "Sign", mark: :keep, area: rect(1000, 1500, 800, 600) }

pub fn shape_of(name: Str, width: Int, height: Int) -> Shape {
  Shape { name, ratio: Ratio { width, height } }
}

// These boxes, for a banner and a phone header with these exceptions.
pub fn two_shapes(all: [MarkedBox], banner: [Mark?] = [], phone: [Mark?] = []) -> Plan {
  Plan.new(Dimensions { width: 6000, height: 4000 }, all, [
    Shape {
      name: "Banner",
      ratio: Ratio { width: 3, height: 1 },
      exceptions: Exceptions.of(banner),
    },
    Shape {
      name: "Phone",
      ratio: Ratio { width: 9, height: 16 },
      exceptions: Exceptions.of(phone),
    },
  ])
}

// At 80 columns Phone is out of view, and it can't hold both boxes.
pub fn four_shapes() -> Plan {
  Plan.new(
    Dimensions { width: 6000, height: 4000 },
    [tower, sign],
    [
      shape_of("Banner", 3, 1),
      shape_of("Tile", 1, 1),
      shape_of("Wide", 16, 9),
      shape_of("Phone", 9, 16),
    ],
  )
}
