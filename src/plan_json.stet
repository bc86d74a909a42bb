// The saved file. It has the coordinates for other programs to use, and all that's needed to carry
// on editing. Suggested crops and headlines are worked out again when it's read.
import json { Json }
import ./boxes { MarkedBox }
import ./geometry { Dimensions, Ratio, Rect }
import ./headline { Share }
import ./plan { Plan }
import ./shapes { Outcome, Shape }

data SavedPlan { photo: Dimensions, boxes: List<MarkedBox>, shapes: List<SavedShape> }

SavedPlan is Json { is_saved = true }

data SavedShape {
  name: Text,
  ratio: Ratio,
  headline_percent: Share? = none,
  pinned: Bool = false,
  crop: Rect? = none,
  headline: Rect? = none,
  in_the_way: List<Text> = [],
} where not pinned or crop is not none, "is pinned, but has no crop"

pub fn encode(current: Plan) -> Text {
  // Whoever reads the text gets the plan's own crops and headlines.
  claim json.try_decode<SavedPlan>(result) is some(saved)
    and saved.shapes.size == current.shapes.size
    and every at, shape in saved.shapes {
      shape.name == current.shapes[at].name
        and shape.crop == current.outcomes[at].framing()?.crop
        and shape.headline == current.outcomes[at].framing()?.headline
    }

  json.pretty(json.encode(SavedPlan.of(current)))
}

// `is_up_to_date` is false if the file's coordinates aren't the plan's, as after an edit by hand.
pub data Decoded { plan: Plan, is_up_to_date: Bool }

pub fn decode(bytes: [u8]) -> Decoded {
  saved = json.decode_saved<SavedPlan>(bytes)
  current = Plan.new(saved.photo, saved.boxes, saved.shapes.map(each => each.shape()))
  Decoded { plan: current, is_up_to_date: SavedPlan.of(current) == saved }
}

fn SavedPlan.of(current: Plan) -> SavedPlan {
  SavedPlan {
    photo: current.photo,
    boxes: current.boxes,
    shapes: List.filled_by(
      current.shapes.size,
      at => SavedShape.of(current.shapes[at], current.outcomes[at]),
    ),
  }
}

fn SavedShape.of(shape: Shape, outcome: Outcome) -> SavedShape {
  SavedShape {
    name: shape.name,
    ratio: shape.ratio,
    headline_percent: shape.headline,
    pinned: outcome is :pinned(_),
    crop: outcome.framing()?.crop,
    headline: outcome.framing()?.headline,
    in_the_way: if outcome is :blocked(named) { named.map(box => box.name) } else { [] },
  }
}

fn SavedShape.shape(self) -> Shape {
  Shape {
    name: @name,
    ratio: @ratio,
    headline: @headline_percent,
    pin: if @pinned { @crop } else { none },
  }
}
