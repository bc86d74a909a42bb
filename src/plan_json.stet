// The saved file. It has the coordinates for other programs to use, and all that's needed to carry
// on editing. Suggested crops and headlines are worked out again when it's read.
import json { Json }
import ./boxes { MarkedBox }
import ./geometry { Dimensions, Ratio, Rect }
import ./headline { Share }
import ./plan { Plan }
import ./shapes { Outcome, Shape }

data SavedPlan { photo: Dimensions, boxes: List<MarkedBox>, shapes: List<SavedShape> }

SavedPlan is Json { is_saved = true }

data SavedShape {
  name: Text,
  ratio: Ratio,
  headline_percent: Share? = none,
  pinned: Bool = false,
  crop: Rect? = none,
  headline: Rect? = none,
  in_the_way: List<Text> = [],
} where not pinned or crop is not none, "is pinned, but has no crop"

// Whether this has the plan's photograph, its boxes and its shapes, pins included.
spec fn SavedPlan.has_parts_of(self, current: Plan) -> Bool {
  @photo == current.photo
    and @boxes == current.boxes
    and @shapes.size == current.shapes.size
    and every at, shape in current.shapes {
      @shapes[at].name == shape.name
        and @shapes[at].ratio == shape.ratio
        and @shapes[at].headline_percent == shape.headline
        and @shapes[at].pinned == (shape.pin is not none)
        and if shape.pin is some(crop) { @shapes[at].crop == crop }
    }
}

// Whether this has all of the plan: its parts, and what became of each shape.
spec fn SavedPlan.has_all_of(self, current: Plan) -> Bool {
  @has_parts_of(current) and every at, shape in @shapes { shape.tells(current.outcomes[at]) }
}

spec fn SavedShape.tells(self, outcome: Outcome) -> Bool {
  match outcome {
    :suggested(framing) | :pinned(framing) =>
      @crop == framing.crop and @headline == framing.headline and @in_the_way.is_empty()
    :blocked(named) =>
      @crop is none and @headline is none and @in_the_way == named.map(box => box.name)
    :photo_too_small => @crop is none and @headline is none and @in_the_way.is_empty()
  }
}

// Whether a file with these bytes has all of the plan.
pub spec fn is_record_of(bytes: [u8], current: Plan) -> Bool {
  any saved: SavedPlan { saved.is_meant_by(bytes) and saved.has_all_of(current) }
}

spec fn SavedPlan.is_meant_by(self, bytes: [u8]) -> Bool {
  is_utf8(json.unmarked(bytes)) and json.means_as_saved(json.unmarked(bytes), self)
}

// Returns the whole text of the file.
pub fn encode(current: Plan) -> Text {
  // Whoever reads the text gets all of the plan.
  claim json.try_decode<SavedPlan>(result) is some(saved) and saved.has_all_of(current)
  claim is_record_of(result, current)

  json.pretty(json.encode(SavedPlan.of(current))) + "\n"
}

// `is_up_to_date` is false if the file's coordinates aren't the plan's, as after an edit by hand.
pub data Decoded { plan: Plan, is_up_to_date: Bool }

pub fn decode(bytes: [u8]) -> Decoded {
  claim never panics except ["deep recursion"]

  // Any file that's accepted, even one that was written by hand, keeps its boxes and its pins.
  claim if succeeds {
    any saved: SavedPlan { saved.is_meant_by(bytes) and saved.has_parts_of(result.plan) }
  }

  claim if succeeds { result.is_up_to_date == is_record_of(bytes, result.plan) }

  // A plan that was saved is always accepted, and comes back as it was.
  claim every original: Plan {
    if is_record_of(bytes, original) { succeeds and result.plan == original }
  }

  saved = json.decode_saved<SavedPlan>(bytes)
  current = Plan.new(saved.photo, saved.boxes, saved.shapes.map(each => each.shape()))
  Decoded { plan: current, is_up_to_date: SavedPlan.of(current) == saved }
}

fn SavedPlan.of(current: Plan) -> SavedPlan {
  SavedPlan {
    photo: current.photo,
    boxes: current.boxes,
    shapes: List.filled_by(
      current.shapes.size,
      at => SavedShape.of(current.shapes[at], current.outcomes[at]),
    ),
  }
}

fn SavedShape.of(shape: Shape, outcome: Outcome) -> SavedShape {
  SavedShape {
    name: shape.name,
    ratio: shape.ratio,
    headline_percent: shape.headline,
    pinned: outcome is :pinned(_),
    crop: outcome.framing()?.crop,
    headline: outcome.framing()?.headline,
    in_the_way: if outcome is :blocked(named) { named.map(box => box.name) } else { [] },
  }
}

fn SavedShape.shape(self) -> Shape {
  Shape {
    name: @name,
    ratio: @ratio,
    headline: @headline_percent,
    pin: if @pinned { @crop } else { none },
  }
}

// Saving a plan and opening it again changes nothing: no box, no pin and no suggested crop.
pub proof fn reopening_changes_nothing(original: Plan) {
  claim if encode(original) returns text and decode(text) returns reopened {
    reopened.plan == original and reopened.is_up_to_date
  }
}
