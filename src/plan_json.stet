// The saved file. It has the coordinates for other programs to use, and all that's needed to carry
// on editing. Suggested crops and headlines are worked out again when it's read.
import json { Json }
import ./boxes { Mark, MarkedBox }
import ./exceptions { Exceptions }
import ./geometry { Dimensions, Ratio, Rect }
import ./headline { Share }
import ./plan { Plan }
import ./shapes { Outcome, Shape }

data SavedPlan { photo: Dimensions, boxes: List<MarkedBox>, shapes: List<SavedShape> }

SavedPlan is Json { is_saved = true }

data SavedShape {
  name: Text,
  ratio: Ratio,
  headline_percent: Share? = none,
  // This is none for a shape that has none, so that the member is left out.
  exceptions: List<SavedException>? = none,
  pinned: Bool = false,
  crop: Rect? = none,
  headline: Rect? = none,
  in_the_way: List<Text> = [],
} where not pinned or crop is not none, "is pinned, but has no crop"

data SavedException { box: Text, mark: Mark }

// Only a file can have these mistakes, since only a file gives an exception's box by name.
pub type BadException = unknown_box(shape: Text, box: Text) | two_exceptions(shape: Text, box: Text)

pub fn BadException.message(self) -> Text {
  match self {
    :unknown_box(shape, box) =>
      "The shape {shape} has an exception for {box}, but no box has that name."
    :two_exceptions(shape, box) => "The shape {shape} has more than one exception for {box}."
  }
}

// Whether these are just the shape's exceptions, each once, in any order.
spec fn are_listed(exceptions: Exceptions, boxes: [MarkedBox], listed: [SavedException]) -> Bool {
  (every at, box in boxes {
    if exceptions.get(at) is some(mark) {
      any each in listed { each.box == box.name and each.mark == mark }
    }
  })
    and (every each in listed {
      any at, box in boxes { each.box == box.name and exceptions.get(at) == each.mark }
    })
    and every at, each in listed {
      every earlier in 0..at { listed[earlier].box != each.box }
    }
}

spec fn have_different_names(boxes: [MarkedBox]) -> Bool {
  every at, box in boxes {
    every earlier in 0..at { boxes[earlier].name != box.name }
  }
}

// Whether some plan with these boxes could have saved these exceptions as this list.
spec fn are_saved_as(exceptions: Exceptions, boxes: [MarkedBox], listed: [SavedException]) -> Bool {
  have_different_names(boxes)
    and exceptions.end() <= boxes.size
    and are_listed(exceptions, boxes, listed)
}

// Whether this has the plan's photograph, its boxes and its shapes, with their pins and exceptions.
spec fn SavedPlan.has_parts_of(self, current: Plan) -> Bool {
  @photo == current.photo
    and @boxes == current.boxes
    and @shapes.size == current.shapes.size
    and every at, shape in current.shapes {
      @shapes[at].name == shape.name
        and @shapes[at].ratio == shape.ratio
        and @shapes[at].headline_percent == shape.headline
        and are_listed(shape.exceptions, current.boxes, @shapes[at].listed())
        and @shapes[at].pinned == (shape.pin is not none)
        and if shape.pin is some(crop) { @shapes[at].crop == crop }
    }
}

// Whether this has all of the plan: its parts, and what became of each shape.
spec fn SavedPlan.has_all_of(self, current: Plan) -> Bool {
  @has_parts_of(current) and every at, shape in @shapes { shape.tells(current.outcomes[at]) }
}

spec fn SavedShape.tells(self, outcome: Outcome) -> Bool {
  match outcome {
    :suggested(framing) | :pinned(framing) =>
      @crop == framing.crop and @headline == framing.headline and @in_the_way.is_empty()
    :blocked(named) =>
      @crop is none and @headline is none and @in_the_way == named.map(box => box.name)
    :photo_too_small => @crop is none and @headline is none and @in_the_way.is_empty()
  }
}

// Whether a file with these bytes has all of the plan.
pub spec fn is_record_of(bytes: [u8], current: Plan) -> Bool {
  any saved: SavedPlan { saved.is_meant_by(bytes) and saved.has_all_of(current) }
}

spec fn SavedPlan.is_meant_by(self, bytes: [u8]) -> Bool {
  is_utf8(json.unmarked(bytes)) and json.means_as_saved(json.unmarked(bytes), self)
}

// Returns the whole text of the file.
pub fn encode(current: Plan) -> Text {
  // Whoever reads the text gets all of the plan.
  claim json.try_decode<SavedPlan>(result) is some(saved) and saved.has_all_of(current)
  claim is_record_of(result, current)

  json.pretty(json.encode(SavedPlan.of(current))) + "\n"
}

// `is_up_to_date` is false if the file's coordinates aren't the plan's, as after an edit by hand.
pub data Decoded { plan: Plan, is_up_to_date: Bool }

pub fn decode(bytes: [u8]) -> Decoded {
  claim never panics except ["deep recursion"]

  // Any file that's accepted, even one that was written by hand, keeps its boxes, its pins and its
  // exceptions.
  claim if succeeds {
    any saved: SavedPlan { saved.is_meant_by(bytes) and saved.has_parts_of(result.plan) }
  }

  claim if succeeds { result.is_up_to_date == is_record_of(bytes, result.plan) }

  // A plan that was saved is always accepted, and comes back as it was.
  claim every original: Plan {
    if is_record_of(bytes, original) { succeeds and result.plan == original }
  }

  saved = json.decode_saved<SavedPlan>(bytes)
  current = Plan.new(saved.photo, saved.boxes, saved.shapes.map(each => each.shape(saved.boxes)))

  // The plan has just the file's exceptions, whatever their order there.
  is_up_to_date = SavedPlan.of(current).without_exceptions() == saved.without_exceptions()
  Decoded { plan: current, is_up_to_date }
}

fn SavedPlan.of(current: Plan) -> SavedPlan {
  claim result.has_all_of(current)

  SavedPlan {
    photo: current.photo,
    boxes: current.boxes,
    shapes: List.filled_by(
      current.shapes.size,
      at => SavedShape.of(current.shapes[at], current.outcomes[at], current.boxes),
    ),
  }
}

fn SavedPlan.without_exceptions(self) -> SavedPlan {
  SavedPlan { ..self, shapes: @shapes.map(shape => SavedShape { ..shape, exceptions: none }) }
}

fn SavedShape.of(shape: Shape, outcome: Outcome, boxes: [MarkedBox]) -> SavedShape {
  proved require have_different_names(boxes)
  claim are_listed(shape.exceptions, boxes, result.listed())

  SavedShape {
    name: shape.name,
    ratio: shape.ratio,
    headline_percent: shape.headline,
    exceptions: if shape.exceptions.is_empty() {
      none
    } else {
      list_exceptions(shape.exceptions, boxes)
    },
    pinned: outcome is :pinned(_),
    crop: outcome.framing()?.crop,
    headline: outcome.framing()?.headline,
    in_the_way: if outcome is :blocked(named) { named.map(box => box.name) } else { [] },
  }
}

fn list_exceptions(exceptions: Exceptions, boxes: [MarkedBox]) -> List<SavedException> {
  proved require have_different_names(boxes)
  claim are_listed(exceptions, boxes, result)

  var listed = List<SavedException>()
  for at, box in boxes {
    if exceptions.get(at) is some(mark) { listed.push(SavedException { box: box.name, mark }) }
  }

  listed
}

fn SavedShape.shape(self, boxes: [MarkedBox]) -> Shape {
  Shape {
    name: @name,
    ratio: @ratio,
    headline: @headline_percent,
    pin: if @pinned { @crop } else { none },
    exceptions: read_exceptions(@name, @listed(), boxes),
  }
}

fn SavedShape.listed(self) -> [SavedException] {
  if @exceptions is some(listed) { listed } else { [] }
}

fn read_exceptions(shape: Str, listed: [SavedException], boxes: [MarkedBox]) -> Exceptions {
  claim if succeeds { are_listed(result, boxes, listed) }
  claim every original: Exceptions {
    if are_saved_as(original, boxes, listed) { succeeds and result == original }
  }

  var marks: List<Mark?> = List.filled(boxes.size, none)
  for done, each in listed {
    invariant every at, box in boxes {
      if marks[at] is some(mark) {
        any seen in 0..done { listed[seen].box == box.name and listed[seen].mark == mark }
      }
    }

    invariant every seen in 0..done {
      boxes.find_where(box => box.name == listed[seen].box) is some(at)
        and marks[at] == listed[seen].mark
    }

    invariant every seen in 0..done {
      every earlier in 0..seen { listed[earlier].box != listed[seen].box }
    }

    at = boxes.find_where(box => box.name == each.box)
      else fail BadException.unknown_box(shape, each.box)
    if marks[at] is not none { fail BadException.two_exceptions(shape, each.box) }
    marks[at] = each.mark
  }

  Exceptions.of(marks)
}

// Saving a plan and opening it again changes nothing: no box, pin, exception or suggested crop.
pub proof fn reopening_changes_nothing(original: Plan) {
  claim if encode(original) returns text and decode(text) returns reopened {
    reopened.plan == original and reopened.is_up_to_date
  }
}
