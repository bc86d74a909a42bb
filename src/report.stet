// Says in words what became of a shape.
import ./boxes { MarkedBox }
import ./plan { Plan }
import ./shapes { Framing, Outcome, Shape }

pub fn on_shape(current: Plan, at: Size) -> Text {
  shape = current.shapes.get(at) else return "There are no shapes. Press a to add one."
  match current.outcomes[at] {
    :suggested(framing) => "Suggested crop {framing.crop}. {on_headline(shape, framing)}"
    :pinned(framing) => "Pinned crop {framing.crop}. {on_headline(shape, framing)}"
      + warnings(current.boxes, current.outcomes[at])
    :blocked(named) => "No {shape.ratio} crop works. In the way: {listed(named)}."
    :photo_too_small =>
      "The photograph is too small. An exact {shape.ratio} needs {shape.ratio.unit()}."
  }
}

// What follows a box's name.
pub fn on_box(box: MarkedBox) -> Text { "({box.mark.title}) is {box.area}." }

// A word or two, if the box is why an outcome isn't as it should be.
pub fn trouble_with(box: MarkedBox, outcome: Outcome) -> Str? {
  // Every box that's in the way or that a pin breaks is marked, and no other.
  claim (result is not none) == match outcome {
    :blocked(named) => named.has(box)
    :pinned(framing) => not box.allows(framing.crop)
    :suggested(_) | :photo_too_small => false
  }

  // The word is true of the box's pixels.
  claim if outcome is :pinned(framing) and result is some(word) {
    (word == "lost" and not framing.crop.overlaps(box.area))
      or (word == "cut" and framing.crop.overlaps(box.area) and not framing.crop.contains(box.area))
      or (word == "showing" and framing.crop.overlaps(box.area) and box.mark == :leave_out)
  }

  match outcome {
    :blocked(named) if named.has(box) => "in the way"
    :pinned(framing) if not box.allows(framing.crop) => {
      if box.mark == :leave_out {
        "showing"
      } else if framing.crop.overlaps(box.area) {
        "cut"
      } else {
        "lost"
      }
    }
    else => none
  }
}

// Names the boxes that a pinned crop doesn't honor.
fn warnings(boxes: [MarkedBox], outcome: Outcome) -> Text {
  boxes.filter_map(box => " {box.name} is {try trouble_with(box, outcome)}.").join("")
}

fn on_headline(shape: Shape, framing: Framing) -> Text {
  if framing.headline is some(spot) { return "Headline {spot}." }
  if shape.headline is none { "No headline." } else { "No room for the headline." }
}

fn listed(named: [MarkedBox]) -> Text {
  named.map(box => "{box.name} ({box.mark.title})").join(", ")
}
