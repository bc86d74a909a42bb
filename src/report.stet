// Says in words what became of a shape, and what else the editor has to know.
import extra/tui
import ./app { HiddenMark, Notice }
import ./boxes { MarkedBox }
import ./fitting { printable }
import ./plan { Plan }
import ./shapes { Framing, Outcome, Shape }

// The text will be wrapped into `columns` and `rows`.
pub fn on_shape(current: Plan, at: Size, columns: Size, rows: Size) -> Text {
  shape = current.shapes.get(at) else return "There are no shapes. Press a to add one."
  match current.outcomes[at] {
    :suggested(framing) => "Suggested crop {framing.crop}. {on_headline(shape, framing)}"
    :pinned(framing) => "Pinned crop {framing.crop}. {on_headline(shape, framing)}"
      + warnings(current.boxes_for(at), current.outcomes[at])
    :blocked(named) => on_blockers(shape, named, current.boxes, columns, rows)
    :photo_too_small =>
      "The photograph is too small. An exact {shape.ratio} needs {shape.ratio.unit()}."
  }
}

// What follows a box's name.
pub fn on_box(box: MarkedBox, is_exception: Bool) -> Text {
  "({box.mark.title}{star(is_exception)}) is {box.area}."
}

pub fn on_notice(notice: Notice, columns: Size) -> Text {
  match notice {
    :warning(words) => words
    :hidden_mark(HiddenMark { box, shape, exception }) => fitting.line(columns, room => {
      "{printable(box.name, room)}'s own mark is now {box.mark.title}. "
        + "{printable(shape, room)} still has it as {exception.title}*."
    })
  }
}

pub fn on_quitting(file: Str, is_file_changed: Bool, columns: Size) -> Text {
  fitting.line(columns, room => if is_file_changed {
    "Someone else has changed {printable(file, room)}. Save over it before you quit?"
  } else {
    "Save {printable(file, room)} before you quit?"
  })
}

// Names the first shape in trouble and counts the rest, apart from those that are in view.
pub fn on_trouble(current: Plan, is_in_view: fn(Size) -> Bool, columns: Size) -> Text? {
  var unseen = List<Size>()
  for at in 0..current.shapes.size {
    if not is_in_view(at) and current.has_trouble(at) { unseen.push(at) }
  }

  first = current.shapes[try unseen.first()]
  rest = if unseen.size == 1 { "" } else { " and {unseen.size - 1} more" }
  fitting.line(columns, room => "trouble in {printable(first.name, room)}{rest}")
}

// What follows a mark that's an exception, and the name of a shape that has any.
pub fn star(is_exception: Bool) -> Str {
  if is_exception { "*" } else { "" }
}

// The word or two that a box gets if it's in the way, or if a pin breaks its rule.
pub fn warning_for(box: MarkedBox, outcome: Outcome) -> Str? {
  // Every box that's in the way or that a pin breaks is marked, and no other.
  claim (result is not none) == match outcome {
    :blocked(named) => named.has(box)
    :pinned(framing) => not box.allows(framing.crop)
    :suggested(_) | :photo_too_small => false
  }

  // The word is true of the box's pixels.
  claim if outcome is :pinned(framing) and result is some(word) {
    if box.mark == :trim {
      word == "lost" and not framing.crop.holds_middle_of(box.area)
    } else {
      (word == "lost" and not framing.crop.overlaps(box.area))
        or (word == "cut"
          and framing.crop.overlaps(box.area)
          and not framing.crop.contains(box.area))
        or (word == "showing" and framing.crop.overlaps(box.area) and box.mark == :leave_out)
    }
  }

  match outcome {
    :blocked(named) if named.has(box) => "in the way"
    :pinned(framing) if not box.allows(framing.crop) => {
      if box.mark == :leave_out {
        "showing"
      } else if box.mark != :trim and framing.crop.overlaps(box.area) {
        "cut"
      } else {
        "lost"
      }
    }
    else => none
  }
}

// Names the boxes that a pinned crop doesn't honor.
fn warnings(boxes: [MarkedBox], outcome: Outcome) -> Text {
  boxes.filter_map(box => " {box.name} is {try warning_for(box, outcome)}.").join("")
}

fn on_headline(shape: Shape, framing: Framing) -> Text {
  if framing.headline is some(spot) { return "Headline {spot}." }
  if shape.headline is none { "No headline." } else { "No room for the headline." }
}

// Names the boxes in the way. If any has a star, long names are cut short until the list fits.
fn on_blockers(
  shape: Shape,
  named: [MarkedBox],
  all: [MarkedBox],
  columns: Size,
  rows: Size,
) -> Text {
  var starred = Set<Text>()
  for at, box in all {
    if shape.exceptions.get(at) is not none { starred.add(box.name) }
  }

  longest = named.map(box => tui.display_width(box.name)).max() else 0
  if not named.any(box => starred.has(box.name)) {
    return list_blockers(shape, named, starred, longest)
  }

  fitting.paragraph(columns, rows, longest, room => list_blockers(shape, named, starred, room))
}

fn list_blockers(shape: Shape, named: [MarkedBox], starred: Set<Text>, room: Size) -> Text {
  list = named.map(box => {
    "{tui.truncate(box.name, room)} ({box.mark.title}{star(starred.has(box.name))})"
  })

  "No {shape.ratio} crop works. In the way: {list.join(", ")}."
}
