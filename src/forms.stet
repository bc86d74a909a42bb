// The dialogs in which the editor types names and numbers, and how their text is read.
import unicode
import ./boxes { MarkedBox }
import ./exceptions { Exceptions }
import ./geometry { Dimensions, Length, Offset, Ratio, Rect, max_length }
import ./headline { Percent, Share }
import ./plan { Plan }
import ./refusals { Misfit }
import ./shapes { Shape }

pub table Question | label: Str    | hint: Str {
  title            | "Name"        | "a word or two"
  corner           | "Top left"    | "x, y in pixels, as 120,80"
  size             | "Size"        | "width x height in pixels, as 6000x4000"
  ratio            | "Proportions" | "width:height, as 16:9 or 1200x630"
  share            | "Headline %"  | "of the crop, as 40x25. Blank for none"
}

pub data Field { question: Question, answer: Text = "" }

// What a form describes. A number is the position of a box or a shape in the plan.
pub type Subject = first_photo | photo | scaled_photo | box_name(Size) | box(Size) | shape(Size)

pub data Form { subject: Subject, title: Text, fields: List<Field>, problem: Text = "" }

// An answer that can't be used.
pub data BadAnswer { question: Question, message: Text }

pub fn photo_form() -> Form {
  Form {
    subject: :photo,
    title: "How large is the photograph?",
    fields: [Field { question: :size }],
  }
}

pub fn first_photo_form() -> Form { Form { ..photo_form(), subject: :first_photo } }

pub fn scaled_photo_form() -> Form {
  Form { ..photo_form(), subject: :scaled_photo, title: "How large is the copy to scale to?" }
}

pub fn box_name_form(at: Size) -> Form {
  Form {
    subject: :box_name(at),
    title: "What's in this box?",
    fields: [Field { question: :title }],
  }
}

pub fn box_form(at: Size, box: MarkedBox) -> Form {
  Form {
    subject: :box(at),
    title: "Edit the box",
    fields: [
      Field { question: :title, answer: box.name },
      Field { question: :corner, answer: "{box.area.x},{box.area.y}" },
      Field { question: :size, answer: "{box.area.width}x{box.area.height}" },
    ],
  }
}

pub fn new_shape_form(at: Size) -> Form {
  Form {
    subject: :shape(at),
    title: "Add a shape",
    fields: [Field { question: :title }, Field { question: :ratio }, Field { question: :share }],
  }
}

pub fn shape_form(at: Size, shape: Shape) -> Form {
  Form {
    subject: :shape(at),
    title: "Edit the shape",
    fields: [
      Field { question: :title, answer: shape.name },
      Field { question: :ratio, answer: "{shape.ratio}" },
      Field {
        question: :share,
        answer: shape.headline.map(share => "{share.width}x{share.height}") else "",
      },
    ],
  }
}

// Returns the plan with these answers in it.
pub fn Form.applied_to(self, current: Plan) -> Plan {
  // No form changes an exception, and only scaling moves a pin.
  claim if succeeds {
    result.keeps_exceptions_of(current)
      and (@subject == :scaled_photo or result.keeps_pins_of(current))
  }

  // A form stores what was typed, and changes nothing but its subject.
  claim if succeeds {
    match @subject {
      :first_photo | :photo => result.is_made_of(@size(), current.boxes, current.shapes)
      :scaled_photo => result.photo == @size() and result.is_scaled_from(current)
      :box_name(_) if @name().is_empty() => result == current
      :box_name(at) => result.differs_only_in_box(current, at)
        and result.boxes[at] == MarkedBox { ..current.boxes[at], name: @name() }
      :box(at) => result.differs_only_in_box(current, at)
        and result.boxes[at].name == @name()
        and result.boxes[at].area == @area()
        and result.boxes[at].mark == current.boxes[at].mark
      :shape(at) => result.differs_only_in_shape(current, at)
        and result.shapes[at].name == @name()
        and result.shapes[at].ratio == @ratio()
        and result.shapes[at].headline == @share()
    }
  }

  match @subject {
    :first_photo | :photo => current.with_photo(@size())
    :scaled_photo => current.scaled_to(@size())
    :box_name(_) if @name().is_empty() => current
    :box_name(at) => current.with_box(at, MarkedBox { ..current.boxes[at], name: @name() })
    :box(at) =>
      current.with_box(at, MarkedBox { ..current.boxes[at], name: @name(), area: @area() })
    :shape(at) => current.with_shape(at, Shape {
      name: @name(),
      ratio: @ratio(),
      headline: @share(),
      pin: current.shapes.get(at)?.pin,
      exceptions: current.shapes.get(at)?.exceptions else Exceptions.empty(),
    })
  }
}

// Finds the answer that has to change if the form's answers don't fit the plan.
pub fn blame(misfit: Misfit) -> BadAnswer {
  message = misfit.message()
  match misfit {
    :blank_name | :name_taken(_) => BadAnswer { question: :title, message }
    :box_outside(_) | :pin_outside(_) => BadAnswer { question: :size, message }
    :pin_out_of_proportion(_) => BadAnswer {
      question: :ratio,
      message: "Unpin this shape before you change its proportions.",
    }
  }
}

fn Form.name(self) -> Text { unicode.trim(@answer(:title)) }

fn Form.size(self) -> Dimensions {
  read_dimensions(@answer(:size)) else fail BadAnswer {
    question: :size,
    message: "Give a width and a height from 1 to {max_length.with_commas()}, as 6000x4000.",
  }
}

fn Form.area(self) -> Rect {
  (x, y) = read_corner(@answer(:corner)) else fail BadAnswer {
    question: :corner,
    message: "Give the pixels from the left and from the top, as 120,80.",
  }

  Dimensions { width, height } = @size()
  Rect { x, y, width, height }
}

fn Form.ratio(self) -> Ratio {
  Dimensions { width, height } = read_dimensions(@answer(:ratio)) else fail BadAnswer {
    question: :ratio,
    message: "Give two whole numbers, as 16:9. For 1.91:1, write 191:100.",
  }

  Ratio { width, height }
}

fn Form.share(self) -> Share? {
  if @answer(:share).is_blank() { return none }
  share = read_share(@answer(:share)) else fail BadAnswer {
    question: :share,
    message: "Give percentages of the crop's width and height from 1 to 100, as 40x25.",
  }

  share
}

fn Form.answer(self, question: Question) -> Str {
  field = @fields.first_where(each => each.question == question)
    else panic("the form doesn't ask for {question.label}")
  field.answer
}

// Reads two whole numbers with an x, a colon, a comma or a space between them.
fn read_pair(text: Str) -> (Int, Int)? {
  spaced = text.lower_ascii().replace("×", "x").replace(":", "x").replace(",", "x")
  parts = if spaced.contains("x") { spaced.split('x').list() } else { spaced.words().list() }
  [first, second] = parts else return none
  (try first.trim().to_int(), try second.trim().to_int())
}

fn read_dimensions(text: Str) -> Dimensions? {
  (width, height) = try read_pair(text)
  Dimensions { width: try Length.of(width), height: try Length.of(height) }
}

fn read_corner(text: Str) -> (Offset, Offset)? {
  (x, y) = try read_pair(text)
  (try Offset.of(x), try Offset.of(y))
}

fn read_share(text: Str) -> Share? {
  (width, height) = try read_pair(text.replace("%", ""))
  Share { width: try Percent.of(width), height: try Percent.of(height) }
}
