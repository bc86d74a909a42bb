// The dialogs in which the editor types names and numbers, and how their text is read.
import unicode
import ./boxes { MarkedBox }
import ./geometry { Dimensions, Length, Offset, Rect, max_length }
import ./plan { Misfit, Plan }

pub table Question | label: Str | hint: Str {
  title            | "Name"     | "a word or two"
  corner           | "Top left" | "x, y in pixels, as 120,80"
  size             | "Size"     | "width x height in pixels, as 6000x4000"
}

pub data Field { question: Question, answer: Text = "" }

// What a form describes. A number is the position of a box in the plan.
pub type Subject = photo | box_name(Size) | box(Size)

pub data Form { subject: Subject, title: Text, fields: List<Field>, problem: Text = "" }

// An answer that can't be used.
pub data BadAnswer { question: Question, message: Text }

pub fn photo_form() -> Form {
  Form {
    subject: :photo,
    title: "How large is the photograph?",
    fields: [Field { question: :size }],
  }
}

pub fn box_name_form(at: Size) -> Form {
  Form {
    subject: :box_name(at),
    title: "What's in this box?",
    fields: [Field { question: :title }],
  }
}

pub fn box_form(at: Size, box: MarkedBox) -> Form {
  Form {
    subject: :box(at),
    title: "Edit the box",
    fields: [
      Field { question: :title, answer: box.name },
      Field { question: :corner, answer: "{box.area.x},{box.area.y}" },
      Field { question: :size, answer: "{box.area.width}x{box.area.height}" },
    ],
  }
}

// Returns the plan with these answers in it.
pub fn Form.applied_to(self, current: Plan) -> Plan {
  match @subject {
    :photo => current.with_photo(@size())
    :box_name(_) if @name().is_empty() => current
    :box_name(at) => current.with_box(at, MarkedBox { ..current.boxes[at], name: @name() })
    :box(at) =>
      current.with_box(at, MarkedBox { ..current.boxes[at], name: @name(), area: @area() })
  }
}

// Finds the answer that has to change if the form's answers don't fit the plan.
pub fn blame(misfit: Misfit) -> BadAnswer {
  question: Question = if misfit is :blank_name | :name_taken(_) { :title } else { :size }
  BadAnswer { question, message: misfit.message() }
}

fn Form.name(self) -> Text { unicode.trim(@answer(:title)) }

fn Form.size(self) -> Dimensions {
  read_dimensions(@answer(:size)) else fail BadAnswer {
    question: :size,
    message: "Give a width and a height from 1 to {max_length.with_commas()}, as 6000x4000.",
  }
}

fn Form.area(self) -> Rect {
  (x, y) = read_corner(@answer(:corner)) else fail BadAnswer {
    question: :corner,
    message: "Give the pixels from the left and from the top, as 120,80.",
  }

  Dimensions { width, height } = @size()
  Rect { x, y, width, height }
}

fn Form.answer(self, question: Question) -> Str {
  field = @fields.first_where(each => each.question == question)
    else panic("the form doesn't ask for {question.label}")
  field.answer
}

// Reads two whole numbers with an x, a colon, a comma or a space between them.
fn read_pair(text: Str) -> (Int, Int)? {
  spaced = text.lower_ascii().replace("×", "x").replace(":", "x").replace(",", "x")
  parts = if spaced.contains("x") { spaced.split('x').list() } else { spaced.words().list() }
  [first, second] = parts else return none
  (try first.trim().to_int(), try second.trim().to_int())
}

fn read_dimensions(text: Str) -> Dimensions? {
  (width, height) = try read_pair(text)
  Dimensions { width: try Length.of(width), height: try Length.of(height) }
}

fn read_corner(text: Str) -> (Offset, Offset)? {
  (x, y) = try read_pair(text)
  (try Offset.of(x), try Offset.of(y))
}
