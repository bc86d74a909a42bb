// The dialogs in which the editor types names and numbers, and how their text is read.
import ./geometry { Dimensions, Length, max_length }
import ./plan { Misfit }

pub table Question | label: Str | hint: Str {
  size             | "Size"     | "width x height in pixels, as 6000x4000"
}

pub data Field { question: Question, answer: Text = "" }

// What a form describes.
pub type Subject = photo

pub data Form { subject: Subject, title: Text, fields: List<Field>, problem: Text = "" }

// An answer that can't be used.
pub data BadAnswer { question: Question, message: Text }

pub fn photo_form() -> Form {
  Form {
    subject: :photo,
    title: "How large is the photograph?",
    fields: [Field { question: :size }],
  }
}

pub fn Form.size(self) -> Dimensions {
  read_dimensions(@answer(:size)) else fail BadAnswer {
    question: :size,
    message: "Give a width and a height from 1 to {max_length.with_commas()}, as 6000x4000.",
  }
}

// Finds the answer that has to change if the form's answers don't fit the plan.
pub fn Form.blame(self, misfit: Misfit) -> BadAnswer {
  BadAnswer { question: :size, message: misfit.message() }
}

fn Form.answer(self, question: Question) -> Str {
  field = @fields.first_where(each => each.question == question)
    else panic("the form doesn't ask for {question.label}")
  field.answer
}

// Reads two whole numbers with an x, a colon, a comma or a space between them.
fn read_pair(text: Str) -> (Int, Int)? {
  spaced = text.lower_ascii().replace("×", "x").replace(":", "x").replace(",", "x")
  parts = if spaced.contains("x") { spaced.split('x').list() } else { spaced.words().list() }
  [first, second] = parts else return none
  (try first.trim().to_int(), try second.trim().to_int())
}

fn read_dimensions(text: Str) -> Dimensions? {
  (width, height) = try read_pair(text)
  Dimensions { width: try Length.of(width), height: try Length.of(height) }
}
