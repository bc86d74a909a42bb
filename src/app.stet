// The state of the interface, and what the editor can do to it. Nothing here uses the terminal.
import ./forms { Form }
import ./geometry { Dimensions }
import ./plan { Plan }

// What stands in for the photograph until the editor gives its size.
const usual_photo = Dimensions { width: 6000, height: 4000 }

pub type Mode = browsing | answering(Form)

// `shape_at` is the position of the selected shape, or 0 if there are none.
pub data App { plan: Plan, mode: Mode, shape_at: Size = 0 }

pub fn App.new() -> App {
  App { plan: Plan.starter(usual_photo), mode: :answering(forms.photo_form()) }
}

// Applies the form's answers and closes it. If one can't be used, nothing changes.
pub fn App.submit(edit self, form: Form) {
  match form.subject {
    :photo => @plan = @plan.with_photo(form.size())
  }

  @mode = :browsing
}

pub fn App.select_shape(edit self, by: Int) {
  @shape_at = stepped(@shape_at, by, @plan.shapes.size)
}

// Moves a selection along a list, and stops at its ends.
fn stepped(at: Size, by: Int, count: Size) -> Size { max(min(at + by, count - 1), 0) }
