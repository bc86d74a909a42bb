// The state of the interface, and what the editor can do to it. Nothing here uses the terminal.
import ./forms { Form }
import ./geometry { Dimensions }

// What stands in for the photograph until the editor gives its size.
const usual_photo = Dimensions { width: 6000, height: 4000 }

pub type Mode = browsing | answering(Form)

pub data App { photo: Dimensions, mode: Mode }

pub fn App.new() -> App {
  App { photo: usual_photo, mode: :answering(forms.photo_form()) }
}

// Applies the form's answers and closes it. If one can't be used, nothing changes.
pub fn App.submit(edit self, form: Form) {
  match form.subject {
    :photo => @photo = form.size()
  }

  @mode = :browsing
}
