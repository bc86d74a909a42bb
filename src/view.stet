// What the screen shows, and what each key does.
import extra/term_ui as ui
import ./app { App }
import ./drawing
import ./forms { Form }

// This runs several times for each key, so the state changes only inside a handler.
pub fn show(edit state: App) {
  ui.canvas((edit frame) => drawing.draw_photo(edit frame, state.photo))
  if ui.is_pressed(:char('z'), help: "photo size") { state.mode = :answering(forms.photo_form()) }
  if ui.is_pressed(:char('q'), help: "quit") { ui.quit() }
  ui.key_help()

  if state.mode is :answering(form) { form_dialog(edit state, form) }
}

fn form_dialog(edit state: App, take form: Form) {
  ui.dialog("form", copy form.title, width: :fixed(60), () => {
    var is_submitted = false
    for edit field in form.fields {
      ui.row(() => {
        ui.label(field.question.label, width: :fixed(13))
        if ui.text_input(field.question.name, edit field.answer, field.question.hint) {
          is_submitted = true
        }
      })
    }

    ui.text(form.problem, style: ui.theme().error)
    ui.label("Enter accept  Tab next field  Esc cancel", style: ui.theme().muted)

    state.mode = if ui.is_pressed(:escape) { :browsing } else { :answering(form) }
    if is_submitted {
      state.submit(form) catch bad {
        state.mode = :answering(Form { ..form, problem: bad.message })
        ui.focus(bad.question.name)
      }
    }
  })
}
