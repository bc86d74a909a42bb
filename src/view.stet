// What the screen shows, and what each key does.
import extra/term_ui as ui
import extra/tui { Style }
import ./app { App }
import ./drawing
import ./forms { Form }
import ./plan
import ./report
import ./shapes { Outcome, Shape }

const min_tile_columns = 24

// This runs several times for each key, so the state changes only inside a handler.
pub fn show(edit state: App) {
  ui.with_size((columns, rows) => {
    framing = state.plan.outcomes.get(state.shape_at)?.framing()
    ui.canvas((edit frame) => drawing.draw_photo(edit frame, state.plan.photo, framing))
    shapes_panel(state, columns, rows)
    ui.text(report.on_shape(state.plan, state.shape_at))
  })

  if ui.is_pressed(:left) { state.select_shape(-1) }
  if ui.is_pressed(:right) { state.select_shape(1) }
  if ui.is_pressed(:char('z'), help: "photo size") { state.mode = :answering(forms.photo_form()) }
  if ui.is_pressed(:char('q'), help: "quit") { ui.quit() }
  ui.key_help()

  if state.mode is :answering(form) { form_dialog(edit state, form) }
}

fn shapes_panel(state: App, columns: Size, rows: Size) {
  page = Page.around(state.shape_at, state.plan.shapes.size, columns / min_tile_columns)
  preview_rows = max(rows / 5, 1)
  ui.panel(page.title("Shapes"), height: :fixed(preview_rows + 3), () => ui.row(gap: 1, () => {
    for at in page.first..page.end {
      style = if at == state.shape_at { ui.theme().selection } else { Style {} }
      ui.column(width: :fill, () => {
        shape_tile(state.plan.shapes[at], state.plan.outcomes[at], style, preview_rows)
      })
    }
  }))
}

// The part of a list that's on the screen.
data Page { first: Size, end: Size, count: Size }

fn Page.around(selected: Size, count: Size, room: Size) -> Page {
  size = max(room, 1)
  first = max(min(selected - size / 2, count - size), 0)
  Page { first, end: min(first + size, count), count }
}

fn Page.title(self, name: Str) -> Text {
  if @end - @first == @count { name } else { "{name} {@first + 1}–{@end} of {@count}" }
}

fn shape_tile(shape: Shape, outcome: Outcome, style: Style, preview_rows: Size) {
  ui.label("{shape.name} {shape.ratio}", style: style, align: :center)
  if outcome.framing() is some(framing) {
    ui.canvas(
      height: :fixed(preview_rows),
      (edit frame) => drawing.draw_preview(edit frame, framing),
    )
  } else {
    ui.column(height: :fixed(preview_rows), () => {
      ui.label("no crop works", style: ui.theme().error, align: :center)
    })
  }
}

fn form_dialog(edit state: App, take form: Form) {
  ui.dialog("form", copy form.title, width: :fixed(60), () => {
    var is_submitted = false
    for edit field in form.fields {
      ui.row(() => {
        ui.label(field.question.label, width: :fixed(13))
        if ui.text_input(field.question.name, edit field.answer, field.question.hint) {
          is_submitted = true
        }
      })
    }

    ui.text(form.problem, style: ui.theme().error)
    ui.label("Enter accept  Tab next field  Esc cancel", style: ui.theme().muted)

    state.mode = if ui.is_pressed(:escape) { :browsing } else { :answering(form) }
    if is_submitted {
      state.submit(form) catch e {
        bad = match e {
          forms.BadAnswer(answer) => answer
          plan.Misfit(misfit) => form.blame(misfit)
        }

        state.mode = :answering(Form { ..form, problem: bad.message })
        ui.focus(bad.question.name)
      }
    }
  })
}
