// What the screen shows.
import extra/term_ui as ui
import extra/tui { Run, Style }
import ./app { App }
import ./boxes { MarkedBox }
import ./drawing
import ./fitting
import ./forms { BadAnswer, Form }
import ./hints
import ./keys
import ./plan { Plan }
import ./quitting
import ./refusals { BadCopy, BadMark, Misfit }
import ./report
import ./shapes { Outcome }

const min_tile_columns = 26
const max_saving_columns = 32

const first_box_advice = """
  Outline what matters.

  k  a thing to keep
  x  a thing to leave out
  w  one that may appear
     only whole
  """

// This runs several times for each key, so the state changes only inside a handler.
pub fn show(edit state: App) {
  ui.with_size((columns, rows) => {
    boxes = state.shown().boxes_for(state.shape_at)
    selected: MarkedBox? = if state.focus == :boxes { boxes[state.box_at] } else { none }
    ui.row(height: :fill, () => {
      ui.canvas((edit frame) => {
        drawing.draw_photo(
          edit frame,
          state.shown().photo,
          boxes,
          state.selected_outcome(),
          selected,
        )
      })

      boxes_panel(state, boxes, columns)
    })

    shapes_panel(state, columns, rows)

    // A long list of names mustn't crowd out the photograph. The list of boxes marks them all too.
    report_rows = max(rows / 5, 2)
    ui.column(height: :at_most(report_rows), () => {
      ui.text(report.on_shape(state.shown(), state.shape_at, columns, report_rows))
    })

    status_line(state, selected, columns)
  })

  // A Ctrl-C that isn't taken here goes on to term_ui, which ends the run.
  ui.intercept_keys(
    event => event is :key(:char('c'), :ctrl) and quitting.interrupt(edit state) == :asked
  )

  for line in hints.for_screen(state) { hint_line(line) }
  if state.mode is :answering(form) {
    form_dialog(edit state, form)
    trouble_behind_form(state.plan)
  } else {
    ui.on_event(event => event is :key(key, mods) and keys.press(edit state, key, mods))
  }
}

fn status_line(state: App, selected: MarkedBox?, columns: Size) {
  alert = Style { ..ui.theme().error, bold: true }
  if state.mode is :quitting(is_file_changed) {
    return ui.text(report.on_quitting(state.file.name(), is_file_changed, columns), style: alert)
  }

  if state.notice is some(notice) {
    return ui.text(report.on_notice(notice, columns), style: alert)
  }

  saving = tui.truncate(
    "{if state.is_saved() { "Saved in" } else { "Not yet saved in" }} {state.file.name()}",
    max_saving_columns,
  )

  gap = 2
  ui.row(gap: gap, () => {
    if selected is some(box) {
      facts = report.on_box(box, state.shown().has_exception(state.shape_at, state.box_at))
      ui.label(fitting.row(box.name, " {facts}", columns - gap - tui.display_width(saving)))
    }

    ui.label(saving, style: ui.theme().muted, align: :right, width: :fill)
  })
}

fn hint_line(shown: [hints.Hint]) {
  var runs = List<Run>()
  for hint in shown {
    runs.push(Run { text: hint.key, style: Style { bold: true } })
    runs.push(Run { text: " {hint.action}  ", style: ui.theme().muted })
  }

  ui.styled_text(runs, wraps: false)
}

fn boxes_panel(state: App, boxes: [MarkedBox], columns: Size) {
  outcome = state.selected_outcome()
  ui.with_size(width: :fixed(min(columns * 3 / 8, 40)), (_, rows) => {
    page = Page.around(state.box_at, boxes.size, max(rows - 2, 0))
    ui.panel(page.title("Boxes"), height: :fill, () => {
      if boxes.is_empty() { ui.text(first_box_advice, style: ui.theme().muted) }
      for at in page.first..page.end {
        box_row(
          boxes[at],
          outcome,
          is_exception: state.shown().has_exception(state.shape_at, at),
          is_selected: state.focus == :boxes and at == state.box_at,
        )
      }
    })
  })
}

fn box_row(box: MarkedBox, outcome: Outcome?, is_exception: Bool, is_selected: Bool) {
  (look, star) = (drawing.look_of(box.mark), report.star(is_exception))
  ui.row(gap: 1, () => {
    ui.label(look.glyph, style: Style { color: look.color })
    ui.label(
      box.name,
      style: if is_selected { ui.theme().selection } else { Style {} },
      width: :fill,
    )
    if outcome is some(known) and report.warning_for(box, known) is some(warning) {
      ui.label("{warning}{star}", style: Style { ..ui.theme().error, bold: true })
    } else {
      ui.label("{box.mark.title}{star}", style: ui.theme().muted)
    }
  })
}

fn shapes_panel(state: App, columns: Size, rows: Size) {
  page = Page.around(state.shape_at, state.shown().shapes.size, columns / min_tile_columns)
  preview_rows = max(rows / 5, 1)
  selection = if state.focus == :shapes {
    ui.theme().selection
  } else {
    ui.theme().inactive_selection
  }

  var heading = page.title("Shapes")
  room = max(columns - tui.display_width("╭ {heading},  ╮"), 0)
  if report.on_trouble(state.shown(), at => page.first <= at < page.end, room) is some(trouble) {
    heading.add(", {trouble}")
  }

  ui.panel(heading, height: :fixed(preview_rows + 3), () => ui.row(gap: 1, () => {
    for at in page.first..page.end {
      style = if at == state.shape_at { selection } else { Style {} }
      ui.column(width: :fill, () => shape_tile(state.shown(), at, style, preview_rows))
    }
  }))
}

// The part of a list that's on the screen.
data Page { first: Size, end: Size, count: Size }

fn Page.around(selected: Size, count: Size, room: Size) -> Page {
  size = max(room, 1)
  first = max(min(selected - size / 2, count - size), 0)
  Page { first, end: min(first + size, count), count }
}

fn Page.title(self, name: Str) -> Text {
  if @end - @first == @count { name } else { "{name} {@first + 1}–{@end} of {@count}" }
}

fn shape_tile(current: Plan, at: Size, style: Style, preview_rows: Size) {
  (shape, outcome) = (current.shapes[at], current.outcomes[at])
  boxes = current.boxes_for(at)
  has_box_warning = boxes.any(box => report.warning_for(box, outcome) is not none)
  tag = if shape.pin is none { "" } else if has_box_warning { " pinned!" } else { " pinned" }
  color = if has_box_warning { ui.theme().error.color } else { style.color }
  ui.with_size(height: :fixed(1), (columns, _) => {
    // The tag outlasts even the proportions.
    star = report.star(not shape.exceptions.is_empty())
    title = fitting.row(shape.name, "{star} {shape.ratio}", columns - tag.size)
    ui.label(fitting.row(title, tag, columns), style: Style { ..style, color }, align: :center)
  })

  if outcome.framing() is some(framing) {
    ui.canvas(
      height: :fixed(preview_rows),
      (edit frame) => drawing.draw_preview(edit frame, framing, boxes),
    )
  } else {
    ui.column(height: :fixed(preview_rows), () => {
      ui.label("no crop works", style: ui.theme().error, align: :center)
    })
  }
}

// A form may cover the shapes' heading and any preview, so this goes on top, on the last line.
fn trouble_behind_form(current: Plan) {
  ui.with_size(height: :fixed(0), (columns, _) => {
    trouble = report.on_trouble(current, _ => false, columns) else return
    ui.overlay(:bottom_left, width: :fill, () => ui.label(trouble, style: ui.theme().error))
  })
}

fn form_dialog(edit state: App, take form: Form) {
  ui.dialog("form", copy form.title, width: :fixed(60), () => {
    var is_submitted = false
    for edit field in form.fields {
      ui.row(() => {
        ui.label(field.question.label, width: :fixed(13))
        if ui.text_input(field.question.name, edit field.answer, field.question.hint) {
          is_submitted = true
        }
      })
    }

    ui.text(form.problem, style: ui.theme().error)
    hint_line(hints.for_form(form))

    state.show_form(form)
    if ui.is_pressed(:escape) { state.browse() }
    if is_submitted { submit(edit state, form) }
  })
}

// If an answer can't be used, the form stays open and says why, with the cursor in that field.
fn submit(edit state: App, form: Form) {
  state.submit(form) catch e {
    bad = match e {
      BadAnswer(answer) => answer
      Misfit(misfit) => forms.blame(misfit)
      BadCopy(refusal) => BadAnswer { question: :size, message: refusal.message() }
      BadMark(_) => panic("no form changes a mark or an exception")
    }

    state.show_form(Form { ..form, problem: bad.message })
    ui.focus(bad.question.name)
  }
}
