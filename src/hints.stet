// The hints that say which keys work now.
import ./app { App }
import ./forms { Form }
import ./placing

pub data Hint { key: Text, action: Text }

fn hint(key: Str, action: Str) -> Hint { Hint { key, action } }

// The last two lines of the screen. They're blank while a form is open, since it has its own.
pub fn for_screen(state: App) -> [List<Hint>; 2] {
  if state.mode is :answering(_) { return [[], []] }
  if state.mode is :quitting(_) {
    return [
      [hint("y", "save and quit"), hint("n", "quit without saving"), hint("Esc", "carry on")],
      [],
    ]
  }

  if state.mode is :placing(current) {
    (now, other) = if current.is_resizing { ("resize", "move") } else { ("move", "resize") }
    step = placing.step_size(state.plan.photo, state.pace)
    return [
      [
        hint("←↑↓→", "{now} by {step} px"),
        hint("Space", "{other} instead"),
        hint("f", "change the step"),
      ],
      [hint("Enter", "done"), hint("Esc", "cancel")],
    ]
  }

  [
    [hint("←→", "shapes"), hint("↑↓", "boxes")] + for_selection(state),
    [
      hint("k x w", "draw box"),
      hint("a", "add shape"),
      hint("z", "size"),
      hint("c", "scale"),
      hint("u r", "undo, redo"),
      hint("s", "save"),
      hint("q", "quit"),
    ],
  ]
}

pub fn for_form(form: Form) -> List<Hint> {
  var all: List<Hint> = [hint("Enter", "accept"), hint("Esc", "cancel")]
  if form.fields.size > 1 {
    all.append([hint("Tab", "next field"), hint("Ctrl-U", "clear")])
  }

  all
}

fn for_selection(state: App) -> List<Hint> {
  (change, delete) = (hint("e", "edit"), hint("d", "delete"))
  if state.focus == :boxes {
    (move, mark) = (hint("Enter", "move"), hint("m", "mark"))
    if state.plan.shapes.is_empty() { return [move, mark, change, delete] }
    return [move, mark, hint("o", "exception"), change, delete]
  }

  outcome = state.selected_outcome() else return []
  match outcome {
    :suggested(_) | :blocked(_) => [hint("Enter", "crop by hand"), hint("p", "pin"), change, delete]
    :pinned(_) => [hint("Enter", "crop by hand"), hint("p", "unpin"), change, delete]
    :photo_too_small => [change, delete]
  }
}
