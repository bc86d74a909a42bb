// What each key does outside a form, and the hints that say so.
import extra/term_ui as ui
import extra/tui { Key, Mods }
import ./app { App }
import ./forms { Form }
import ./placing
import ./plan_file { PlanFile }
import ./quitting

// Returns whether the key meant anything.
pub fn press(edit state: App, key: Key, mods: Mods) -> Bool {
  spec before = old state

  // With Alt or any other modifier, a key does nothing at all.
  claim if mods != :plain {
    identical(state, before) and PlanFile.save never called and ui.quit never called
  }

  // A pin stays where it is, unless the key is one that asks for it to change.
  claim state.plan.keeps_pins_of(before.plan) or match (before.mode, key) {
    (:browsing, :char('p')) => state.plan.differs_only_in_pin(before.plan, before.shape_at)
    (:placing(_), :enter) =>
      before.focus == :shapes and state.plan.differs_only_in_pin(before.plan, before.shape_at)
    (:browsing, :char('d') | :delete) => before.has_lost_just_its_selection_in(state.plan)
    (:browsing, :char('u') | :char('r')) => true
    else => false
  }

  // So does every box.
  claim state.plan.boxes == before.plan.boxes or match (before.mode, key) {
    (:browsing, :char('m')) | (:placing(_), :enter) =>
      before.focus == :boxes and state.plan.differs_only_in_box(before.plan, before.box_at)
    (:browsing, :char('d') | :delete) => before.has_lost_just_its_selection_in(state.plan)
    (:browsing, :char('u') | :char('r')) => true
    else => false
  }

  // And every exception.
  claim state.plan.keeps_exceptions_of(before.plan) or match (before.mode, key) {
    (:browsing, :char('o')) => before.focus == :boxes
      and state.plan.differs_only_in_exception(before.plan, before.shape_at, before.box_at)
    (:browsing, :char('d') | :delete) => before.has_lost_just_its_selection_in(state.plan)
    (:browsing, :char('u') | :char('r')) => true
    else => false
  }

  // Enter accepts a placement just as it's shown.
  claim if before.mode is :placing(_) and key == :enter and mods == :plain {
    state.plan == before.shown()
  }

  // Nothing is written until the editor asks, and then it's the plan that's on the screen.
  claim never uses files except [files.read, PlanFile.save]
  claim before PlanFile.save(_, saved) {
    (before.mode, key) is (:browsing, :char('s')) | (:quitting(_), :char('y'))
      and saved == before.shown()
  }

  // Unless the editor has just declined to save, a key quits only after it has itself seen the plan
  // in the file, and it leaves that plan saved. An earlier save isn't enough, since the file may
  // have changed. The rule takes two lines because a `before` has to stand alone.
  spec has_declined = (before.mode, key) is (:quitting(_), :char('n'))
  claim before ui.quit() { has_declined or before.file.was_seen_to_hold(before.shown()) }
  claim if ui.quit called { has_declined or state.file.holds(before.shown()) }

  if mods != :plain { return false }
  state.notice = none
  match state.mode {
    :browsing => press_while_browsing(edit state, key)
    :placing(_) => press_while_placing(edit state, key)
    :quitting(_) => quitting.answer(edit state, key)
    :answering(_) => false
  }
}

fn press_while_browsing(edit state: App, key: Key) -> Bool {
  proved require state.mode is :browsing

  match key {
    :left => state.select_shape(-1)
    :right => state.select_shape(1)
    :up => state.select_box(-1)
    :down => state.select_box(1)
    :char('k') => state.draw_box(:keep)
    :char('x') => state.draw_box(:leave_out)
    :char('w') => state.draw_box(:whole)
    :enter => state.start_placing()
    :char('p') => state.toggle_pin()
    :char('e') => state.open_form()
    :char('m') => state.change_mark()
    :char('o') => state.change_exception()
    :char('d') | :delete => state.delete()
    :char('a') => state.show_form(forms.new_shape_form(state.plan.shapes.size))
    :char('z') => state.show_form(forms.photo_form())
    :char('c') => state.show_form(forms.scaled_photo_form())
    :char('u') => state.undo()
    :char('r') => state.redo()
    :char('s') => state.save()
    :char('q') => quitting.quit_or_ask(edit state)
    else => return false
  }

  true
}

fn press_while_placing(edit state: App, key: Key) -> Bool {
  match key {
    :left => state.nudge(:left)
    :right => state.nudge(:right)
    :up => state.nudge(:up)
    :down => state.nudge(:down)
    :char(' ') => state.toggle_resizing()
    :char('f') => state.pace = placing.next_pace(state.pace)
    :enter => state.finish_placing()
    :escape => state.browse()
    else => return false
  }

  true
}

pub data Hint { key: Text, action: Text }

fn hint(key: Str, action: Str) -> Hint { Hint { key, action } }

// Two lines of hints for the keys that work now.
pub fn hints(state: App) -> [List<Hint>; 2] {
  if state.mode is :answering(_) { return [[], []] }
  if state.mode is :quitting(_) {
    return [
      [hint("y", "save and quit"), hint("n", "quit without saving"), hint("Esc", "carry on")],
      [],
    ]
  }

  if state.mode is :placing(current) {
    (now, other) = if current.is_resizing { ("resize", "move") } else { ("move", "resize") }
    step = placing.step_size(state.plan.photo, state.pace)
    return [
      [
        hint("←↑↓→", "{now} by {step} px"),
        hint("Space", "{other} instead"),
        hint("f", "change the step"),
      ],
      [hint("Enter", "done"), hint("Esc", "cancel")],
    ]
  }

  [
    [hint("←→", "shapes"), hint("↑↓", "boxes")] + selection_hints(state),
    [
      hint("k x w", "draw box"),
      hint("a", "add shape"),
      hint("z", "size"),
      hint("c", "scale"),
      hint("u r", "undo, redo"),
      hint("s", "save"),
      hint("q", "quit"),
    ],
  ]
}

pub fn form_hints(form: Form) -> List<Hint> {
  var all: List<Hint> = [hint("Enter", "accept"), hint("Esc", "cancel")]
  if form.fields.size > 1 {
    all.append([hint("Tab", "next field"), hint("Ctrl-U", "clear")])
  }

  all
}

fn selection_hints(state: App) -> List<Hint> {
  (change, delete) = (hint("e", "edit"), hint("d", "delete"))
  if state.focus == :boxes {
    (move, mark) = (hint("Enter", "move"), hint("m", "mark"))
    if state.plan.shapes.is_empty() { return [move, mark, change, delete] }
    return [move, mark, hint("o", "exception"), change, delete]
  }

  outcome = state.selected_outcome() else return []
  match outcome {
    :suggested(_) | :blocked(_) => [hint("Enter", "crop by hand"), hint("p", "pin"), change, delete]
    :pinned(_) => [hint("Enter", "crop by hand"), hint("p", "unpin"), change, delete]
    :photo_too_small => [change, delete]
  }
}
