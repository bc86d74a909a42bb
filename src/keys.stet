// What each key does outside a form. Ctrl-C, which works in a form too, is in quitting.stet.
import extra/term_ui as ui
import extra/tui { Key, Mods }
import ./app { App }
import ./forms
import ./placing
import ./plan_file { PlanFile }
import ./quitting

// Returns whether the key meant anything.
pub fn press(edit state: App, key: Key, mods: Mods) -> Bool {
  spec before = old state

  // With Alt or any other modifier, a key does nothing at all.
  claim if mods != :plain {
    identical(state, before) and PlanFile.save never called and ui.quit never called
  }

  // A pin stays where it is, unless the key is one that asks for it to change.
  claim state.plan.keeps_pins_of(before.plan) or match (before.mode, key) {
    (:browsing, :char('p')) => state.plan.differs_only_in_pin(before.plan, before.shape_at)
    (:placing(_), :enter) =>
      before.focus == :shapes and state.plan.differs_only_in_pin(before.plan, before.shape_at)
    (:browsing, :char('d') | :delete) => before.has_lost_just_its_selection_in(state.plan)
    (:browsing, :char('u') | :char('r')) => true
    else => false
  }

  // So does every box.
  claim state.plan.boxes == before.plan.boxes or match (before.mode, key) {
    (:browsing, :char('m')) | (:placing(_), :enter) =>
      before.focus == :boxes and state.plan.differs_only_in_box(before.plan, before.box_at)
    (:browsing, :char('d') | :delete) => before.has_lost_just_its_selection_in(state.plan)
    (:browsing, :char('u') | :char('r')) => true
    else => false
  }

  // And every exception.
  claim state.plan.keeps_exceptions_of(before.plan) or match (before.mode, key) {
    (:browsing, :char('o')) => before.focus == :boxes
      and state.plan.differs_only_in_exception(before.plan, before.shape_at, before.box_at)
    (:browsing, :char('d') | :delete) => before.has_lost_just_its_selection_in(state.plan)
    (:browsing, :char('u') | :char('r')) => true
    else => false
  }

  // Enter accepts a placement just as it's shown.
  claim if before.mode is :placing(_) and key == :enter and mods == :plain {
    state.plan == before.shown()
  }

  // Nothing is written until the editor asks, and then it's the plan that's on the screen.
  claim never uses files except [files.read, PlanFile.save]
  claim before PlanFile.save(_, saved) {
    (before.mode, key) is (:browsing, :char('s')) | (:quitting(_), :char('y'))
      and saved == before.shown()
  }

  // Unless the editor has just declined to save, a key quits only after it has itself seen the plan
  // in the file, and it leaves that plan saved. An earlier save isn't enough, since the file may
  // have changed. The rule takes two lines because a `before` has to stand alone.
  spec has_declined = (before.mode, key) is (:quitting(_), :char('n'))
  claim before ui.quit() { has_declined or before.file.was_seen_to_hold(before.shown()) }
  claim if ui.quit called { has_declined or state.file.holds(before.shown()) }

  if mods != :plain { return false }
  state.notice = none
  match state.mode {
    :browsing => press_while_browsing(edit state, key)
    :placing(_) => press_while_placing(edit state, key)
    :quitting(_) => quitting.answer(edit state, key)
    :answering(_) => false
  }
}

fn press_while_browsing(edit state: App, key: Key) -> Bool {
  proved require state.mode is :browsing

  match key {
    :left => state.select_shape(-1)
    :right => state.select_shape(1)
    :up => state.select_box(-1)
    :down => state.select_box(1)
    :char('k') => state.draw_box(:keep)
    :char('x') => state.draw_box(:leave_out)
    :char('w') => state.draw_box(:whole)
    :enter => state.start_placing()
    :char('p') => state.toggle_pin()
    :char('e') => state.open_form()
    :char('m') => state.change_mark()
    :char('o') => state.change_exception()
    :char('d') | :delete => state.delete()
    :char('a') => state.show_form(forms.new_shape_form(state.plan.shapes.size))
    :char('z') => state.show_form(forms.photo_form())
    :char('c') => state.show_form(forms.scaled_photo_form())
    :char('u') => state.undo()
    :char('r') => state.redo()
    :char('s') => state.save()
    :char('q') => quitting.quit_or_ask(edit state)
    else => return false
  }

  true
}

fn press_while_placing(edit state: App, key: Key) -> Bool {
  match key {
    :left => state.nudge(:left)
    :right => state.nudge(:right)
    :up => state.nudge(:up)
    :down => state.nudge(:down)
    :char(' ') => state.toggle_resizing()
    :char('f') => state.pace = placing.next_pace(state.pace)
    :enter => state.finish_placing()
    :escape => state.browse()
    else => return false
  }

  true
}
