// How the program ends. `q` and Ctrl-C both look at the file, and ask about any work that it lacks.
// `answer` then takes the keys until that question is settled.
import extra/term_ui as ui
import extra/tui { Key }
import ./app { App }

// Either the question on quitting has just been put up, or nothing stands in the way of quitting.
pub type Verdict = asked | may_quit

// What `q` does.
pub fn quit_or_ask(edit state: App) {
  if ask_if_unsaved(edit state) == :may_quit { ui.quit() }
}

// What Ctrl-C does, in any mode. A second one quits without answering the question. This doesn't
// call `ui.quit`, since term_ui has to get the key itself for the run to end as interrupted.
pub fn interrupt(edit state: App) -> Verdict {
  // The question is about the plan that was on the screen.
  claim state.plan == if result == :asked { old state.shown() } else { old state.plan }

  // It's skipped only if the file has the plan now, if there's no size yet, or if it's already up.
  claim result == :asked
    or (state.file.holds(state.shown()) and (old state.file).was_seen_to_hold(state.shown()))
    or match old state.mode {
      :answering(form) => form.subject == :first_photo
      :quitting(_) => true
      :browsing | :placing(_) => false
    }

  if state.mode is :quitting(_) { :may_quit } else { ask_if_unsaved(edit state) }
}

fn ask_if_unsaved(edit state: App) -> Verdict {
  is_file_changed = state.look_at_file()

  // Until the photograph has a size, the plan is a stand-in with none of the editor's work in it.
  has_no_size = state.mode is :answering(form) and form.subject == :first_photo
  if has_no_size or state.is_saved() { return :may_quit }

  // A placement counts as unsaved work, so it has to be there for the answer to save.
  if state.mode is :placing(_) { state.finish_placing() }
  state.ask_to_quit(is_file_changed)
  :asked
}

// Takes a key while the question is up, and returns whether it meant anything.
pub fn answer(edit state: App, key: Key) -> Bool {
  match key {
    :char('y') => {
      state.save()
      if state.is_saved() { ui.quit() } else { state.browse() }
    }
    :char('n') => ui.quit()
    :escape => state.browse()
    else => return false
  }

  true
}
