// crops FILE
//
// Finds the best crop of one photograph for each of several shapes, and saves the coordinates in
// FILE. If FILE is already there, the work carries on from it.
import cli
import io
import screen_io { ScreenIo }
import system
import terminal
import extra/term_ui as ui
import ./alt_filter { AltFilter }
import ./app { App }
import ./keys
import ./plan_file
import ./quitting
import ./view

// Only a key can ask for these. All of App's other methods leave every pin and exception as it is,
// except that `submit` scales the pins for the form that asks for a copy's size.
claim never uses App.change_exception except [keys.press]
claim never uses App.toggle_pin except [keys.press]
claim never uses App.delete except [keys.press]
claim never uses App.undo except [keys.press]
claim never uses App.redo except [keys.press]
claim never uses App.finish_placing except [keys.press, quitting.interrupt]

// Nor can anything but a key write to the file, or quit.
claim never uses files except [plan_file.open, plan_file.PlanFile.look_again, keys.press]
claim never uses ui.quit except [keys.press]

// Finds the best crop of a photograph for each shape, and saves the coordinates in FILE as JSON.
data Options { file: cli.File }

Options is cli.Cli { file as "FILE" }

// How long the program has to finish after a signal such as SIGTERM.
const time_to_stop = 5s

// Takes over the terminal, runs the view until it ends, and then puts the terminal back.
fn run_on_screen(edit state: App) -> ui.Ending {
  // With the mouse off, coordinates can be selected and copied.
  options = ui.Options { uses_mouse: false }
  (ending, received) = terminal.full_screen(time_to_stop, screen => with ScreenIo = screen.io() {
    with ScreenIo = AltFilter {} {
      ui.run(edit state, options, (edit draft, edit provider) => with ui.View = edit provider {
        view.show(edit draft)
      })
    }
  })

  // If a signal stopped the program, it exits by that signal once main has returned.
  if received is some(signal) { Signals.exit_with_signal(signal) }
  ending
}

fn main() -> u8 {
  options = cli.read<Options>("crops") catch e { return cli.report(e) }
  (file, saved) = plan_file.open(options.file.path()) catch e {
    return io.report(1, "crops: {system.unquoted_line(e.reason)}")
  }

  var state = App.new(file, saved)
  ending = run_on_screen(edit state) catch e {
    return io.report(1, "crops: can't use the terminal: {e}")
  }

  match ending {
    :quit => 0
    :interrupted => 130  // as a shell reports Ctrl-C
  }
}
