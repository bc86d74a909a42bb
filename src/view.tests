// A Session runs the view with no terminal.
import ./geometry { Dimensions }

const escape = "\x1b"
const right = "\x1b[C"

type Editor { state: App, session: ui.Session, screen: Text = "" }

// Starts the program on a new plan, and types each group of keys.
fn after_typing(groups: [Str]) -> Editor {
  var editor = Editor { state: App.new(), session: ui.Session.new((80, 24)) }
  editor.press("")
  for keys in groups { editor.press(keys) }
  editor
}

fn Editor.press(edit self, keys: Str) {
  @session.send_keys(keys)
  edit state = @state
  @screen =
    @session.render((edit provider) => with ui.View = edit provider { show(edit state) }).text()
}

test "the program begins by asking for the photograph's size" {
  expect after_typing([]).screen.contains("How large is the photograph?")

  editor = after_typing(["3000x2000\r"])
  expect editor.state.plan.photo == Dimensions { width: 3000, height: 2000 }
  expect editor.screen.contains("3000×2000") and not editor.screen.contains("How large")
}

test "a size that can't be read stays in the form, to be corrected" {
  var editor = after_typing(["3000\r"])
  expect editor.screen.contains("Give a width and a height")
  editor.press("x2000\r")
  expect editor.screen.contains("3000×2000")
}

test "Esc leaves the size as it was" {
  expect after_typing(["30x20\r", "z50x50", escape]).screen.contains("30×20")
}

test "each shape shows its crop and its headline's spot" {
  var editor = after_typing(["3000x2000\r"])
  expect editor.screen.contains("Suggested crop 3000×1000 at 0,500. Headline 1050×300 at 975,850.")
  expect editor.screen.contains("Square tile 1:1") and editor.screen.contains("Phone header 9:16")
  editor.press(right)
  expect editor.screen.contains("Suggested crop 2000×2000 at 500,0.")
}

test "it says so if the photograph is too small for a shape" {
  editor = after_typing(["8x100\r", right, right])
  expect editor.screen.contains("The photograph is too small. An exact 9:16 needs 9×16.")
}
