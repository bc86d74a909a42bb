// Runs the view with no terminal, for the tests in this folder. Unless a test says otherwise, the
// screen is 80×24 and the file is campus.json, on the test's fake disk.
import io
import extra/term_ui as ui
import ../app { App }
import ../geometry { Rect }
import ../plan { Plan }
import ../plan_file
import ../plan_json
import ../screen_model { Document }
import ../view

// It has room for every word.
pub const large_screen: (Size, Size) = (160, 50)

pub data Editor { state: App, session: ui.Session, screen: Text = "" }

pub fn Editor.new(take state: App, size: (Size, Size) = (80, 24)) -> Editor {
  var editor = Editor { state, session: ui.Session.new(size) }
  editor.press("")
  editor
}

// Starts the program on whatever the file holds, as main does.
pub fn Editor.open(size: (Size, Size) = (80, 24)) -> Editor {
  (file, saved) = plan_file.open("campus.json")
  Editor.new(App.new(file, saved), size)
}

// Saves the plan, and starts the program on it.
pub fn Editor.on(current: Plan) -> Editor {
  io.save("campus.json", plan_json.encode(current))
  Editor.open()
}

// Starts the program on a new plan, and types each group of keys.
pub fn after_typing(groups: [Str]) -> Editor {
  var editor = Editor.new(App.new(plan_file.PlanFile.new("campus.json"), none))
  for keys in groups { editor.press(keys) }
  editor
}

// Types the keys, and draws the screen again.
pub fn Editor.press(edit self, keys: Str) {
  @session.send_keys(keys)
  edit state = @state
  @screen = @session
    .render((edit provider) => with ui.View = edit provider { view.show(edit state) })
    .text()
}

pub fn Editor.areas(self) -> List<Rect> { @state.plan.boxes.map(box => box.area) }

pub fn Editor.crops(self) -> List<Rect?> {
  @state.plan.outcomes.map(outcome => outcome.framing()?.crop)
}

// What the list of boxes has after this name.
pub fn Editor.listed_as(self, name: Str) -> Text {
  line =
    @screen.lines().first_where(each => each.contains(" {name}  ")) else panic("it's not listed")
  (line.cut_text(" {name}  ").1 else "").trim_suffix("│").trim()
}

// The title of the shapes' panel.
pub fn Editor.heading(self) -> Text {
  line = @screen.lines().first_where(each => each.starts_with("╭ Shapes")) else panic("it has none")
  line.trim_prefix("╭ ").trim_suffix("╮").replace("─", "").trim()
}

// The line above the two lines of hints, on a screen of 24 rows.
pub fn Editor.status(self) -> Text { @screen.lines()[21].trim() }

// The file, as another program would read it.
pub fn on_disk() -> Document? {
  Document.parse(io.read("campus.json") catch io.Error { reason: :missing, .. } { return none })
}

// Checks the screen against what a save would write, and returns that.
pub fn Editor.checked_screen(self, last_typed: Str = "") -> Document {
  shown = Document.parse(plan_json.encode(@state.shown()))
  box_at: Int? = if @state.focus == :boxes { @state.box_at } else { none }
  notice = if last_typed == "m" and box_at is some(at) {
    shown.notice_after_m(@state.shape_at, at)
  } else {
    none
  }

  shown.expect_on(@screen, @state.shape_at, box_at, notice)
  if @state.mode is not :quitting(_) and notice is none {
    expect @screen.contains("Saved in") == (on_disk() == shown)
  }

  shown
}
