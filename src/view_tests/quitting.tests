// Saving and quitting, while other windows and other programs change the file.
import io
import random
import system { FakeDisk }
import ../app { App }
import ../plan { Plan }
import ../plan_file
import ../plan_json
import ../samples { four_shapes }
import ../typing { ctrl_c, down, escape, left, right }
import ./editor { Editor, after_typing }

with Fs, Disk, FileInfo, FileControl = FakeDisk.new()

const add_bins_and_save = "x\rBins\rs"
const usual_question = "Save campus.json before you quit?"
const question_on_a_change = "Someone else has changed campus.json. Save over it before you quit?"
const refused_save = "Not saved: someone else has changed the file. Save again to replace it."

fn plan_in_file() -> Plan? { plan_file.open("campus.json").1 }

// `known` is what the window opened or last saved, and `last_seen` also follows its refused saves.
data Window { editor: Editor, known: List<u8>, last_seen: List<u8>? }

fn Window.open() -> Window {
  Fs.denied = []
  if not Fs.files.has("campus.json") or Fs.files["campus.json"].starts_with("theirs") {
    _ = Editor.on(four_shapes())
  }

  Window {
    editor: Editor.open(),
    known: Fs.files["campus.json"],
    last_seen: Fs.files["campus.json"],
  }
}

// Presses a key that saves, and returns whether the save should have worked.
fn Window.save_by(edit self, key: Str) -> Bool {
  before = copy Fs.files.get("campus.json")
  mine = plan_json.encode(@editor.state.plan).into_bytes()
  @editor.press(key)
  is_unseen = before is not none and before != @last_seen and before != mine
  if Fs.denied.is_empty() and not is_unseen {
    expect Fs.files["campus.json"] == mine
    (@known, @last_seen) = (mine, mine)
    return true
  }

  expect Fs.files.get("campus.json") == before and @editor.screen.contains("Not saved: ")
  if Fs.denied.is_empty() { @last_seen = before }
  false
}

fn Window.try_to_quit(edit self, key: Str, answer: Str) {
  before = copy Fs.files.get("campus.json")
  readable: List<u8>? = if Fs.denied.is_empty() { before } else { none }
  seemed_saved = @editor.screen.contains("Saved in")
  @editor.press(key)
  expect Fs.files.get("campus.json") == before
  expect @editor.session.has_quit() == (seemed_saved and readable == @known)
  if @editor.session.has_quit() {
    expect plan_in_file() == @editor.state.plan
    return
  }

  is_changed = readable is not none and readable != @known
  expect @editor.status() == if is_changed { question_on_a_change } else { usual_question }
  if answer == "y" {
    is_saved = @save_by("y")
    expect @editor.session.has_quit() == is_saved
  } else {
    @editor.press(answer)
    expect @editor.session.has_quit() == (answer == "n") and Fs.files.get("campus.json") == before
    expect not @editor.screen.contains("Saved in")
  }
}

test "the screen says whether what it shows is saved" {
  var editor = after_typing(["640x480\r"])
  for (keys, status) in [
    ("", "Not yet saved"),
    ("s", "Saved in campus.json"),
    ("p", "Not yet saved"),
    ("u", "Saved in"),
  ] {
    editor.press(keys)
    expect editor.screen.contains(status)
  }
}

test "a save into a folder that isn't there fails until the folder is made" {
  (file, saved) = plan_file.open("new/p.json")
  var editor = Editor.new(App.new(file, saved))
  editor.press("640x480\rs")
  expect editor.status() == "Not saved: new/p.json: no such file or folder"

  io.make_folders("new")
  editor.press("s")
  expect editor.status() == "Saved in new/p.json"
  editor.press("q")
  expect editor.session.has_quit()
}

test "Ctrl-C doesn't drop a box that's being placed, and one undo does" {
  var editor = after_typing(["6000x4000\r", "s", "k", left, ctrl_c, escape])
  expect editor.screen.contains("Box 1 (keep) is 1000×1000 at 2400,1500.")
  editor.press("u")
  expect editor.state.plan.boxes.is_empty() and editor.screen.contains("Saved in")
}

test "a plan with no size yet quits at once, whatever has become of its file" {
  var editor = after_typing([])
  Fs.files["campus.json"] = copy "theirs".bytes
  editor.press(ctrl_c)
  expect editor.session.has_quit() and Fs.files["campus.json"] == "theirs"
}

test "it warns before it saves over someone else's file" {
  var editor = after_typing(["640x480\r"])
  Fs.files["campus.json"] = copy "theirs".bytes
  editor.press("qy")
  expect editor.screen.contains("someone else has changed the file")
  expect Fs.files["campus.json"] == "theirs" and not editor.session.has_quit()
}

test "quitting asks if the file was deleted, and yes writes it again" {
  var editor = Editor.on(four_shapes())
  _ = Fs.files.swap_remove("campus.json")
  editor.press(each("q", ctrl_c, "z{ctrl_c}", "{down}\r{ctrl_c}"))
  expect editor.status() == usual_question and not editor.session.has_quit()
  editor.press("y")
  expect editor.session.has_quit() and plan_in_file() == four_shapes()
}

test "a deleted file is noticed only on quitting, and putting it back doesn't make the plan saved" {
  var editor = Editor.on(four_shapes())
  contents = copy Fs.files["campus.json"]
  io.remove("campus.json")
  editor.press(right)
  expect editor.status() == "Saved in campus.json"

  editor.press("q{escape}")
  io.save("campus.json", contents)
  editor.press("q")
  expect editor.status() == usual_question
  editor.press("y")
  expect editor.session.has_quit()
}

test "quitting doesn't ask if the file was replaced by one with the same contents" {
  var editor = Editor.on(four_shapes())
  contents = copy Fs.files["campus.json"]
  io.remove("campus.json")
  io.save("campus.json", contents)
  editor.press(each("q", ctrl_c))
  expect editor.session.has_quit()
}

test "after a refused save, the question on quitting says that someone else has changed the file" {
  var a = Editor.on(four_shapes()), b = Editor.open()
  b.press(add_bins_and_save)
  a.press("p")
  if each(true, false) {
    a.press("sq")
  } else {
    a.press("s")
    expect a.status() == refused_save
    a.press("q")
  }

  expect a.status() == question_on_a_change
  a.press("y")
  expect a.session.has_quit() and plan_in_file() == a.state.plan

  b.press("q")
  expect b.status() == question_on_a_change and not b.session.has_quit()
  b.press("n")
  expect b.session.has_quit() and plan_in_file() == a.state.plan
}

test "a plan that was saved isn't once the file has changed, and asking uses up no refusal" {
  var a = Editor.on(four_shapes()), b = Editor.open()
  b.press(add_bins_and_save)
  a.press("q")
  expect a.status() == question_on_a_change
  a.press(escape)
  expect a.status() == "Not yet saved in campus.json"
  a.press(ctrl_c)
  expect a.status() == question_on_a_change

  a.press("y")
  expect a.status() == refused_save and not a.session.has_quit()
  expect plan_in_file() == b.state.plan and b.state.plan.boxes[2].name == "Bins"
  a.press("qy")
  expect a.session.has_quit() and plan_in_file() == four_shapes()
}

test "whatever three windows and others do to a file, no work is dropped or replaced unasked" (
  seed: u64,
) {
  _ = Editor.on(four_shapes())
  var rng = random.new(seed), windows = List.filled_by(3, _ => Window.open())
  for step in 0..30 {
    edit window = windows[rng.below(3)]
    match rng.below(12) {
      0 => _ = Fs.files.swap_remove("campus.json")
      1 => Fs.files["campus.json"] = "theirs {step}".into_bytes()
      2 => Fs.files["campus.json"] = window.known
      3 => Fs.denied = if rng.below(2) == 0 { ["campus.json"] } else { [] }
      4 | 5 => window.editor.press(["p", "{right}p", "u"][rng.below(3)])
      6 | 7 => _ = window.save_by("s")
      else => window.try_to_quit(["q", ctrl_c][rng.below(2)], ["y", "y", "n", escape][rng.below(4)])
    }

    if window.editor.session.has_quit() { window = Window.open() }
  }
}
