// These tests run the real main on a fake terminal and disk. Time is simulated, so waiting takes no
// time. Each calls `run_as_written`, since the program would rightly keep running if a key were
// lost.
import sockets { FakeSignals }
import system { FakeDisk, FakeEnv, FakeLog, FakeStdin, FakeStdout }
import tasks
import unix { FakeTerminal }
import extra/tui
import ./geometry
import ./plan { Plan }
import ./typing { alt, clear_field, ctrl_c, down, escape }

with Env = FakeEnv { vars: Map(), arguments: ["campus.json"] },
  Fs, Disk, FileInfo, FileControl = FakeDisk.new(),
  Log = FakeLog.new(),
  Signals = FakeSignals.new(),
  Stdin = FakeStdin { input: [], stays_open: true },
  Stdout, Console = FakeStdout.new(),
  Terminal = FakeTerminal.new()

// Types a key each second, so that a frame is drawn after every one.
fn run_typing(keys: Str) -> u8 {
  run_as_written()
  for at, key in keys.char_list() { Stdin.after(1s * (at + 1), "{key}") }
  main()
}

fn saved_plan() -> Plan {
  plan_file.open("campus.json").1 else panic("nothing was saved")
}

test "work is saved, and carried on with in the next run" {
  expect run_typing("640x480\rpsq") == 0 and Terminal.mode is :normal
  expect Stdout.out.contains("640×480")
  expect run_typing("k\rTower\rsq") == 0
  expect saved_plan().boxes[0].name == "Tower" and saved_plan().shapes[0].pin is not none
}

test "a pin stays through a new run, a new size, a new box and another shape's deletion" {
  expect run_typing("600x400\rd\r\rsq") == 0
  pin = geometry.Rect { x: 100, y: 0, width: 400, height: 400 }
  expect saved_plan().shapes[0].pin == pin

  expect run_typing("z900x900\raCard\t2:1\rdx\r\rsq") == 0
  expect saved_plan().photo.width == 900 and saved_plan().boxes.size == 1
  expect saved_plan().outcomes[0] is :pinned(framing) and framing.crop == pin
}

test "quitting with unsaved work asks first" {
  expect run_typing("640x480\rqn") == 0 and not Fs.files.has("campus.json")
  expect run_typing("640x480\rq{escape}dqy") == 0 and saved_plan().shapes.size == 2
}

test "a save that fails doesn't quit, or harm the file" {
  _ = run_typing("640x480\rsq")
  Fs.free_bytes = 0
  expect run_typing("dqyqn") == 0 and Stdout.out.contains("Not saved")
  expect saved_plan().shapes.size == 3
}

test "a file that isn't a plan is left alone" {
  Fs.files["campus.json"] = copy "shopping list".bytes
  expect run_typing("sq") == 1 and Fs.files["campus.json"] == "shopping list"
  expect Log.lines.any(line => line.contains("campus.json isn't a valid plan"))
}

const file_with_students = `
  {
    "photo": {"width": 6000, "height": 4000},
    "boxes": [{
      "name": "Students",
      "mark": "whole",
      "area": {"x": 4000, "y": 3000, "width": 1200, "height": 800}
    }],
    "shapes": [
      {"name": "Banner", "ratio": {"width": 3, "height": 1}},
      {"name": "Phone", "ratio": {"width": 9, "height": 16}, "exceptions": [EXCEPTIONS]}
    ]
  }
  `

test "a file with an exception that can't be is left alone, and its shape and box are named" {
  (exceptions, reason) = each(
    (`{"box": "Students", "mark": "trim"}`, "The shape Phone trims Students"),
    (
      `{"box": "Students", "mark": "keep"}, {"box": "Students", "mark": "leave_out"}`,
      "The shape Phone has more than one exception for Students",
    ),
    (`{"box": "Ghost", "mark": "keep"}`, "The shape Phone has an exception for Ghost"),
  )
  text = file_with_students.replace("EXCEPTIONS", exceptions)
  Fs.files["campus.json"] = copy text.bytes
  expect run_typing("sq") == 1 and Fs.files["campus.json"] == text
  expect Log.lines.any(line => line.contains(reason))
}

test "a file in which trim is a box's own mark is left alone" {
  text = file_with_students.replace("EXCEPTIONS", "").replace("whole", "trim")
  Fs.files["campus.json"] = copy text.bytes
  expect run_typing("sq") == 1 and Fs.files["campus.json"] == text
}

// A file with every kind of object that a plan has. Each capital is a place for one more member.
const file_with_places = `
  {A
    "photo": {B "width": 60, "height": 40},
    "boxes": [{C "name": "tower", "mark": "keep", "area": {D "x": 0, "y": 0, "width": 9, "height": 9}}],
    "shapes": [
      {E "name": "banner", "ratio": {"width": 3, "height": 1}},
      {
        "name": "tile",
        "ratio": {F "width": 1, "height": 1},
        "headline_percent": {G "width": 50, "height": 10},
        "exceptions": [{H "box": "tower", "mark": "whole"}],
        "crop": {I "x": 0, "y": 0, "width": 40, "height": 40},
        "headline": {J "x": 15, "y": 18, "width": 20, "height": 4}
      }
    ]
  }
  `

// Runs the program on that file with one more member, and returns the message that refuses it.
fn refusal_of(member: Str, place: Char) -> Text {
  text = file_with_places.char_list()
    .map(each => if each == place {
      "{member},"
    } else if each is 'A'..='J' {
      ""
    } else {
      "{each}"
    })
    .join("")
  Fs.files["campus.json"] = copy text.bytes
  expect run_typing("sq") == 1 and Fs.files["campus.json"] == text
  [message] = Log.lines else panic("it should log one line")
  message
}

test "a file with an unknown member is left alone, and the member is named, at any depth" {
  (place, member, path) = each(
    (Char('A'), `"credit": "News office"`, "credit"),
    ('B', `"dpi": null`, "photo.dpi"),
    ('C', `"note": "x"`, "boxes[0].note"),
    ('D', `"z": {"a": [1]}`, "boxes[0].area.z"),
    ('E', `"pined": true, "other": 1`, "shapes[0].pined"),
    ('F', `"depth": 1`, "shapes[1].ratio.depth"),
    ('G', `"font": []`, "shapes[1].headline_percent.font"),
    ('H', `"why": 1`, "shapes[1].exceptions[0].why"),
    ('I', `"angle": 1`, "shapes[1].crop.angle"),
    ('J', `"text": 1`, "shapes[1].headline.text"),
    ('A', `"légende": 1`, "légende"),
    ('C', `"l\u00e9gende": 1`, "boxes[0].légende"),
    ('A', `"": 1`, ""),
  )
  expect refusal_of(member, place).contains("isn't a valid plan: \"{path}\": isn't known")
}

test "no control character in an unknown member's name reaches the terminal" {
  control = each(`\u001b[2J`, `\n`, `\u0000`, `\u009b`, `\u202e`, "\x7f", "\u{9b}", "\u{202e}")
  message = refusal_of("\"one{control}two\": 1", 'C')
  expect message.contains("boxes[0].one") and message.contains("two")
  expect not message.char_list().any(each => each.is_unsafe_to_print())
}

test "an unknown member's name is cut short after 100 bytes" {
  expect refusal_of("\"{"n".repeat(150)}\": 1", 'A').contains("\"{"n".repeat(100)}...\": ")
}

test "it takes just one file" {
  Env.arguments = each([], ["a.json", "b.json"])
  expect run_typing("") == 2
}

test "Ctrl-C isn't a success, and asks once about unsaved work" {
  expect run_typing(ctrl_c) == 130
  expect run_typing("640x480\rz{ctrl_c}{ctrl_c}") == 130 and Stdout.out.contains("before you quit?")
}

test "Ctrl-C doesn't ask about what's typed in a form" {
  _ = run_typing("640x480\rsq")
  saved = copy Fs.files["campus.json"]
  expect run_typing("eabc{ctrl_c}") == 130 and not Stdout.out.contains("before you quit?")
  expect Fs.files["campus.json"] == saved
}

test "Ctrl-C asks about a crop that's being placed, and yes saves it" {
  _ = run_typing("640x480\rsq")
  suggested = saved_plan().outcomes[0].framing()?.crop
  expect run_typing("\r{ctrl_c}y") == 0
  expect suggested is not none and saved_plan().shapes[0].pin == suggested
}

test "the terminal is put back after SIGTERM" {
  run_as_written()
  Signals.after(1s, :term)
  _ = main()
  expect Terminal.mode is :normal and Signals.exit_signal == :term
}

test "it says so if there's no terminal" {
  Terminal.attached = false
  expect run_typing("") == 1 and Log.lines.any(line => line.contains("can't use the terminal"))
}

// Types a group of keys each second, and returns the screen that each group leaves.
fn screens_after(groups: [Str]) -> List<tui.Frame> {
  run_as_written()
  for at, keys in groups { Stdin.after(1s * at + 500ms, keys) }
  Signals.after(1s * (groups.size + 1), :term)
  tasks.all(() => main(), () => watch_screen(groups.size)).1
}

fn watch_screen(seconds: Size) -> List<tui.Frame> {
  var pane = tui.Pane.new(80, 24, 0)
  List.filled_by(seconds, _ => {
    _ = tasks.sleep(1s)
    expect Terminal.mode is not :normal  // The program is still running.
    _ = pane.push(copy Stdout.out)
    Stdout.out.clear()
    pane.frame(0)
  })
}

fn screen_after(groups: [Str]) -> Text { screens_after(groups)[groups.size - 1].text() }

fn save_plan_with_tower() {
  _ = screen_after([
    "6000x4000\r",
    "k\rTower\r",
    "e\t{clear_field}3700,700\t{clear_field}1100x1700\r",
    "s",
  ])
}

test "Alt-D, Alt-Backspace and Alt-B leave a box's form open, and the box as it was" {
  save_plan_with_tower()
  editing = [down, "e", alt("d"), alt("\x7f"), alt("b")]
  expect screen_after(editing).contains("Edit the box")

  closed = screen_after(editing + [escape])
  expect closed.contains("Tower (keep) is 1100×1700 at 3700,700.") and not closed.contains("Edit")
  expect not screen_after(editing + [escape, "d"]).contains("Tower")
}

test "Alt-D doesn't end a placement, and neither it nor Alt-P takes a pin away" {
  save_plan_with_tower()
  placing = ["\r", down, down, alt("d")]
  screen = screen_after(placing)
  expect screen.contains("crop 6000×2000 at 0,750.") and screen.contains("Enter done")

  _ = screen_after(placing + ["\r", alt("p"), alt("d"), "s"])
  expect saved_plan().shapes[0].pin == geometry.Rect { x: 0, y: 750, width: 6000, height: 2000 }
}

test "Alt-B and Alt-D delete a word of a name" {
  save_plan_with_tower()
  screen = screen_after([down, "e gate", alt("b"), alt("d"), "clock\r"])
  expect screen.contains("Tower clock (keep) is 1100×1700 at 3700,700.")
}

test "Alt-Esc doesn't close a form" { expect screen_after(["640x", alt(escape)]).contains("640x ") }

// What terminals send for Alt and a key. Most put Esc before the key's own bytes, but some put a 3
// inside a sequence. The sequences include keys that the program has no name for.
fn alt_keys() -> List<Text> {
  var all = List.filled_by(128, code => alt("{Char(u8(code))}")) + [alt("é")]
  for last in "ABCDEFHMPZu".chars { all.append([alt("\x1b[{last}"), alt("\x1bO{last}")]) }
  for last in "ABCDEFHP".chars { all.push("\x1b[1;3{last}") }
  for number in 1..=6 { all.append([alt("\x1b[{number}~"), "\x1b[{number};3~"]) }
  for code in [9, 13, 27, 100] { all.append(["\x1b[{code};3u", "\x1b[27;3;{code}~"]) }
  all
}

// Everywhere that the editor can be, and the keys that get there.
table Place       | keys: Str         | is_form: Bool {
  on_a_shape      | ""                | false
  on_a_box        | "\x1b[B"          | false
  placing_a_crop  | "\r\x1b[B"        | false
  placing_a_box   | "\x1b[B\r\x1b[B"  | false
  drawing_a_box   | "w"               | false
  quitting        | "q"               | false
  naming_a_box    | "w\rOld oak"      | true
  editing_a_box   | "\x1b[Be\t"       | true
  editing_a_shape | "e"               | true
  adding_a_shape  | "aLink card\t2:1" | true
  sizing          | "z7000x5000"      | true
  scaling         | "c3000x2000"      | true
}

test "wherever Alt and a key are pressed, nothing changes but the text of a form's current field" {
  place = each(Place.all)
  save_plan_with_tower()
  saved = copy Fs.files["campus.json"]

  // After "pdu" there's a pin to lose, work to save, and a step each to undo and to redo.
  pressed = alt_keys()
  screens = screens_after(["pdu{place.keys}"] + pressed)
  field_row = screens[0].cursor?.1
  expect (field_row is not none) == place.is_form

  var harmful = List<Text>()
  for at, key in pressed {
    (before, after) = (screens[at], screens[at + 1])
    if after.cursor?.1 != before.cursor?.1
        or lines_except(field_row, after) != lines_except(field_row, before) {
      harmful.push(key)
    }
  }

  expect harmful == [] and Fs.files["campus.json"] == saved
}

fn lines_except(row: Int?, screen: tui.Frame) -> List<Text> {
  var lines = screen.text().lines().map(line => "{line}")
  if row is some(at) { _ = lines.remove(at) }
  lines
}

test "a key that comes a tenth of a second after Esc isn't taken for Alt" {
  save_plan_with_tower()
  Stdin.after(2500ms + 100ms, "d")
  expect not screen_after([down, "e", escape]).contains("Tower")
}
