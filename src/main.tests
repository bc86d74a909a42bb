// These tests run the real main on a fake terminal and disk. Time is simulated, so waiting takes no
// time. Each calls `run_as_written`, since the program would rightly keep running if a key were
// lost.
import sockets { FakeSignals }
import system { FakeDisk, FakeEnv, FakeLog, FakeStdin, FakeStdout }
import unix { FakeTerminal }
import ./geometry
import ./plan { Plan }

with Env = FakeEnv { vars: Map(), arguments: ["campus.json"] },
  Fs, Disk, FileInfo, FileControl = FakeDisk.new(),
  Log = FakeLog.new(),
  Signals = FakeSignals.new(),
  Stdin = FakeStdin { input: [], stays_open: true },
  Stdout, Console = FakeStdout.new(),
  Terminal = FakeTerminal.new()

// Types a key each second, so that a frame is drawn after every one.
fn run_typing(keys: Str) -> u8 {
  run_as_written()
  for at, key in keys.char_list() { Stdin.after(1s * (at + 1), "{key}") }
  main()
}

fn saved_plan() -> Plan {
  plan_file.open("campus.json").1 else panic("nothing was saved")
}

test "work is saved, and carried on with in the next run" {
  expect run_typing("640x480\rpsq") == 0 and Terminal.mode is :normal
  expect Stdout.out.contains("640×480")
  expect run_typing("k\rTower\rsq") == 0
  expect saved_plan().boxes[0].name == "Tower" and saved_plan().shapes[0].pin is not none
}

test "a pin stays through a new run, a new size, a new box and another shape's deletion" {
  expect run_typing("600x400\rd\r\rsq") == 0
  pin = geometry.Rect { x: 100, y: 0, width: 400, height: 400 }
  expect saved_plan().shapes[0].pin == pin

  expect run_typing("z900x900\raCard\t2:1\rdx\r\rsq") == 0
  expect saved_plan().photo.width == 900 and saved_plan().boxes.size == 1
  expect saved_plan().outcomes[0] is :pinned(framing) and framing.crop == pin
}

test "quitting with unsaved work asks first" {
  expect run_typing("640x480\rqn") == 0 and not Fs.files.has("campus.json")
  expect run_typing("640x480\rq\x1bdqy") == 0 and saved_plan().shapes.size == 2
}

test "a save that fails doesn't quit, or harm the file" {
  _ = run_typing("640x480\rsq")
  Fs.free_bytes = 0
  expect run_typing("dqyqn") == 0 and Stdout.out.contains("Not saved")
  expect saved_plan().shapes.size == 3
}

test "a file that isn't a plan is left alone" {
  Fs.files["campus.json"] = copy "shopping list".bytes
  expect run_typing("sq") == 1 and Fs.files["campus.json"] == "shopping list"
  expect Log.lines.any(line => line.contains("campus.json isn't a valid plan"))
}

test "Ctrl-C isn't a success, and asks once about unsaved work" {
  expect run_typing("\x03") == 130
  expect run_typing("640x480\rz\x03\x03") == 130 and Stdout.out.contains("before you quit?")
}

test "Ctrl-C asks about a crop that's being placed, and yes saves it" {
  _ = run_typing("640x480\rsq")
  suggested = saved_plan().outcomes[0].framing()?.crop
  expect run_typing("\r\x03y") == 0
  expect suggested is not none and saved_plan().shapes[0].pin == suggested
}

test "the terminal is put back after SIGTERM" {
  run_as_written()
  Signals.after(1s, :term)
  _ = main()
  expect Terminal.mode is :normal and Signals.exit_signal == :term
}

test "it says so if there's no terminal" {
  Terminal.attached = false
  expect run_typing("") == 1 and Log.lines.any(line => line.contains("can't use the terminal"))
}
