// A shape's exceptions: making them with o, showing them, keeping them, and m under one.
import system { FakeDisk }
import ../boxes { Mark, MarkedBox }
import ../model { rect }
import ../samples { four_shapes, sign, tower, two_shapes }
import ../screen_model { Exception }
import ../typing { clear_field, ctrl_c, down, escape, left, right, up }
import ./editor { Editor, on_disk }

with Fs, Disk, FileInfo, FileControl = FakeDisk.new()

const students = MarkedBox { name: "Students", mark: :whole, area: rect(4000, 3000, 1200, 800) }
const library = MarkedBox { name: "Library", mark: :keep, area: rect(1000, 500, 4000, 3000) }

// Phone is shown, and Sign is selected.
fn with_the_sign_whole_for_the_phone() -> Editor {
  var editor = Editor.on(two_shapes([tower, sign]))
  expect editor.crops() == [rect(0, 550, 6000, 2000), none]
  editor.press("{right}{down}{down}o")
  editor
}

const phone_with_exceptions = """
         ┌ 6000×4000 ──────────────────────┐        ╭ Boxes ─────────────────────╮
         │░░░░░░░░░░░░░░            ░░░░░░░│        │▒ Tower               whole*│
         │░░░░░░░░░░░░░░            ░░░░░░░│        │× Sign            leave out*│
         │░░░░░░░░░░░░░░      ╔Tow…╗░░░░░░░│        │                            │
         │░░░░░░░░░░░░░░      ║    ║░░░░░░░│        │                            │
         │░░░░░░×S…×░░░░      ║    ║░░░░░░░│        │                            │
         │░░░░░░××××░░░░      ║    ║░░░░░░░│        │                            │
         │░░░░░░░░░░░░░░      ╚════╝░░░░░░░│        │                            │
         │░░░░░░░░░░░░░░            ░░░░░░░│        │                            │
         │░░░░░░░░░░░░░░            ░░░░░░░│        │                            │
         │░░░░░░░░░░░░░░            ░░░░░░░│        │                            │
         │░░░░░░░░░░░░░░            ░░░░░░░│        │                            │
         └─────────────────────────────────┘        ╰────────────────────────────╯
  ╭ Shapes ──────────────────────────────────────────────────────────────────────╮
  │              Banner 3:1                             Phone* 9:16              │
  │       ···············████·····                         ·····                 │
  │       ···············████·····                         ···▒▒                 │
  │       ····███········████·····                         ·····                 │
  │       ···············████·····                         ·····                 │
  ╰──────────────────────────────────────────────────────────────────────────────╯
  Suggested crop 2250×4000 at 2550,0. No headline.
  Tower (whole*) is 1100×1700 at 3700,700.                    Saved in campus.json
  ←→ shapes  ↑↓ boxes  Enter move  m mark  o exception  e edit  d delete
  k x w draw box  a add shape  z size  c scale  u r undo, redo  s save  q quit
  """

test "an exception frees one shape, leaves the other alone, and is saved" {
  var editor = with_the_sign_whole_for_the_phone()
  expect editor.listed_as("Sign") == "whole*"
  expect editor.crops() == [rect(0, 550, 6000, 2000), rect(3125, 0, 2250, 4000)]

  editor.press("{left}s")
  expect editor.listed_as("Sign") == "keep"
  saved = on_disk() else panic("nothing was saved")
  expect saved.shapes.map(shape => shape.exceptions)
    == [none, [Exception { box: "Sign", mark: :whole }]]
  expect saved.boxes == [tower, sign]
  expect Editor.open().state.plan == editor.state.plan and Editor.open().screen == editor.screen
}

test "o skips the box's own mark, and m changes that mark but not the exception" {
  var editor = Editor.on(two_shapes([students]))
  editor.press("{right}{down}o")
  expect editor.listed_as("Students") == "leave out*"
  expect editor.crops() == [rect(0, 1000, 6000, 2000), rect(1750, 0, 2250, 4000)]

  editor.press("o")
  expect editor.listed_as("Students") == "keep*"
  expect editor.crops() == [rect(0, 1000, 6000, 2000), rect(3475, 0, 2250, 4000)]

  editor.press("m")
  expect editor.state.plan.boxes[0].mark == :keep and editor.listed_as("Students") == "keep*"
  expect editor.crops() == [rect(0, 2000, 6000, 2000), rect(3475, 0, 2250, 4000)]
}

test "o goes on through trim and leave out to no exception, a step at a time" {
  var editor = with_the_sign_whole_for_the_phone()
  editor.press("o")
  expect editor.screen.contains("No 9:16 crop works. In the way: Tower (keep), Sign (trim*).")

  editor.press("o")
  expect editor.listed_as("Sign") == "leave out*" and editor.crops()[1] == rect(3125, 0, 2250, 4000)

  editor.press("o")
  expect not editor.screen.contains("*") and editor.crops()[1] is none
  expect editor.screen.contains("Saved in")

  editor.press("u")
  expect editor.listed_as("Sign") == "leave out*"
}

test "o does nothing with no box selected, with no shapes, or in a placement" {
  var editor = Editor.on(two_shapes([tower, sign]))
  editor.press(each("", "{down}{right}", "dd{down}", "{down}\r"))
  before = copy editor.screen
  editor.press("o")
  expect editor.screen == before and not before.contains("o exception")
}

test "a building that fits neither shape is trimmed by both, and a headline still avoids it" {
  var editor = Editor.on(two_shapes([library]))
  editor.press("{down}oo{right}{down}oo{left}")
  expect editor.listed_as("Library") == "trim*"
  expect editor.crops() == [rect(0, 1000, 6000, 2000), rect(1875, 0, 2250, 4000)]

  editor.press("e\t\t35x30\r")
  expect editor.screen.contains("Suggested crop 6000×2000 at 0,1000. No room for the headline.")
}

test "a crop just holds a trimmed box's middle pixel, or the box is in the way" {
  bins = MarkedBox { name: "Bins", mark: :leave_out, area: rect(3001, 0, 2999, 4000) }
  expect Editor.on(two_shapes([library, bins], [:trim], [:trim])).crops()[1]
    == rect(751, 0, 2250, 4000)

  var editor = Editor.on(
    two_shapes([library, MarkedBox { ..bins, area: rect(3000, 0, 3000, 4000) }], [:trim], [:trim])
  )
  editor.press(right)
  expect editor.screen.contains(
    "No 9:16 crop works. In the way: Library (trim*), Bins (leave out)."
  )
}

test "a pin's warnings follow its shape's exceptions, which never move it" {
  var editor = Editor.on(two_shapes([library], [:trim], [:trim]))
  editor.press("\r{up.repeat(10)}ff{down}\r")
  expect editor.screen.lines().has("Pinned crop 6000×2000 at 0,1. No headline.")
  expect editor.listed_as("Library") == "trim*" and not editor.screen.contains("pinned!")

  editor.press("\r{up}\r")
  expect editor.screen.contains("Pinned crop 6000×2000 at 0,0. No headline. Library is lost.")

  editor.press("{down}o")
  expect editor.screen.contains("Library (leave out*) is")
  expect editor.screen.contains("Pinned crop 6000×2000 at 0,0. No headline. Library is showing.")
}

test "the picture and the list have the selected shape's marks, and each preview has its own" {
  var editor = Editor.on(two_shapes([tower, sign], phone: [:whole, :leave_out]))
  editor.press("{right}{down}")
  expect editor.screen.lines() == phone_with_exceptions.lines()
}

test "a box that has a warning in the list still has its star" {
  var editor = Editor.on(two_shapes([tower, sign], phone: [none, :keep]))
  editor.press(right)
  expect editor.screen.contains("No 9:16 crop works. In the way: Tower (keep), Sign (keep*).")
  _ = editor.checked_screen()
  expect editor.screen.contains(" in the way*│") and editor.screen.contains(" in the way│")
}

test "an exception outlasts a new name and another box, and comes back with its own" {
  var editor = with_the_sign_whole_for_the_phone()
  editor.press("e{clear_field}Gate\r{up}d")
  expect editor.listed_as("Gate") == "whole*" and editor.crops()[1] == rect(1875, 0, 2250, 4000)

  editor.press("du")
  expect editor.listed_as("Gate") == "whole*"

  editor.press("{down}dk\rGate\r")
  expect editor.listed_as("Gate") == "keep" and not editor.screen.contains("*")
}

test "an exception outlasts every other edit of its box and its shape" {
  var editor = with_the_sign_whole_for_the_phone()
  for keys in [
    "\r{left} {down}\r",
    "w\rDean\r",
    "z7000x5000\r",
    "c3500x2500\r",
    "{right}e{clear_field}Tall\t{clear_field}1:2\r",
    "p",
    "\r{left}\r",
    "p",
    "aCard\t2:1\r",
    "{left}{left}d",
  ] {
    before = copy editor.state.plan
    editor.press(keys)
    expect editor.state.plan != before and editor.state.plan.boxes[1].mark == :keep
    expect editor.state.plan.shapes.filter_map(shape => shape.exceptions.get(1)) == [:whole]
  }

  expect editor.listed_as("Sign") == "whole*" and editor.screen.contains("Tall* 1:2")
}

test "a shape's exceptions go and come back with it, and a new shape of that name has none" {
  var editor = with_the_sign_whole_for_the_phone()
  editor.press("{right}du")
  expect editor.screen.contains("Phone* 9:16")
  editor.press("{right}daPhone\t9:16\r")
  expect editor.screen.contains("Phone 9:16") and not editor.screen.contains("*")
}

test "m is refused while any shape trims the box, even one that isn't shown" {
  (banner, name) = each((Mark.trim, "Banner"), (:whole, "Phone"))
  var editor = Editor.on(two_shapes([library], [banner], [:trim]))
  editor.press(down)
  before = copy editor.state.plan
  editor.press("m")
  expect editor.screen.contains(
    "The shape {name} trims Library, so that box's own mark has to be keep."
  )
  expect editor.state.plan == before
}

test "m says what it did to a box that the shown shape has an exception for, until the next key" {
  var editor = Editor.on(four_shapes())
  editor.press("{right.repeat(3)}{down}{down}o")
  for mark in ["leave out", "whole"] {
    editor.press("m")
    expect editor.status() == "Sign's own mark is now {mark}. Phone still has it as whole*."
    expect editor.crops()[3] == rect(3125, 0, 2250, 4000)
  }

  editor.press(each(down, "j", "\t", "{ctrl_c}{escape}"))
  expect editor.status().starts_with("Sign (whole*) is 800×600 at 1000,1500. ")

  editor.press("{left.repeat(3)}{down}m")
  expect editor.status().starts_with("Sign (keep) is 800×600 at 1000,1500. ")
}
