// Scaling the plan to a copy of the photograph, with c.
import system { FakeDisk }
import ../boxes { MarkedBox }
import ../geometry { Dimensions }
import ../model { rect }
import ../plan { Plan }
import ../samples { four_shapes, shape_of, sign, tower, two_shapes }
import ../shapes { Shape }
import ../typing { clear_field, down, escape, right }
import ./editor { Editor, after_typing }

with Fs, Disk, FileInfo, FileControl = FakeDisk.new()

// The tower and the sign, which the phone header may show only whole. It's saved.
fn ready_to_scale() -> Editor { Editor.on(two_shapes([tower, sign], phone: [none, :whole])) }

// A proof of the campus photograph, whose height was rounded up.
fn proof_with_tower() -> Plan {
  Plan.new(
    Dimensions { width: 1024, height: 683 },
    [MarkedBox { ..tower, area: rect(631, 119, 189, 291) }],
    [shape_of("Tile", 1, 1)],
  )
}

test "c scales the boxes, the crops are found again, and the plan reopens as it was shown" {
  var editor = ready_to_scale()
  editor.press("c3000x2000\r")
  expect editor.areas() == [rect(1850, 350, 550, 850), rect(500, 750, 400, 300)]
  expect editor.crops() == [rect(0, 275, 3000, 1000), rect(1562, 0, 1125, 2000)]
  expect editor.screen.contains("3000×2000") and editor.screen.contains("Not yet saved")

  editor.press("s")
  expect Editor.open().state.plan == editor.state.plan and Editor.open().screen == editor.screen
  editor.press(right)
  expect editor.listed_as("Sign") == "whole*"
}

test "scaling keeps the selection, and is one step to undo and redo" {
  var editor = ready_to_scale()
  editor.press("{right}{down}{down}")
  before = copy editor.state.plan
  editor.press("c2560x1707\r")
  expect editor.areas() == [rect(1578, 298, 470, 727), rect(426, 640, 342, 257)]
  expect editor.crops() == [rect(0, 235, 2559, 853), rect(1336, 0, 954, 1696)]
  expect editor.screen.contains("Sign (whole*) is 342×257 at 426,640.")
  expect editor.screen.contains("Suggested crop 954×1696 at 1336,0.")

  scaled = copy editor.state.plan
  editor.press("u")
  expect editor.state.plan == before and editor.screen.contains("Saved in")
  editor.press("r")
  expect editor.state.plan == scaled
}

test "a pin is scaled up and down, and stays pinned" {
  start = ready_to_scale().state.plan
  pinned = start.with_shape(0, Shape { ..start.shapes[0], pin: rect(2400, 1000, 3000, 1000) })
  var editor = Editor.on(pinned)
  expect editor.screen.contains("Pinned crop 3000×1000 at 2400,1000.")
  editor.press("c12000x8000\r")
  expect editor.screen.contains("Pinned crop 6000×2000 at 4800,2000.")
  editor.press("c1500x1000\r")
  expect editor.screen.contains("Pinned crop 750×250 at 600,250.")
}

test "a box of one pixel outlasts a small copy" {
  var editor = ready_to_scale()
  editor.press("x\rSpeck\re\t{clear_field}5999,3999\t{clear_field}1x1\r")
  editor.press("c60x40\r")
  expect editor.screen.contains("Speck (leave out) is 1×1 at 59,39.")
  editor.press("c6000x4000\r")
  expect editor.screen.contains("Speck (leave out) is 100×100 at 5900,3900.")
}

test "scaling to the same size isn't a step, and z still scales nothing" {
  var editor = ready_to_scale()
  before = copy editor.screen
  for keys in ["c6000x4000\r", "u", "duc6000x4000\r"] {
    editor.press(keys)
    expect editor.screen == before and before.contains("Saved in")
  }

  editor.press("r")
  expect editor.state.plan.shapes.size == 1
  editor.press("z2560x1707\r")
  expect editor.screen.contains("The box Tower doesn't fit inside the photograph.")
}

test "a copy's size may be rounded either way" {
  (photo, width, height) =
    each(("6000x4000", 2560, 1706), ("6000x4000", 2561, 1707), ("4000x6000", 1706, 2560))
  editor = after_typing(["{photo}\r", "c{width}x{height}\r"])
  expect editor.state.plan.photo == Dimensions { width, height } and editor.state.mode == :browsing
}

test "c goes to a rounded copy and straight back" {
  var editor = Editor.on(four_shapes())
  for (width, height) in [(2560, 1706), (6000, 4000)] {
    editor.press("c{width}x{height}\r")
    expect editor.state.plan.photo == Dimensions { width, height }
  }
}

test "c takes a proof to its original" {
  var editor = Editor.on(proof_with_tower())
  editor.press("c6000x4000\r")
  expect editor.areas() == [rect(3697, 696, 1108, 1706)]
  expect editor.crops() == [rect(2000, 0, 4000, 4000)]
  expect after_typing(["683x1024\r", "c4000x6000\r"]).screen.contains(" 4000×6000 ")
}

test "c takes a proof to just the sizes that it could have been made from" {
  (width, height, is_accepted) = each(
    (6000, 3997, true),
    (6000, 4002, true),
    (6000, 4007, true),
    (6000, 3996, false),
    (6000, 4008, false),
    (4000, 6000, false),
  )
  var editor = Editor.on(proof_with_tower())
  editor.press("c{width}x{height}\r")
  expect (editor.state.plan.photo == Dimensions { width, height }) == is_accepted
  expect editor.screen.contains("That isn't the same picture") == not is_accepted
}

test "a size that isn't a copy's is refused, with the reason, and changes nothing" {
  (size, reason) = each(
    ("2560x1708", "2560x1707."),
    ("2559x1707", "2559x1706."),
    ("4000x6000", "That isn't the same picture as 6000×4000."),
    ("0x0", "Give a width and a height"),
  )
  var editor = ready_to_scale()
  before = copy editor.screen
  editor.press("c{size}\r")
  expect editor.screen.contains("How large is the copy") and editor.screen.contains(reason)
  editor.press(escape)
  expect editor.screen == before and before.contains("Saved in")
}

test "a copy that's too small for a pin is refused, and the size can be corrected" {
  var editor = ready_to_scale()
  editor.press("{right}p")
  before = copy editor.state.plan
  editor.press("c15x10\r")
  expect editor.screen.contains("That's too small for the crop pinned for Phone.")
  expect editor.state.plan == before

  editor.press("{clear_field}24x16\r")
  expect editor.screen.contains("Pinned crop 9×16 at 13,0.")
}
