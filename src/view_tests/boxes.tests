// Drawing, naming, moving and marking boxes, and the ones that are in the way.
import system { FakeDisk }
import ../boxes { MarkedBox }
import ../model { rect }
import ../plan { Plan }
import ../samples { four_shapes }
import ../typing { clear_field, down, escape, left, right, up }
import ./editor { Editor, after_typing, on_disk }

with Fs, Disk, FileInfo, FileControl = FakeDisk.new()

const tile_with_a_new_box = """
         ┌ 6000×4000 ──────────────────────┐        ╭ Boxes ─────────────────────╮
         │                      ░░░░░░░░░░░│        │█ Box 1                 keep│
         │    ≡≡≡HEADLINE≡≡≡    ░░░░░░░░░░░│        │                            │
         │    ≡≡≡≡≡≡≡≡≡≡≡≡≡≡    ░░░░░░░░░░░│        │                            │
         │                      ░░░░░░░░░░░│        │                            │
         │   ┏Bo…┓              ░░░░░░░░░░░│        │                            │
         │   ┃   ┃              ░░░░░░░░░░░│        │                            │
         │   ┗━━━┛              ░░░░░░░░░░░│        │                            │
         │                      ░░░░░░░░░░░│        │                            │
         │                      ░░░░░░░░░░░│        │                            │
         │                      ░░░░░░░░░░░│        │                            │
         │                      ░░░░░░░░░░░│        │                            │
         └─────────────────────────────────┘        ╰────────────────────────────╯
  ╭ Shapes ──────────────────────────────────────────────────────────────────────╮
  │     Wide banner 3:1           Square tile 1:1          Phone header 9:16     │
  │························          ··≡Aa≡··                    ·····           │
  │··████·····HEADLINE·····          ········                    ·≡Aa≡           │
  │··████·····≡≡≡≡≡≡≡≡·····          ·██·····                    ·██··           │
  │························          ········                    ·····           │
  ╰──────────────────────────────────────────────────────────────────────────────╯
  Suggested crop 4000×4000 at 0,0. Headline 2400×600 at 800,450.
  Box 1 (keep) is 1000×1000 at 500,1500.              Not yet saved in campus.json
  ←↑↓→ move by 100 px  Space resize instead  f change the step
  Enter done  Esc cancel
  """

test "a box is drawn with the arrows, and the crops follow it before it's accepted" {
  var editor =
    after_typing(["6000x4000\r", "k", left.repeat(20), up.repeat(15), " ", right, "ff", down])
  expect editor.screen.contains("Box 1 (keep) is 1100×1001 at 500,0.")
  expect editor.screen.contains("Suggested crop 6000×2000 at 0,0.")
  expect editor.state.plan.boxes.is_empty()

  editor.press("\r")
  expect editor.state.plan.boxes.map(box => box.area) == [rect(500, 0, 1100, 1001)]
}

test "the picture follows the selected shape, and a box that's being placed" {
  editor = after_typing(["6000x4000\r", right, "k", left.repeat(20)])
  expect editor.screen.lines() == tile_with_a_new_box.lines()
}

test "f goes round the three steps" {
  var editor = after_typing(["6000x4000\r", "k"])
  for step in [10, 1, 100] {
    editor.press("f")
    expect editor.screen.contains("move by {step} px")
  }
}

test "the step outlasts a placement, and resizing doesn't" {
  var editor = Editor.on(four_shapes())
  editor.press("kf ")
  expect editor.screen.contains("resize by 10 px")
  editor.press(escape)
  editor.press("\r")
  expect editor.screen.contains("move by 10 px")
}

test "Esc drops a new box, and puts back one that was being moved" {
  expect after_typing(["6000x4000\r", "k", left, escape]).screen
    == after_typing(["6000x4000\r"]).screen
  expect after_typing(["6000x4000\r", "w\r\r\r", left, escape]).screen
    == after_typing(["6000x4000\r", "w\r\r"]).screen
}

test "a new box is named as soon as it's placed" {
  var editor = after_typing(["6000x4000\r", "k\r"])
  expect editor.screen.contains("What's in this box?")
  editor.press(" Clock tower \r")
  expect editor.screen.contains("Clock tower (keep) is 1000×1000 at 2500,1500.")

  editor.press("w\rClock tower\r")
  expect editor.screen.contains("The name Clock tower is already taken.")
}

test "a box that isn't named gets a number that's free" {
  editor = after_typing(["640x480\r", "w\r\r", "w\r\r", "{up}d", "w\r\r"])
  expect editor.state.plan.boxes.map(box => box.name) == ["Box 2", "Box 3"]
}

test "a box's exact pixels can be typed, and a mistake takes the cursor to its field" {
  var editor =
    after_typing(["6000x4000\r", "k\rTower\r", "e\t{clear_field}-1,7\t{clear_field}33x44\r"])
  expect editor.screen.contains("Give the pixels from the left")
  editor.press("{clear_field}5967,7\r")
  expect editor.screen.contains("Tower (keep) is 33×44 at 5967,7.")

  editor.press("e\t{clear_field}5968,7\r")
  expect editor.screen.contains("The box Tower doesn't fit inside the photograph.")
}

test "m goes through the marks" {
  var editor = after_typing(["6000x4000\r", "k\rTower\r"])
  for title in ["leave out", "whole", "keep"] {
    editor.press("m")
    expect editor.screen.contains("Tower ({title})")
  }
}

test "the boxes that are in the way are named, until one is deleted" {
  var editor = after_typing(["6000x4000\r", "k\r\r", "w", left.repeat(20), "\r\r", "x\r\r"])
  expect editor.screen.contains("No 3:1 crop works. In the way: Box 1 (keep), Box 3 (leave out).")
  expect editor.screen.count("in the way") == 2 and editor.screen.count("no crop works") == 3

  editor.press("{up}{up}d")
  expect editor.state.plan.boxes.map(box => box.name) == ["Box 2", "Box 3"]
  expect editor.screen.contains("Suggested crop")
}

test "every box that's in the way is named on the screen and in the file" {
  editor = after_typing(["6000x4000\r", "k\r\r", "x\r\r".repeat(3), "s"])
  saved = on_disk() else panic("nothing was saved")
  expect saved.shapes[0].in_the_way == ["Box 1", "Box 2", "Box 3", "Box 4"]
  saved.expect_on(editor.screen, 0, 3)
}

test "the photograph stays in view however many boxes are in the way" {
  editor = after_typing(["6000x4000\r", "k\r\r", "x\r\r".repeat(60)])
  expect editor.screen.contains("In the way: Box 1 (keep), Box 2 (leave out)")
  expect editor.screen.contains("6000×4000") and editor.screen.contains("of 61")
}

test "a long list of boxes scrolls to keep the selected one in its middle, and stops at its ends" {
  all = List.filled_by(15, at => MarkedBox {
    name: "B{at + 1}",
    mark: :whole,
    area: rect((at + 1) * 100, 0, 50, 50),
  })

  var editor = Editor.on(Plan.new(four_shapes().photo, all, four_shapes().shapes))
  expect editor.screen.contains("Boxes 1–11 of 15")
  editor.press(down.repeat(8))
  expect editor.screen.contains("Boxes 3–13 of 15") and editor.status().starts_with("B8 ")
  editor.press(down.repeat(10))
  expect editor.screen.contains("Boxes 5–15 of 15") and editor.status().starts_with("B15 ")
}
