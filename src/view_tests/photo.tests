// Asking for the photograph's size, and changing it with z.
import system { FakeDisk }
import ../geometry { Dimensions }
import ../typing { escape }
import ./editor { after_typing }

with Fs, Disk, FileInfo, FileControl = FakeDisk.new()

test "the program begins by asking for the photograph's size" {
  expect after_typing([]).screen.contains("How large is the photograph?")

  editor = after_typing(["3000x2000\r"])
  expect editor.state.plan.photo == Dimensions { width: 3000, height: 2000 }
  expect editor.screen.contains("3000×2000") and not editor.screen.contains("How large")
}

test "a size that can't be read stays in the form, to be corrected" {
  var editor = after_typing(["3000\r"])
  expect editor.screen.contains("Give a width and a height")
  editor.press("x2000\r")
  expect editor.screen.contains("3000×2000")
}

test "Esc leaves the size as it was" {
  expect after_typing(["30x20\r", "z50x50", escape]).screen.contains("30×20")
  expect after_typing(["50x50", escape]).screen.contains("6000×4000")
}

test "a form shows only the keys that work in it" {
  expect after_typing([]).screen.contains("Enter accept  Esc cancel")
  expect not after_typing([]).screen.contains("q quit")
    and not after_typing([]).screen.contains("Tab")
  expect after_typing(["640x480\r", "a"]).screen.contains("Tab next field")
}

test "the photograph can't be made too small for its boxes" {
  editor = after_typing(["6000x4000\r", "k\r\r", "z600x400\r"])
  expect editor.screen.contains("The box Box 1 doesn't fit inside the photograph.")
}
