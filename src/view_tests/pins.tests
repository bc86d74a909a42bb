// Pinning a crop, and placing one by hand.
import system { FakeDisk }
import ../typing { clear_field, down, escape, left, right, up }
import ./editor { after_typing }

with Fs, Disk, FileInfo, FileControl = FakeDisk.new()

test "a pinned crop ignores new boxes, until it's unpinned" {
  var editor = after_typing(["6000x4000\r", "p", "k", up.repeat(15), "\rTower\r"])
  expect editor.screen.contains("Pinned crop 6000×2000 at 0,1000.")
  expect editor.screen.contains("Tower is lost.") and editor.screen.contains("3:1 pinned!")

  editor.press("{left}p")
  expect editor.screen.contains("Suggested crop 6000×2000 at 0,0.")
}

test "a crop is moved and zoomed by hand, and says what it cuts" {
  var editor =
    after_typing(["6000x4000\r", "w\rDean\r", right, "\r ", left.repeat(30), " ", left, "\r"])
  expect editor.screen.contains("Pinned crop 1000×1000 at 2400,1500.")
  expect editor.screen.contains("Dean is cut.")

  editor.press("{down}mm")
  expect editor.screen.contains("Dean is showing.")
}

test "Esc leaves a crop unpinned" {
  expect after_typing(["6000x4000\r", "\r", up, escape]).state.plan.shapes[0].pin is none
}

test "a shape that's blocked can still be cropped by hand, but not one that's too large" {
  expect after_typing(["6000x4000\r", "k\r\r", "x\r\r", left, "\r\r"]).screen
    .contains("Pinned crop 6000×2000")
  expect after_typing(["2x2\r", each("p", "\r")]).screen == after_typing(["2x2\r"]).screen
}

test "a pinned shape keeps its pin when it's edited, so its proportions can't change" {
  var editor = after_typing(["6000x4000\r", "p", "es\t{clear_field}4:1\r"])
  expect editor.screen.contains("Unpin this shape before")
  editor.press("{clear_field}6:2\r")
  expect editor.screen.contains("Wide banners 6:2 pinned")
}
