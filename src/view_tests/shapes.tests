// Adding, editing and deleting shapes, and what the screen says of their crops.
import system { FakeDisk }
import ../model { rect }
import ../typing { clear_field, left, right }
import ./editor { Editor, after_typing, large_screen, on_disk }

with Fs, Disk, FileInfo, FileControl = FakeDisk.new()

// A file from when any crop with room for the headline beat a larger one without.
const earlier_file = `
  {
    "photo": {"width": 6000, "height": 4000},
    "boxes": [{
      "name": "Choir",
      "mark": "whole",
      "area": {"x": 1000, "y": 500, "width": 4000, "height": 3000}
    }],
    "shapes": [{
      "name": "Tile",
      "ratio": {"width": 1, "height": 1},
      "headline_percent": {"width": 60, "height": 15},
      "pinned": false,
      "crop": {"x": 0, "y": 1500, "width": 1000, "height": 1000},
      "headline": {"x": 200, "y": 1925, "width": 600, "height": 150},
      "in_the_way": []
    }]
  }
  `

test "each shape shows its crop and its headline's spot" {
  var editor = after_typing(["3000x2000\r"])
  expect editor.screen.contains("Suggested crop 3000×1000 at 0,500. Headline 1050×300 at 975,850.")
  expect editor.screen.contains("Square tile 1:1") and editor.screen.contains("Phone header 9:16")
  editor.press(right)
  expect editor.screen.contains("Suggested crop 2000×2000 at 500,0.")
}

test "it says so if the photograph is too small for a shape" {
  editor = after_typing(["8x100\r", right, right])
  expect editor.screen.contains("The photograph is too small. An exact 9:16 needs 9×16.")
}

test "a new shape is selected, and scrolled into view" {
  editor = after_typing(["6000x4000\r", "aLink card\t1200x630\r"])
  expect editor.screen.contains("Shapes 2–4 of 4") and editor.screen.contains("Link card 1200:630")
  expect editor.screen.contains("Suggested crop 6000×3150 at 0,425. No headline.")
}

test "a shape's headline can be made too large for any crop" {
  editor = after_typing(["6000x4000\r", "k\r\r", left, "e\t\t{clear_field}90x90\r"])
  expect editor.screen.contains("No room for the headline.")
}

test "every shape can be deleted" {
  editor = after_typing(["6000x4000\r", right, right, "dddd", "ep\r"])
  expect editor.screen.contains("There are no shapes.") and editor.state.mode == :browsing
}

test "a scrap that an earlier file suggested is worked out again, and saved with no headline" {
  Fs.files["campus.json"] = copy earlier_file.bytes
  var editor = Editor.open(large_screen)
  expect editor.screen.contains("Suggested crop 4000×4000 at 1000,0. No room for the headline.")
  expect editor.screen.contains("Not yet saved")

  editor.press("s")
  [tile] = (on_disk() else panic("nothing was saved")).shapes else panic("it has one shape")
  expect tile.crop == rect(1000, 0, 4000, 4000) and tile.headline is none and tile.in_the_way == []
}

test "a scrap that was pinned stays, with its headline, until it's unpinned" {
  Fs.files["campus.json"] = earlier_file.replace(`"pinned": false`, `"pinned": true`).into_bytes()
  var editor = Editor.open(large_screen)
  expect editor.screen.contains("Pinned crop 1000×1000 at 0,1500. Headline 600×150 at 200,1925.")
  editor.press("p")
  expect editor.screen.contains("Suggested crop 4000×4000 at 1000,0. No room for the headline.")
}
