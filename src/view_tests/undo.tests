// Deleting, undoing and redoing.
import system { FakeDisk }
import ../plan { Plan }
import ../samples { four_shapes, tower }
import ../typing { delete, down, left, up }
import ./editor { Editor, after_typing }

with Fs, Disk, FileInfo, FileControl = FakeDisk.new()

test "each change is undone and redone in one step" {
  var editor = after_typing(["6000x4000\r"]), plans = List<Plan>()
  for keys in [
    "k{left}{left}\rTower\r",
    "m",
    "o",
    "o",
    "{left}\r{up}\r",
    "d",
    "z7000x5000\r",
    "c700x500\r",
  ] {
    plans.push(editor.state.plan)
    editor.press(keys)
  }

  last = copy editor.state.plan
  editor.press("e\r")  // This changes nothing, so it isn't a step.
  for earlier in reverse plans {
    editor.press("u")
    expect editor.state.plan == earlier
  }

  editor.press("r".repeat(plans.size + 1))
  expect editor.state.plan == last
}

test "Delete moves the selection to what's left, and undoing every deletion leaves the plan saved" {
  var editor = Editor.on(four_shapes())
  editor.press("{down}{down}{delete}")
  expect editor.state.plan.boxes == [tower] and editor.status().starts_with("Tower (keep) is ")

  editor.press(delete)
  expect editor.state.plan.boxes.is_empty() and editor.state.focus == :shapes
  expect editor.screen.contains("Suggested crop 6000×2000 at 0,1000.")

  editor.press(delete)
  expect editor.state.plan.shapes.map(shape => shape.name) == ["Tile", "Wide", "Phone"]

  editor.press("uuu")
  expect editor.status() == "Saved in campus.json"
}

test "a change after an undo leaves nothing to redo" {
  expect after_typing(["6000x4000\r", "dupr"]).state.plan.shapes.size == 3
}

test "undo doesn't go back to a size that the editor never gave" {
  expect after_typing(["12x9\r", "u"]).screen.contains("12×9")
}
