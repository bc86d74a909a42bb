// Random walks through all the keys, which compare each screen with the models.
import random
import system { FakeDisk }
import ../model
import ../plan { Plan }
import ../typing { ctrl_c, down, escape, left, right, up }
import ./editor { Editor, after_typing, large_screen, on_disk }
import ./random_keys { any_apt_keys }

with Fs, Disk, FileInfo, FileControl = FakeDisk.new()

const wandering_keys: List<Text> = [
  up,
  down,
  left,
  right,
  left.repeat(6),
  up.repeat(4),
  "\r",
  "\r",
  "\r",
  "\r",
  escape,
  " ",
  "f",
  "k",
  "x",
  "w",
  "m",
  "o",
  "o",
  "p",
  "d",
  "u",
  "r",
  "e",
  "aWide\t5:2\t50x50\r",
  "z14x9\r",
  "z9x12\r",
  "c7x5\r",
  "c12x9\r",
]

fn expect_rules_hold(current: Plan) {
  for at, shape in current.shapes {
    crops = model.working_crops(
      current.photo,
      shape.ratio,
      if shape.pin is none { model.as_marked(current.boxes, shape.exceptions) } else { [] },
    )
    framing = current.outcomes[at].framing() else {
      expect crops.is_empty()
      continue
    }

    expect crops.has(framing.crop) and framing.crop == (shape.pin else framing.crop)
    if framing.headline is some(spot) {
      expect current.boxes.all(box => model.pixels_shown(box.area, spot) == 0)
    }
  }
}

// Returns every screen that the walk checked.
fn walk_and_check_screens(seed: u64) -> List<Text> {
  _ = after_typing(["12x9\r", "s"])
  var rng = random.new(seed), editor = Editor.open(large_screen), seen = editor.checked_screen()
  List.filled_by(60, _ => {
    typed = any_apt_keys(edit rng, editor.state.mode)
    editor.press(typed)
    if typed == "s" or editor.session.has_quit() { expect on_disk() == seen }
    if editor.session.has_quit() { editor = Editor.open(large_screen) }

    shown = editor.checked_screen(typed)
    if ["s", "q", "y", ctrl_c].has(typed) { expect shown == seen }
    expect_rules_hold(editor.state.shown())
    seen = shown
    copy editor.screen
  })
}

test "the rules hold whatever is pressed, on a screen of any size" (
  seed: u64,
  columns: u8,
  rows: u8,
) {
  var rng = random.new(seed), editor = after_typing(["12x9\r"])
  editor.session.resize((columns / 2, rows / 4))
  for _ in 0..40 {
    editor.press(wandering_keys[rng.below(wandering_keys.size)])
    expect_rules_hold(editor.state.shown())
  }
}

test "the screen shows the numbers and warnings that get saved, and so does the next run" (
  seed: u64,
) {
  _ = walk_and_check_screens(seed)
}

test "the screen shows the numbers and warnings that get saved in a walk where m is refused" {
  // Few walks trim a box and then press m on it, so this keeps one that does.
  seed_that_refuses_m: u64 = 64424509446
  screens = walk_and_check_screens(seed_that_refuses_m)
  expect screens.any(screen => screen.contains("own mark has to be keep"))
}
