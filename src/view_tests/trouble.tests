// Pointing out a shape that's in trouble and can't be seen.
import random
import system { FakeDisk }
import ../boxes { MarkedBox }
import ../exceptions { Exceptions }
import ../headline { Share }
import ../model { rect }
import ../plan { Plan }
import ../plan_json
import ../samples { any_plan, four_shapes, shape_of, tower }
import ../screen_model { Document }
import ../shapes { Shape }
import ../typing { down, left, right }
import ./editor { Editor }
import ./names { any_long_name, between, is_fitted }
import ./random_keys { any_apt_keys }

with Fs, Disk, FileInfo, FileControl = FakeDisk.new()

fn with_long_names(edit rng: random.Rng, current: Plan) -> Plan {
  Plan.new(
    current.photo,
    current.boxes.map(box => MarkedBox { ..box, name: any_long_name(edit rng, "Box {box.name}") }),
    current.shapes.map(shape => Shape { ..shape, name: any_long_name(edit rng, shape.name) }),
  )
}

// Checks that a line ends by naming the first of these shapes and counting the rest, if there are
// any.
fn expect_trouble(words: Str, names: [Text], line: Str) {
  first = names.first() else {
    expect not words.contains("trouble")
    return
  }

  rest = if names.size == 1 { "" } else { " and {names.size - 1} more" }
  expect between(words, "trouble in ", rest) is some(shown) and is_fitted(shown, first, line)
}

test "the heading names a shape that's out of view and has no crop, or a pin that breaks a box" {
  var editor = Editor.on(four_shapes())
  expect editor.heading() == "Shapes 1–3 of 4, trouble in Phone"
  editor.press("aStory\t1:2\r")
  expect editor.heading() == "Shapes 3–5 of 5"
  editor.press(left.repeat(4))
  expect editor.heading() == "Shapes 1–3 of 5, trouble in Phone and 1 more"
  editor.press("{down}{down}d")
  expect editor.heading() == "Shapes 1–3 of 5"

  editor.press("{right.repeat(4)}\r{left.repeat(40)}\r")
  expect editor.screen.contains("Pinned crop 2000×4000 at 0,0. No headline. Tower is lost.")
  editor.press(left.repeat(4))
  expect editor.heading() == "Shapes 1–3 of 5, trouble in Story"

  // Saving and quitting ask nothing about it.
  editor.press("sq")
  expect editor.session.has_quit()
}

test "a pin that its shape's exception allows isn't trouble, and nor is no room for a headline" {
  phone = Shape {
    ..shape_of("Phone", 9, 16),
    headline: Share { width: 100, height: 100 },
    pin: each(none, rect(3125, 0, 2250, 4000)),
    exceptions: Exceptions.of([none, :whole]),
  }

  expect Editor.on(four_shapes().with_shape(3, phone)).heading() == "Shapes 1–3 of 4"
}

test "a form, which covers the heading, doesn't hide the trouble" {
  var editor = Editor.on(four_shapes())
  editor.press(each("e", "z", "{right}{right}a\r"))
  expect editor.screen.lines().get(23) == "trouble in Phone"
}

test "a form that's as tall as the screen doesn't hide the trouble" {
  tall = four_shapes().with_box(0, MarkedBox { ..tower, name: "Tower\n".repeat(30) })
  var editor = Editor.on(tall)
  editor.press("z600x400\r")
  expect editor.screen.lines()[0].contains("How large is the photograph?")
  expect editor.screen.lines().get(23) == "trouble in Phone"
}

test "at 80×24 or more, whatever is pressed, every shape in trouble is in view or pointed out" (
  seed: u64,
) {
  var rng = random.new(seed)
  shape_count = 1 + rng.below(12)
  start = any_plan(edit rng, shape_count, pin_odds: 3)
  var editor = Editor.on(with_long_names(edit rng, start))
  editor.session.resize((80 + rng.below(2) * rng.below(60), 24 + rng.below(2) * rng.below(20)))
  editor.press("")
  for _ in 0..25 {
    shown = Document.parse(plan_json.encode(editor.state.shown()))
    if shown.shapes.any(shape => shape.crop is none) {
      expect editor.screen.contains("no crop works") or editor.screen.contains("trouble in")
    }

    if editor.state.mode is :answering(_) {
      line = editor.screen.lines().last() else panic("the screen is blank")
      expect_trouble(line, shown.trouble_beyond(none), line)
    } else {
      heading = editor.heading()
      words = heading.cut_text(", ").1 else ""
      expect_trouble(words, shown.trouble_beyond(heading), "╭ {heading} ╮")
    }

    editor.press(any_apt_keys(edit rng, editor.state.mode))
    if editor.session.has_quit() { return }
  }
}
