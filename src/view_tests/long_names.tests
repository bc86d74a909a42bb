// However long a name is, it leaves room for the words around it.
import random
import system { FakeDisk }
import ../app { App }
import ../boxes { Mark, MarkedBox }
import ../exceptions { Exceptions }
import ../geometry { Dimensions, Ratio, Rect, max_length }
import ../model { rect }
import ../plan { Plan }
import ../plan_file { PlanFile }
import ../report
import ../samples { four_shapes, shape_of, sign, tower, two_shapes }
import ../shapes { Shape }
import ../typing { alt, down, escape, left, right }
import ./editor { Editor, after_typing }
import ./names { any_long_name, between, is_fitted }

with Fs, Disk, FileInfo, FileControl = FakeDisk.new()

// A rectangle of the largest photograph, whose numbers have any count of digits.
fn any_area(edit rng: random.Rng) -> Rect {
  limit = 5 * 10.pow(rng.below(9))
  rect(rng.below(limit), rng.below(limit), 1 + rng.below(limit), 1 + rng.below(limit))
}

// These boxes, for one 9:16 shape with this name and these exceptions.
fn phone_alone(name: Str, all: [MarkedBox], exceptions: [Mark?]) -> Plan {
  phone = Shape { ..shape_of(name, 9, 16), exceptions: Exceptions.of(exceptions) }
  Plan.new(four_shapes().photo, all, [phone])
}

// The four rows above the status line.
fn sentence_rows(editor: Editor) -> List<Text> { editor.screen.lines()[17..21].map(row => "{row}") }

test "a long name doesn't hide where its box is" {
  editor = after_typing(["6000x4000\r", "x\rRecycling bins\r", "\r", left])
  expect editor.screen.contains("(leave out) is 1000×1000 at 2400,1500.")
}

test "a long name doesn't hide that its shape's pin breaks a box" {
  editor = after_typing(["6000x4000\r", "aFacebook link card\t1200x630\r", "p", "x\r\r", left])
  expect editor.screen.contains("1200:630 pinned!")
}

test "what m says under an exception outlasts Alt, and is fitted again to a wider terminal" {
  box = MarkedBox { ..sign, name: "The sign at the north gate of the campus" }
  shape = "Phone header for the admissions page"
  var editor = Editor.on(phone_alone(shape, [tower, box], [none, :whole]))
  for keys in ["{down}{down}m", alt("d")] {
    editor.press(keys)
    expect editor.status()
      == "The sign at …'s own mark is now leave out. Phone header… still has it as whole*."
  }

  editor.session.resize((140, 24))
  editor.press("")
  expect editor.status()
    == "{box.name}'s own mark is now leave out. {shape} still has it as whole*."
}

test "the names of the boxes in the way are cut short only if one of them has a star" {
  named = [
    MarkedBox { ..tower, name: "T".repeat(200) },
    MarkedBox { ..sign, name: "S".repeat(200) },
  ]
  plain = sentence_rows(Editor.on(phone_alone("Phone", named, [])))
  expect plain.join("").contains("{"T".repeat(200)} (keep),") and plain[3].ends_with("S…")

  starred = sentence_rows(Editor.on(phone_alone("Phone", named, [none, :keep]))).join("")
  expect starred.contains("{"T".repeat(99)}… (keep),") and starred.count("T") == 99
  expect starred.ends_with("{"S".repeat(99)}… (keep*).") and starred.count("S") == 99
}

test "no name pushes a number, a mark, a star or a warning off a screen of 80 columns or more" (
  seed: u64,
  name: Text,
  drawn_mark: Mark,
  exception: Mark?,
) {
  var rng = random.new(seed)
  (area, pin) = (any_area(edit rng), any_area(edit rng))
  mark = model.own_mark_for(drawn_mark, exception)
  box = MarkedBox { name: "Box {name}{"s".repeat(rng.below(40))}", mark, area }
  ratio = Ratio { width: pin.width, height: pin.height }
  current = Plan.new(
    Dimensions { width: max_length, height: max_length },
    [box],
    List.filled_by(3, at => Shape {
      name: "{at} {box.name}",
      ratio,
      pin,
      exceptions: Exceptions.of([exception]),
    }),
  )

  file = PlanFile.new("./{"c".repeat(1 + rng.below(40))}.json")
  var editor = Editor.new(App.new(file, current), (80 + rng.below(2) * rng.below(40), 24))
  editor.press(down)
  (shown, star) = (exception else mark, if exception is none { "" } else { "*" })
  warning = report.warning_for(MarkedBox { ..box, mark: shown }, current.outcomes[0])
  lines = editor.screen.lines()
  expect lines[1].ends_with(" {warning else shown.title}{star}│")
  expect lines.any(line => line.starts_with("Pinned crop {pin}. No headline."))
  expect lines[21].contains(" ({shown.title}{star}) is {area}.")
    and lines[21].contains("Not yet saved")

  // A tile is too narrow for some proportions, but only ones far longer than a real shape's.
  tag = if warning is none { " pinned" } else { " pinned!" }
  ending = if pin.width < 100_000 and pin.height < 100_000 { "{star} {ratio}{tag}" } else { tag }

  // Each title ends where the next one's number starts, or at the border.
  top = lines.find_where(line => line.starts_with("╭ Shapes")) else panic("there's no panel")
  titles = lines[top + 1].replace("│", " │").words().list().join(" ")
  for next in ["1 B", "2 B", "│"] { expect titles.contains("{ending} {next}") }
  expect titles.count("*") >= 3 * star.size
}

test "no name pushes a star out of the boxes in the way" (seed: u64) {
  var rng = random.new(seed)
  named = [tower, sign].map(box => MarkedBox {
    ..box,
    name: box.name + ["s", " s", "校"][rng.below(3)].repeat(rng.below(300)),
  })

  var editor = Editor.on(two_shapes(named, phone: [:keep, :keep]))
  editor.press(right)
  expect editor.screen.contains("(keep*),") and editor.screen.contains("(keep*).")
}

test "no file's name pushes the rest of the question on quitting off its line" (seed: u64) {
  var rng = random.new(seed)
  path: Path = "./{any_long_name(edit rng, "plan")}"
  var editor = Editor.new(App.new(PlanFile.new(path), four_shapes()))
  editor.press("q")
  usual = between(editor.status(), "Save ", " before you quit?") else panic("{editor.screen}")
  expect is_fitted(usual, path.display(), editor.status())

  Fs.files[path.display().trim_prefix("./")] = copy "theirs".bytes
  editor.press(escape)
  editor.press("q")
  changed = between(editor.status(), "Someone else has changed ", ". Save over it before you quit?")
    else panic("{editor.screen}")
  expect is_fitted(changed, path.display(), editor.status())
}

test "whatever the marks and the names, m shows the box's new mark on one line" (
  seed: u64,
  drawn_mark: Mark,
  exception: Mark?,
) {
  var rng = random.new(seed)
  mark = model.own_mark_for(drawn_mark, exception)
  box = MarkedBox { ..sign, name: any_long_name(edit rng, "Sign"), mark }
  phone = any_long_name(edit rng, "Phone")
  var editor = Editor.on(phone_alone(phone, [box], [exception]))
  editor.press("{down}m")
  (own, status) = (editor.state.plan.boxes[0].mark, editor.status())
  expect (own == mark) == (exception == :trim)
  match exception {
    none => expect status.contains(" ({own.title}) is ")
    some(:trim) => {
      expect editor.state.notice is some(:warning(words))
        and words.starts_with("The shape {phone} trims {box.name}, so ")
      expect editor.screen.contains("\nThe shape") and not editor.screen.contains("mark is now")
    }
    some(shown) => {
      (box_name, some(rest)) =
        status.cut_text("'s own mark is now {own.title}. ") else panic("{status}")
      shape_name = rest.strip_suffix(" still has it as {shown.title}*.") else panic("{status}")
      expect is_fitted(box_name, box.name, status) and is_fitted(shape_name, phone, status)
    }
  }
}
