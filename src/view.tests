// A Session runs the view with no terminal.
import io
import random
import system { FakeDisk }
import ./exceptions { Exceptions }
import ./geometry { Dimensions, Ratio, Rect, max_length }
import ./headline
import ./model { rect }
import ./plan_file { PlanFile }
import ./plan_json
import ./screen_model { Document, Exception }
import ./shapes { Shape }
import ./typing { clear_field, ctrl_c, down, escape, left, right, up }
import ./view_tests/editor { Editor, after_typing, on_disk }

with Fs, Disk, FileInfo, FileControl = FakeDisk.new()

// It has room for every word.
const large_screen: (Size, Size) = (160, 50)

test "the program begins by asking for the photograph's size" {
  expect after_typing([]).screen.contains("How large is the photograph?")

  editor = after_typing(["3000x2000\r"])
  expect editor.state.plan.photo == Dimensions { width: 3000, height: 2000 }
  expect editor.screen.contains("3000×2000") and not editor.screen.contains("How large")
}

test "a size that can't be read stays in the form, to be corrected" {
  var editor = after_typing(["3000\r"])
  expect editor.screen.contains("Give a width and a height")
  editor.press("x2000\r")
  expect editor.screen.contains("3000×2000")
}

test "Esc leaves the size as it was" {
  expect after_typing(["30x20\r", "z50x50", escape]).screen.contains("30×20")
  expect after_typing(["50x50", escape]).screen.contains("6000×4000")
}

test "each shape shows its crop and its headline's spot" {
  var editor = after_typing(["3000x2000\r"])
  expect editor.screen.contains("Suggested crop 3000×1000 at 0,500. Headline 1050×300 at 975,850.")
  expect editor.screen.contains("Square tile 1:1") and editor.screen.contains("Phone header 9:16")
  editor.press(right)
  expect editor.screen.contains("Suggested crop 2000×2000 at 500,0.")
}

const tile_with_a_new_box = """
         ┌ 6000×4000 ──────────────────────┐        ╭ Boxes ─────────────────────╮
         │                      ░░░░░░░░░░░│        │█ Box 1                 keep│
         │    ≡≡≡HEADLINE≡≡≡    ░░░░░░░░░░░│        │                            │
         │    ≡≡≡≡≡≡≡≡≡≡≡≡≡≡    ░░░░░░░░░░░│        │                            │
         │                      ░░░░░░░░░░░│        │                            │
         │   ┏Bo…┓              ░░░░░░░░░░░│        │                            │
         │   ┃   ┃              ░░░░░░░░░░░│        │                            │
         │   ┗━━━┛              ░░░░░░░░░░░│        │                            │
         │                      ░░░░░░░░░░░│        │                            │
         │                      ░░░░░░░░░░░│        │                            │
         │                      ░░░░░░░░░░░│        │                            │
         │                      ░░░░░░░░░░░│        │                            │
         └─────────────────────────────────┘        ╰────────────────────────────╯
  ╭ Shapes ──────────────────────────────────────────────────────────────────────╮
  │     Wide banner 3:1           Square tile 1:1          Phone header 9:16     │
  │························          ··≡Aa≡··                    ·····           │
  │··████·····HEADLINE·····          ········                    ·≡Aa≡           │
  │··████·····≡≡≡≡≡≡≡≡·····          ·██·····                    ·██··           │
  │························          ········                    ·····           │
  ╰──────────────────────────────────────────────────────────────────────────────╯
  Suggested crop 4000×4000 at 0,0. Headline 2400×600 at 800,450.
  Box 1 (keep) is 1000×1000 at 500,1500.              Not yet saved in campus.json
  ←↑↓→ move by 100 px  Space resize instead  f change the step
  Enter done  Esc cancel
  """

test "the picture follows the selected shape, and a box that's being placed" {
  editor = after_typing(["6000x4000\r", right, "k", left.repeat(20)])
  expect editor.screen.lines() == tile_with_a_new_box.lines()
}

test "it says so if the photograph is too small for a shape" {
  editor = after_typing(["8x100\r", right, right])
  expect editor.screen.contains("The photograph is too small. An exact 9:16 needs 9×16.")
}

test "a box is drawn with the arrows, and the crops follow it before it's accepted" {
  var editor =
    after_typing(["6000x4000\r", "k", left.repeat(20), up.repeat(15), " ", right, "ff", down])
  expect editor.screen.contains("Box 1 (keep) is 1100×1001 at 500,0.")
  expect editor.screen.contains("Suggested crop 6000×2000 at 0,0.")
  expect editor.state.plan.boxes.is_empty()

  editor.press("\r")
  expect editor.state.plan.boxes.map(box => box.area) == [rect(500, 0, 1100, 1001)]
}

test "Esc drops a new box, and puts back one that was being moved" {
  expect after_typing(["6000x4000\r", "k", left, escape]).screen
    == after_typing(["6000x4000\r"]).screen
  expect after_typing(["6000x4000\r", "w\r\r\r", left, escape]).screen
    == after_typing(["6000x4000\r", "w\r\r"]).screen
}

test "the boxes that are in the way are named, until one is deleted" {
  var editor = after_typing(["6000x4000\r", "k\r\r", "w", left.repeat(20), "\r\r", "x\r\r"])
  expect editor.screen.contains("No 3:1 crop works. In the way: Box 1 (keep), Box 3 (leave out).")
  expect editor.screen.count("in the way") == 2 and editor.screen.count("no crop works") == 3

  editor.press("{up}{up}d")
  expect editor.state.plan.boxes.map(box => box.name) == ["Box 2", "Box 3"]
  expect editor.screen.contains("Suggested crop")
}

test "every box that's in the way is named on the screen and in the file" {
  editor = after_typing(["6000x4000\r", "k\r\r", "x\r\r".repeat(3), "s"])
  saved = on_disk() else panic("nothing was saved")
  expect saved.shapes[0].in_the_way == ["Box 1", "Box 2", "Box 3", "Box 4"]
  saved.expect_on(editor.screen, 0, 3)
}

test "the photograph can't be made too small for its boxes" {
  editor = after_typing(["6000x4000\r", "k\r\r", "z600x400\r"])
  expect editor.screen.contains("The box Box 1 doesn't fit inside the photograph.")
}

test "a new box is named as soon as it's placed" {
  var editor = after_typing(["6000x4000\r", "k\r"])
  expect editor.screen.contains("What's in this box?")
  editor.press(" Clock tower \r")
  expect editor.screen.contains("Clock tower (keep) is 1000×1000 at 2500,1500.")

  editor.press("w\rClock tower\r")
  expect editor.screen.contains("The name Clock tower is already taken.")
}

test "a box's exact pixels can be typed, and a mistake takes the cursor to its field" {
  var editor =
    after_typing(["6000x4000\r", "k\rTower\r", "e\t{clear_field}-1,7\t{clear_field}33x44\r"])
  expect editor.screen.contains("Give the pixels from the left")
  editor.press("{clear_field}5967,7\r")
  expect editor.screen.contains("Tower (keep) is 33×44 at 5967,7.")

  editor.press("e\t{clear_field}5968,7\r")
  expect editor.screen.contains("The box Tower doesn't fit inside the photograph.")
}

test "a long name doesn't hide where its box is" {
  editor = after_typing(["6000x4000\r", "x\rRecycling bins\r", "\r", left])
  expect editor.screen.contains("(leave out) is 1000×1000 at 2400,1500.")
}

test "a long name doesn't hide that its shape's pin breaks a box" {
  editor = after_typing(["6000x4000\r", "aFacebook link card\t1200x630\r", "p", "x\r\r", left])
  expect editor.screen.contains("1200:630 pinned!")
}

test "m goes through the marks" {
  var editor = after_typing(["6000x4000\r", "k\rTower\r"])
  for title in ["leave out", "whole", "keep"] {
    editor.press("m")
    expect editor.screen.contains("Tower ({title})")
  }
}

test "a pinned crop ignores new boxes, until it's unpinned" {
  var editor = after_typing(["6000x4000\r", "p", "k", up.repeat(15), "\rTower\r"])
  expect editor.screen.contains("Pinned crop 6000×2000 at 0,1000.")
  expect editor.screen.contains("Tower is lost.") and editor.screen.contains("3:1 pinned!")

  editor.press("{left}p")
  expect editor.screen.contains("Suggested crop 6000×2000 at 0,0.")
}

test "a crop is moved and zoomed by hand, and says what it cuts" {
  var editor =
    after_typing(["6000x4000\r", "w\rDean\r", right, "\r ", left.repeat(30), " ", left, "\r"])
  expect editor.screen.contains("Pinned crop 1000×1000 at 2400,1500.")
  expect editor.screen.contains("Dean is cut.")

  editor.press("{down}mm")
  expect editor.screen.contains("Dean is showing.")
}

test "Esc leaves a crop unpinned" {
  expect after_typing(["6000x4000\r", "\r", up, escape]).state.plan.shapes[0].pin is none
}

test "a shape that's blocked can still be cropped by hand, but not one that's too large" {
  expect after_typing(["6000x4000\r", "k\r\r", "x\r\r", left, "\r\r"]).screen
    .contains("Pinned crop 6000×2000")
  expect after_typing(["2x2\r", each("p", "\r")]).screen == after_typing(["2x2\r"]).screen
}

test "a new shape is selected, and scrolled into view" {
  editor = after_typing(["6000x4000\r", "aLink card\t1200x630\r"])
  expect editor.screen.contains("Shapes 2–4 of 4") and editor.screen.contains("Link card 1200:630")
  expect editor.screen.contains("Suggested crop 6000×3150 at 0,425. No headline.")
}

test "a shape's headline can be made too large for any crop" {
  editor = after_typing(["6000x4000\r", "k\r\r", left, "e\t\t{clear_field}90x90\r"])
  expect editor.screen.contains("No room for the headline.")
}

// A file from when any crop with room for the headline beat a larger one without.
const earlier_file = `
  {
    "photo": {"width": 6000, "height": 4000},
    "boxes": [{
      "name": "Choir",
      "mark": "whole",
      "area": {"x": 1000, "y": 500, "width": 4000, "height": 3000}
    }],
    "shapes": [{
      "name": "Tile",
      "ratio": {"width": 1, "height": 1},
      "headline_percent": {"width": 60, "height": 15},
      "pinned": false,
      "crop": {"x": 0, "y": 1500, "width": 1000, "height": 1000},
      "headline": {"x": 200, "y": 1925, "width": 600, "height": 150},
      "in_the_way": []
    }]
  }
  `

test "a scrap that an earlier file suggested is worked out again, and saved with no headline" {
  Fs.files["campus.json"] = copy earlier_file.bytes
  var editor = Editor.open(large_screen)
  expect editor.screen.contains("Suggested crop 4000×4000 at 1000,0. No room for the headline.")
  expect editor.screen.contains("Not yet saved")

  editor.press("s")
  [tile] = (on_disk() else panic("nothing was saved")).shapes else panic("it has one shape")
  expect tile.crop == rect(1000, 0, 4000, 4000) and tile.headline is none and tile.in_the_way == []
}

test "a scrap that was pinned stays, with its headline, until it's unpinned" {
  Fs.files["campus.json"] = earlier_file.replace(`"pinned": false`, `"pinned": true`).into_bytes()
  var editor = Editor.open(large_screen)
  expect editor.screen.contains("Pinned crop 1000×1000 at 0,1500. Headline 600×150 at 200,1925.")
  editor.press("p")
  expect editor.screen.contains("Suggested crop 4000×4000 at 1000,0. No room for the headline.")
}

test "a pinned shape keeps its pin when it's edited, so its proportions can't change" {
  var editor = after_typing(["6000x4000\r", "p", "es\t{clear_field}4:1\r"])
  expect editor.screen.contains("Unpin this shape before")
  editor.press("{clear_field}6:2\r")
  expect editor.screen.contains("Wide banners 6:2 pinned")
}

test "every shape can be deleted" {
  editor = after_typing(["6000x4000\r", right, right, "dddd", "ep\r"])
  expect editor.screen.contains("There are no shapes.") and editor.state.mode == :browsing
}

test "each change is undone and redone in one step" {
  var editor = after_typing(["6000x4000\r"]), plans = List<Plan>()
  for keys in [
    "k{left}{left}\rTower\r",
    "m",
    "o",
    "o",
    "{left}\r{up}\r",
    "d",
    "z7000x5000\r",
    "c700x500\r",
  ] {
    plans.push(editor.state.plan)
    editor.press(keys)
  }

  last = copy editor.state.plan
  editor.press("e\r")  // This changes nothing, so it isn't a step.
  for earlier in reverse plans {
    editor.press("u")
    expect editor.state.plan == earlier
  }

  editor.press("r".repeat(plans.size + 1))
  expect editor.state.plan == last
}

test "a change after an undo leaves nothing to redo" {
  expect after_typing(["6000x4000\r", "dupr"]).state.plan.shapes.size == 3
}

test "undo doesn't go back to a size that the editor never gave" {
  expect after_typing(["12x9\r", "u"]).screen.contains("12×9")
}

test "the screen says whether what it shows is saved" {
  var editor = after_typing(["640x480\r"])
  for (keys, status) in [
    ("", "Not yet saved"),
    ("s", "Saved in campus.json"),
    ("p", "Not yet saved"),
    ("u", "Saved in"),
  ] {
    editor.press(keys)
    expect editor.screen.contains(status)
  }
}

test "a form shows only the keys that work in it" {
  expect after_typing([]).screen.contains("Enter accept  Esc cancel")
  expect not after_typing([]).screen.contains("q quit")
    and not after_typing([]).screen.contains("Tab")
  expect after_typing(["640x480\r", "a"]).screen.contains("Tab next field")
}

test "the photograph stays in view however many boxes are in the way" {
  editor = after_typing(["6000x4000\r", "k\r\r", "x\r\r".repeat(60)])
  expect editor.screen.contains("In the way: Box 1 (keep), Box 2 (leave out)")
  expect editor.screen.contains("6000×4000") and editor.screen.contains("of 61")
}

test "a box that isn't named gets a number that's free" {
  editor = after_typing(["640x480\r", "w\r\r", "w\r\r", "{up}d", "w\r\r"])
  expect editor.state.plan.boxes.map(box => box.name) == ["Box 2", "Box 3"]
}

test "f goes round the three steps" {
  var editor = after_typing(["6000x4000\r", "k"])
  for step in [10, 1, 100] {
    editor.press("f")
    expect editor.screen.contains("move by {step} px")
  }
}

test "Ctrl-C doesn't drop a box that's being placed, and one undo does" {
  var editor = after_typing(["6000x4000\r", "s", "k", left, ctrl_c, escape])
  expect editor.screen.contains("Box 1 (keep) is 1000×1000 at 2400,1500.")
  editor.press("u")
  expect editor.state.plan.boxes.is_empty() and editor.screen.contains("Saved in")
}

test "it warns before it saves over someone else's file" {
  var editor = after_typing(["640x480\r"])
  Fs.files["campus.json"] = copy "theirs".bytes
  editor.press("qy")
  expect editor.screen.contains("someone else has changed the file")
  expect Fs.files["campus.json"] == "theirs" and not editor.session.has_quit()
}

const wandering_keys: List<Text> = [
  up,
  down,
  left,
  right,
  left.repeat(6),
  up.repeat(4),
  "\r",
  "\r",
  "\r",
  "\r",
  escape,
  " ",
  "f",
  "k",
  "x",
  "w",
  "m",
  "o",
  "o",
  "p",
  "d",
  "u",
  "r",
  "e",
  "aWide\t5:2\t50x50\r",
  "z14x9\r",
  "z9x12\r",
  "c7x5\r",
  "c12x9\r",
]

fn expect_rules_hold(current: Plan) {
  for at, shape in current.shapes {
    crops = model.working_crops(
      current.photo,
      shape.ratio,
      if shape.pin is none { model.as_marked(current.boxes, shape.exceptions) } else { [] },
    )
    framing = current.outcomes[at].framing() else {
      expect crops.is_empty()
      continue
    }

    expect crops.has(framing.crop) and framing.crop == (shape.pin else framing.crop)
    if framing.headline is some(spot) {
      expect current.boxes.all(box => model.pixels_shown(box.area, spot) == 0)
    }
  }
}

test "the rules hold whatever is pressed, on a screen of any size" (
  seed: u64,
  columns: u8,
  rows: u8,
) {
  var rng = random.new(seed), editor = after_typing(["12x9\r"])
  editor.session.resize((columns / 2, rows / 4))
  for _ in 0..40 {
    editor.press(wandering_keys[rng.below(wandering_keys.size)])
    expect_rules_hold(editor.state.shown())
  }
}

// A rectangle of the largest photograph, whose numbers have any count of digits.
fn any_area(edit rng: random.Rng) -> Rect {
  limit = 5 * 10.pow(rng.below(9))
  rect(rng.below(limit), rng.below(limit), 1 + rng.below(limit), 1 + rng.below(limit))
}

test "no name pushes a number, a mark, a star or a warning off a screen of 80 columns or more" (
  seed: u64,
  name: Text,
  drawn_mark: boxes.Mark,
  exception: boxes.Mark?,
) {
  var rng = random.new(seed)
  (area, pin) = (any_area(edit rng), any_area(edit rng))
  mark = model.own_mark_for(drawn_mark, exception)
  box = MarkedBox { name: "Box {name}{"s".repeat(rng.below(40))}", mark, area }
  ratio = Ratio { width: pin.width, height: pin.height }
  current = Plan.new(
    Dimensions { width: max_length, height: max_length },
    [box],
    List.filled_by(3, at => Shape {
      name: "{at} {box.name}",
      ratio,
      pin,
      exceptions: Exceptions.of([exception]),
    }),
  )

  file = PlanFile.new("./{"c".repeat(1 + rng.below(40))}.json")
  var editor = Editor.new(App.new(file, current), (80 + rng.below(2) * rng.below(40), 24))
  editor.press(down)
  (shown, star) = (exception else mark, if exception is none { "" } else { "*" })
  trouble = report.trouble_with(MarkedBox { ..box, mark: shown }, current.outcomes[0])
  lines = editor.screen.lines()
  expect lines[1].ends_with(" {trouble else shown.title}{star}│")
  expect lines.any(line => line.starts_with("Pinned crop {pin}. No headline."))
  expect lines[21].contains(" ({shown.title}{star}) is {area}.")
    and lines[21].contains("Not yet saved")

  // A tile is too narrow for some proportions, but only ones far longer than a real shape's.
  tag = if trouble is none { " pinned" } else { " pinned!" }
  ending = if pin.width < 100_000 and pin.height < 100_000 { "{star} {ratio}{tag}" } else { tag }

  // Each title ends where the next one's number starts, or at the border.
  top = lines.find_where(line => line.starts_with("╭ Shapes")) else panic("there's no panel")
  titles = lines[top + 1].replace("│", " │").words().list().join(" ")
  for next in ["1 B", "2 B", "│"] { expect titles.contains("{ending} {next}") }
  expect titles.count("*") >= 3 * star.size
}

// Keys that mean something now, so that a short walk gets to pins, clashes and saves.
fn any_apt_keys(edit rng: random.Rng, mode: app.Mode) -> Text {
  choices: List<Text> = match mode {
    :browsing => [up, down, left, right, right, "\r", ctrl_c]
      + "kxwwppmoooeeazccdurssq".char_list().map(key => "{key}")
    :placing(_) => [up, down, left, right].map(arrow => arrow.repeat(1 + rng.below(5)))
      + [" ", " {left}{left}", "\r", "\r", "\r", escape, ctrl_c]
    :answering(form) if form.problem.is_empty() => [
      form.fields.map(field => clear_field + any_answer(edit rng, field)).join("\t") + "\r",
    ]
    :answering(_) => [escape]
    :quitting(_) => ["y", escape]
  }

  choices[rng.below(choices.size)]
}

fn any_answer(edit rng: random.Rng, field: forms.Field) -> Text {
  match field.question {
    :title => "Name {rng.below(9)}"
    :corner => "{rng.below(6)},{rng.below(4)}"
    :size => "{1 + rng.below(14)}x{1 + rng.below(10)}"
    :ratio => "{1 + rng.below(4)}:{1 + rng.below(4)}"
    :share => if rng.below(3) == 0 { "" } else { "{1 + rng.below(100)}x{1 + rng.below(100)}" }
  }
}

test "the screen shows the numbers and warnings that get saved, and so does the next run" (
  seed: u64,
) {
  walk_and_check_screens(seed)
}

test "so does a walk in which m is refused" { walk_and_check_screens(64424509446) }

fn walk_and_check_screens(seed: u64) {
  _ = after_typing(["12x9\r", "s"])
  var rng = random.new(seed), editor = Editor.open(large_screen), seen = editor.checked_screen()
  for _ in 0..60 {
    typed = any_apt_keys(edit rng, editor.state.mode)
    editor.press(typed)
    if typed == "s" or editor.session.has_quit() { expect on_disk() == seen }
    if editor.session.has_quit() { editor = Editor.open(large_screen) }

    shown = editor.checked_screen(typed)
    if typed is "s" | "q" | "y" | typing.ctrl_c { expect shown == seen }
    expect_rules_hold(editor.state.shown())
    seen = shown
  }
}

// Starts the program on a file with these boxes, for a banner and a phone header.
fn opened_with(all: [MarkedBox], banner: [boxes.Mark?] = [], phone: [boxes.Mark?] = []) -> Editor {
  current = Plan.new(Dimensions { width: 6000, height: 4000 }, all, [
    Shape {
      name: "Banner",
      ratio: Ratio { width: 3, height: 1 },
      exceptions: Exceptions.of(banner),
    },
    Shape {
      name: "Phone",
      ratio: Ratio { width: 9, height: 16 },
      exceptions: Exceptions.of(phone),
    },
  ])
  Editor.on(current)
}

const tower = MarkedBox { name: "Tower", mark: :keep, area: rect(3700, 700, 1100, 1700) }
const sign = MarkedBox { name: "Sign", mark: :keep, area: rect(1000, 1500, 800, 600) }

const phone_with_exceptions = """
         ┌ 6000×4000 ──────────────────────┐        ╭ Boxes ─────────────────────╮
         │░░░░░░░░░░░░░░            ░░░░░░░│        │▒ Tower               whole*│
         │░░░░░░░░░░░░░░            ░░░░░░░│        │× Sign            leave out*│
         │░░░░░░░░░░░░░░      ╔Tow…╗░░░░░░░│        │                            │
         │░░░░░░░░░░░░░░      ║    ║░░░░░░░│        │                            │
         │░░░░░░×S…×░░░░      ║    ║░░░░░░░│        │                            │
         │░░░░░░××××░░░░      ║    ║░░░░░░░│        │                            │
         │░░░░░░░░░░░░░░      ╚════╝░░░░░░░│        │                            │
         │░░░░░░░░░░░░░░            ░░░░░░░│        │                            │
         │░░░░░░░░░░░░░░            ░░░░░░░│        │                            │
         │░░░░░░░░░░░░░░            ░░░░░░░│        │                            │
         │░░░░░░░░░░░░░░            ░░░░░░░│        │                            │
         └─────────────────────────────────┘        ╰────────────────────────────╯
  ╭ Shapes ──────────────────────────────────────────────────────────────────────╮
  │              Banner 3:1                             Phone* 9:16              │
  │       ···············████·····                         ·····                 │
  │       ···············████·····                         ···▒▒                 │
  │       ····███········████·····                         ·····                 │
  │       ···············████·····                         ·····                 │
  ╰──────────────────────────────────────────────────────────────────────────────╯
  Suggested crop 2250×4000 at 2550,0. No headline.
  Tower (whole*) is 1100×1700 at 3700,700.                    Saved in campus.json
  ←→ shapes  ↑↓ boxes  Enter move  m mark  o exception  e edit  d delete
  k x w draw box  a add shape  z size  c scale  u r undo, redo  s save  q quit
  """

test "the picture and the list have the selected shape's marks, and each preview has its own" {
  var editor = opened_with([tower, sign], phone: [:whole, :leave_out])
  editor.press("{right}{down}")
  expect editor.screen.lines() == phone_with_exceptions.lines()
}

test "a box that has a warning in the list still has its star" {
  var editor = opened_with([tower, sign], phone: [none, :keep])
  editor.press(right)
  expect editor.screen.contains("No 9:16 crop works. In the way: Tower (keep), Sign (keep*).")
  _ = editor.checked_screen()
  expect editor.screen.contains(" in the way*│") and editor.screen.contains(" in the way│")
}

test "no name pushes a star out of the boxes in the way" (seed: u64) {
  var rng = random.new(seed)
  named = [tower, sign].map(box => MarkedBox {
    ..box,
    name: box.name + ["s", " s", "校"][rng.below(3)].repeat(rng.below(300)),
  })

  var editor = opened_with(named, phone: [:keep, :keep])
  editor.press(right)
  expect editor.screen.contains("(keep*),") and editor.screen.contains("(keep*).")
}

// Phone is shown, and Sign is selected.
fn with_the_sign_whole_for_the_phone() -> Editor {
  var editor = opened_with([tower, sign])
  expect editor.crops() == [rect(0, 550, 6000, 2000), none]
  editor.press("{right}{down}{down}o")
  editor
}

test "an exception frees one shape, leaves the other alone, and is saved" {
  var editor = with_the_sign_whole_for_the_phone()
  expect editor.listed_as("Sign") == "whole*"
  expect editor.crops() == [rect(0, 550, 6000, 2000), rect(3125, 0, 2250, 4000)]

  editor.press("{left}s")
  expect editor.listed_as("Sign") == "keep"
  saved = on_disk() else panic("nothing was saved")
  expect saved.shapes.map(shape => shape.exceptions)
    == [none, [Exception { box: "Sign", mark: :whole }]]
  expect saved.boxes == [tower, sign]
  expect Editor.open().state.plan == editor.state.plan and Editor.open().screen == editor.screen
}

test "an exception outlasts a new name and another box, and comes back with its own" {
  var editor = with_the_sign_whole_for_the_phone()
  editor.press("e{clear_field}Gate\r{up}d")
  expect editor.listed_as("Gate") == "whole*" and editor.crops()[1] == rect(1875, 0, 2250, 4000)

  editor.press("du")
  expect editor.listed_as("Gate") == "whole*"

  editor.press("{down}dk\rGate\r")
  expect editor.listed_as("Gate") == "keep" and not editor.screen.contains("*")
}

test "an exception outlasts every other edit of its box and its shape" {
  var editor = with_the_sign_whole_for_the_phone()
  for keys in [
    "\r{left} {down}\r",
    "w\rDean\r",
    "z7000x5000\r",
    "c3500x2500\r",
    "{right}e{clear_field}Tall\t{clear_field}1:2\r",
    "p",
    "\r{left}\r",
    "p",
    "aCard\t2:1\r",
    "{left}{left}d",
  ] {
    before = copy editor.state.plan
    editor.press(keys)
    expect editor.state.plan != before and editor.state.plan.boxes[1].mark == :keep
    expect editor.state.plan.shapes.filter_map(shape => shape.exceptions.get(1)) == [:whole]
  }

  expect editor.listed_as("Sign") == "whole*" and editor.screen.contains("Tall* 1:2")
}

test "a shape's exceptions go and come back with it, and a new shape of that name has none" {
  var editor = with_the_sign_whole_for_the_phone()
  editor.press("{right}du")
  expect editor.screen.contains("Phone* 9:16")
  editor.press("{right}daPhone\t9:16\r")
  expect editor.screen.contains("Phone 9:16") and not editor.screen.contains("*")
}

const students = MarkedBox { name: "Students", mark: :whole, area: rect(4000, 3000, 1200, 800) }

test "o skips the box's own mark, and m changes that mark but not the exception" {
  var editor = opened_with([students])
  editor.press("{right}{down}o")
  expect editor.listed_as("Students") == "leave out*"
  expect editor.crops() == [rect(0, 1000, 6000, 2000), rect(1750, 0, 2250, 4000)]

  editor.press("o")
  expect editor.listed_as("Students") == "keep*"
  expect editor.crops() == [rect(0, 1000, 6000, 2000), rect(3475, 0, 2250, 4000)]

  editor.press("m")
  expect editor.state.plan.boxes[0].mark == :keep and editor.listed_as("Students") == "keep*"
  expect editor.crops() == [rect(0, 2000, 6000, 2000), rect(3475, 0, 2250, 4000)]
}

test "o does nothing with no box selected, with no shapes, or in a placement" {
  var editor = opened_with([tower, sign])
  editor.press(each("", "{down}{right}", "dd{down}", "{down}\r"))
  before = copy editor.screen
  editor.press("o")
  expect editor.screen == before and not before.contains("o exception")
}

test "o goes on through trim and leave out to no exception, a step at a time" {
  var editor = with_the_sign_whole_for_the_phone()
  editor.press("o")
  expect editor.screen.contains("No 9:16 crop works. In the way: Tower (keep), Sign (trim*).")

  editor.press("o")
  expect editor.listed_as("Sign") == "leave out*" and editor.crops()[1] == rect(3125, 0, 2250, 4000)

  editor.press("o")
  expect not editor.screen.contains("*") and editor.crops()[1] is none
  expect editor.screen.contains("Saved in")

  editor.press("u")
  expect editor.listed_as("Sign") == "leave out*"
}

const library = MarkedBox { name: "Library", mark: :keep, area: rect(1000, 500, 4000, 3000) }

test "a building that fits neither shape is trimmed by both, and a headline still avoids it" {
  var editor = opened_with([library])
  editor.press("{down}oo{right}{down}oo{left}")
  expect editor.listed_as("Library") == "trim*"
  expect editor.crops() == [rect(0, 1000, 6000, 2000), rect(1875, 0, 2250, 4000)]

  editor.press("e\t\t35x30\r")
  expect editor.screen.contains("Suggested crop 6000×2000 at 0,1000. No room for the headline.")
}

test "m is refused while any shape trims the box, even one that isn't shown" {
  (banner, name) = each((boxes.Mark.trim, "Banner"), (:whole, "Phone"))
  var editor = opened_with([library], [banner], [:trim])
  editor.press(down)
  before = copy editor.state.plan
  editor.press("m")
  expect editor.screen.contains(
    "The shape {name} trims Library, so that box's own mark has to be keep."
  )
  expect editor.state.plan == before
}

test "a crop just holds a trimmed box's middle pixel, or the box is in the way" {
  bins = MarkedBox { name: "Bins", mark: :leave_out, area: rect(3001, 0, 2999, 4000) }
  expect opened_with([library, bins], [:trim], [:trim]).crops()[1] == rect(751, 0, 2250, 4000)

  var editor =
    opened_with([library, MarkedBox { ..bins, area: rect(3000, 0, 3000, 4000) }], [:trim], [:trim])
  editor.press(right)
  expect editor.screen.contains(
    "No 9:16 crop works. In the way: Library (trim*), Bins (leave out)."
  )
}

test "a pin's warnings follow its shape's exceptions, which never move it" {
  var editor = opened_with([library], [:trim], [:trim])
  editor.press("\r{up.repeat(10)}ff{down}\r")
  expect editor.screen.lines().has("Pinned crop 6000×2000 at 0,1. No headline.")
  expect editor.listed_as("Library") == "trim*" and not editor.screen.contains("pinned!")

  editor.press("\r{up}\r")
  expect editor.screen.contains("Pinned crop 6000×2000 at 0,0. No headline. Library is lost.")

  editor.press("{down}o")
  expect editor.screen.contains("Library (leave out*) is")
  expect editor.screen.contains("Pinned crop 6000×2000 at 0,0. No headline. Library is showing.")
}

// The tower and the sign, which the phone header may show only whole. It's saved.
fn ready_to_scale() -> Editor { opened_with([tower, sign], phone: [none, :whole]) }

test "c scales the boxes, the crops are found again, and the plan reopens as it was shown" {
  var editor = ready_to_scale()
  editor.press("c3000x2000\r")
  expect editor.areas() == [rect(1850, 350, 550, 850), rect(500, 750, 400, 300)]
  expect editor.crops() == [rect(0, 275, 3000, 1000), rect(1562, 0, 1125, 2000)]
  expect editor.screen.contains("3000×2000") and editor.screen.contains("Not yet saved")

  editor.press("s")
  expect Editor.open().state.plan == editor.state.plan and Editor.open().screen == editor.screen
  editor.press(right)
  expect editor.listed_as("Sign") == "whole*"
}

test "scaling keeps the selection, and is one step to undo and redo" {
  var editor = ready_to_scale()
  editor.press("{right}{down}{down}")
  before = copy editor.state.plan
  editor.press("c2560x1707\r")
  expect editor.areas() == [rect(1578, 298, 470, 727), rect(426, 640, 342, 257)]
  expect editor.crops() == [rect(0, 235, 2559, 853), rect(1336, 0, 954, 1696)]
  expect editor.screen.contains("Sign (whole*) is 342×257 at 426,640.")
  expect editor.screen.contains("Suggested crop 954×1696 at 1336,0.")

  scaled = copy editor.state.plan
  editor.press("u")
  expect editor.state.plan == before and editor.screen.contains("Saved in")
  editor.press("r")
  expect editor.state.plan == scaled
}

test "a pin is scaled up and down, and stays pinned" {
  start = ready_to_scale().state.plan
  pinned = start.with_shape(0, Shape { ..start.shapes[0], pin: rect(2400, 1000, 3000, 1000) })
  var editor = Editor.on(pinned)
  expect editor.screen.contains("Pinned crop 3000×1000 at 2400,1000.")
  editor.press("c12000x8000\r")
  expect editor.screen.contains("Pinned crop 6000×2000 at 4800,2000.")
  editor.press("c1500x1000\r")
  expect editor.screen.contains("Pinned crop 750×250 at 600,250.")
}

test "a copy's size may be rounded either way" {
  (photo, width, height) =
    each(("6000x4000", 2560, 1706), ("6000x4000", 2561, 1707), ("4000x6000", 1706, 2560))
  editor = after_typing(["{photo}\r", "c{width}x{height}\r"])
  expect editor.state.plan.photo == Dimensions { width, height } and editor.state.mode == :browsing
}

test "a size that isn't a copy's is refused, with the reason, and changes nothing" {
  (size, reason) = each(
    ("2560x1708", "2560x1707."),
    ("2559x1707", "2559x1706."),
    ("4000x6000", "That isn't the same picture as 6000×4000."),
    ("0x0", "Give a width and a height"),
  )
  var editor = ready_to_scale()
  before = copy editor.screen
  editor.press("c{size}\r")
  expect editor.screen.contains("How large is the copy") and editor.screen.contains(reason)
  editor.press(escape)
  expect editor.screen == before and before.contains("Saved in")
}

test "a copy that's too small for a pin is refused, and the size can be corrected" {
  var editor = ready_to_scale()
  editor.press("{right}p")
  before = copy editor.state.plan
  editor.press("c15x10\r")
  expect editor.screen.contains("That's too small for the crop pinned for Phone.")
  expect editor.state.plan == before

  editor.press("{clear_field}24x16\r")
  expect editor.screen.contains("Pinned crop 9×16 at 13,0.")
}

test "a box of one pixel outlasts a small copy" {
  var editor = ready_to_scale()
  editor.press("x\rSpeck\re\t{clear_field}5999,3999\t{clear_field}1x1\r")
  editor.press("c60x40\r")
  expect editor.screen.contains("Speck (leave out) is 1×1 at 59,39.")
  editor.press("c6000x4000\r")
  expect editor.screen.contains("Speck (leave out) is 100×100 at 5900,3900.")
}

test "scaling to the same size isn't a step, and z still scales nothing" {
  var editor = ready_to_scale()
  before = copy editor.screen
  for keys in ["c6000x4000\r", "u", "duc6000x4000\r"] {
    editor.press(keys)
    expect editor.screen == before and before.contains("Saved in")
  }

  editor.press("r")
  expect editor.state.plan.shapes.size == 1
  editor.press("z2560x1707\r")
  expect editor.screen.contains("The box Tower doesn't fit inside the photograph.")
}

fn shape_of(name: Str, width: Int, height: Int) -> Shape {
  Shape { name, ratio: Ratio { width, height } }
}

// At 80 columns Phone is out of view, and it can't hold both boxes.
fn four_shapes() -> Plan {
  Plan.new(
    Dimensions { width: 6000, height: 4000 },
    [tower, sign],
    [
      shape_of("Banner", 3, 1),
      shape_of("Tile", 1, 1),
      shape_of("Wide", 16, 9),
      shape_of("Phone", 9, 16),
    ],
  )
}

fn plan_in_file() -> Plan? { plan_file.open("campus.json").1 }

const add_bins_and_save = "x\rBins\rs"
const usual_question = "Save campus.json before you quit?"
const question_on_a_change = "Someone else has changed campus.json. Save over it before you quit?"
const refused_save = "Not saved: someone else has changed the file. Save again to replace it."

test "after a refused save, the question on quitting says that someone else has changed the file" {
  var a = Editor.on(four_shapes()), b = Editor.open()
  b.press(add_bins_and_save)
  a.press("p")
  if each(true, false) {
    a.press("sq")
  } else {
    a.press("s")
    expect a.status() == refused_save
    a.press("q")
  }

  expect a.status() == question_on_a_change
  a.press("y")
  expect a.session.has_quit() and plan_in_file() == a.state.plan

  b.press("q")
  expect b.status() == question_on_a_change and not b.session.has_quit()
  b.press("n")
  expect b.session.has_quit() and plan_in_file() == a.state.plan
}

test "a plan that was saved isn't once the file has changed, and asking uses up no refusal" {
  var a = Editor.on(four_shapes()), b = Editor.open()
  b.press(add_bins_and_save)
  a.press("q")
  expect a.status() == question_on_a_change
  a.press(escape)
  expect a.status() == "Not yet saved in campus.json"
  a.press(ctrl_c)
  expect a.status() == question_on_a_change

  a.press("y")
  expect a.status() == refused_save and not a.session.has_quit()
  expect plan_in_file() == b.state.plan and b.state.plan.boxes[2].name == "Bins"
  a.press("qy")
  expect a.session.has_quit() and plan_in_file() == four_shapes()
}

test "quitting asks if the file was deleted, and yes writes it again" {
  var editor = Editor.on(four_shapes())
  _ = Fs.files.swap_remove("campus.json")
  editor.press(each("q", ctrl_c, "z{ctrl_c}", "{down}\r{ctrl_c}"))
  expect editor.status() == usual_question and not editor.session.has_quit()
  editor.press("y")
  expect editor.session.has_quit() and plan_in_file() == four_shapes()
}

test "quitting doesn't ask if the file was replaced by one with the same contents" {
  var editor = Editor.on(four_shapes())
  contents = copy Fs.files["campus.json"]
  io.remove("campus.json")
  io.save("campus.json", contents)
  editor.press(each("q", ctrl_c))
  expect editor.session.has_quit()
}

test "a plan with no size yet quits at once, whatever has become of its file" {
  var editor = after_typing([])
  Fs.files["campus.json"] = copy "theirs".bytes
  editor.press(ctrl_c)
  expect editor.session.has_quit() and Fs.files["campus.json"] == "theirs"
}

// A name of up to some hundreds of columns, which may have spaces, wide letters or line breaks.
fn any_long_name(edit rng: random.Rng, start: Str) -> Text {
  start
    + ["s", " s", "校", "\ts", "\ns"][rng.below(5)].repeat(rng.below([10, 40, 80][rng.below(3)]))
}

// Whether a name on the screen is whole, or else the start of it on a line that's full.
fn is_fitted(shown: Str, name: Str, line: Str) -> Bool {
  printable = name.replace("\t", "\u{fffd}").replace("\n", "\u{fffd}")
  start = shown.strip_suffix("…") else return shown == printable
  start.size >= 4 and printable.starts_with(start) and tui.display_width(line) >= 77
}

fn between(line: Str, before: Str, after: Str) -> Str? {
  (try line.strip_prefix(before)).strip_suffix(after)
}

test "no file's name pushes the rest of the question on quitting off its line" (seed: u64) {
  var rng = random.new(seed)
  path: Path = "./{any_long_name(edit rng, "plan")}"
  var editor = Editor.new(App.new(PlanFile.new(path), four_shapes()))
  editor.press("q")
  usual = between(editor.status(), "Save ", " before you quit?") else panic("{editor.screen}")
  expect is_fitted(usual, path.display(), editor.status())

  Fs.files[path.display().trim_prefix("./")] = copy "theirs".bytes
  editor.press(escape)
  editor.press("q")
  changed = between(editor.status(), "Someone else has changed ", ". Save over it before you quit?")
    else panic("{editor.screen}")
  expect is_fitted(changed, path.display(), editor.status())
}

// `known` is what the window opened or last saved, and `last_seen` also follows its refused saves.
data Window { editor: Editor, known: List<u8>, last_seen: List<u8>? }

fn Window.open() -> Window {
  Fs.denied = []
  if not Fs.files.has("campus.json") or Fs.files["campus.json"].starts_with("theirs") {
    _ = Editor.on(four_shapes())
  }

  Window {
    editor: Editor.open(),
    known: Fs.files["campus.json"],
    last_seen: Fs.files["campus.json"],
  }
}

// Presses a key that saves, and returns whether the save should have worked.
fn Window.save_by(edit self, key: Str) -> Bool {
  before = copy Fs.files.get("campus.json")
  mine = plan_json.encode(@editor.state.plan).into_bytes()
  @editor.press(key)
  is_unseen = before is not none and before != @last_seen and before != mine
  if Fs.denied.is_empty() and not is_unseen {
    expect Fs.files["campus.json"] == mine
    (@known, @last_seen) = (mine, mine)
    return true
  }

  expect Fs.files.get("campus.json") == before and @editor.screen.contains("Not saved: ")
  if Fs.denied.is_empty() { @last_seen = before }
  false
}

fn Window.try_to_quit(edit self, key: Str, answer: Str) {
  before = copy Fs.files.get("campus.json")
  readable: List<u8>? = if Fs.denied.is_empty() { before } else { none }
  seemed_saved = @editor.screen.contains("Saved in")
  @editor.press(key)
  expect Fs.files.get("campus.json") == before
  expect @editor.session.has_quit() == (seemed_saved and readable == @known)
  if @editor.session.has_quit() {
    expect plan_in_file() == @editor.state.plan
    return
  }

  is_changed = readable is not none and readable != @known
  expect @editor.status() == if is_changed { question_on_a_change } else { usual_question }
  if answer == "y" {
    is_saved = @save_by("y")
    expect @editor.session.has_quit() == is_saved
  } else {
    @editor.press(answer)
    expect @editor.session.has_quit() == (answer == "n") and Fs.files.get("campus.json") == before
    expect not @editor.screen.contains("Saved in")
  }
}

test "whatever three windows and others do to a file, no work is dropped or replaced unasked" (
  seed: u64,
) {
  _ = Editor.on(four_shapes())
  var rng = random.new(seed), windows = List.filled_by(3, _ => Window.open())
  for step in 0..30 {
    edit window = windows[rng.below(3)]
    match rng.below(12) {
      0 => _ = Fs.files.swap_remove("campus.json")
      1 => Fs.files["campus.json"] = "theirs {step}".into_bytes()
      2 => Fs.files["campus.json"] = window.known
      3 => Fs.denied = if rng.below(2) == 0 { ["campus.json"] } else { [] }
      4 | 5 => window.editor.press(["p", "{right}p", "u"][rng.below(3)])
      6 | 7 => _ = window.save_by("s")
      else => window.try_to_quit(["q", ctrl_c][rng.below(2)], ["y", "y", "n", escape][rng.below(4)])
    }

    if window.editor.session.has_quit() { window = Window.open() }
  }
}

// A proof of the campus photograph, whose height was rounded up.
fn proof_with_tower() -> Plan {
  Plan.new(
    Dimensions { width: 1024, height: 683 },
    [MarkedBox { ..tower, area: rect(631, 119, 189, 291) }],
    [shape_of("Tile", 1, 1)],
  )
}

test "c takes a proof to its original" {
  var editor = Editor.on(proof_with_tower())
  editor.press("c6000x4000\r")
  expect editor.areas() == [rect(3697, 696, 1108, 1706)]
  expect editor.crops() == [rect(2000, 0, 4000, 4000)]
  expect after_typing(["683x1024\r", "c4000x6000\r"]).screen.contains(" 4000×6000 ")
}

test "c takes a proof to just the sizes that it could have been made from" {
  (width, height, is_accepted) = each(
    (6000, 3997, true),
    (6000, 4002, true),
    (6000, 4007, true),
    (6000, 3996, false),
    (6000, 4008, false),
    (4000, 6000, false),
  )
  var editor = Editor.on(proof_with_tower())
  editor.press("c{width}x{height}\r")
  expect (editor.state.plan.photo == Dimensions { width, height }) == is_accepted
  expect editor.screen.contains("That isn't the same picture") == not is_accepted
}

test "c goes to a rounded copy and straight back" {
  var editor = Editor.on(four_shapes())
  for (width, height) in [(2560, 1706), (6000, 4000)] {
    editor.press("c{width}x{height}\r")
    expect editor.state.plan.photo == Dimensions { width, height }
  }
}

test "the heading names a shape that's out of view and has no crop, or a pin that breaks a box" {
  var editor = Editor.on(four_shapes())
  expect editor.heading() == "Shapes 1–3 of 4, trouble in Phone"
  editor.press("aStory\t1:2\r")
  expect editor.heading() == "Shapes 3–5 of 5"
  editor.press(left.repeat(4))
  expect editor.heading() == "Shapes 1–3 of 5, trouble in Phone and 1 more"
  editor.press("{down}{down}d")
  expect editor.heading() == "Shapes 1–3 of 5"

  editor.press("{right.repeat(4)}\r{left.repeat(40)}\r")
  expect editor.screen.contains("Pinned crop 2000×4000 at 0,0. No headline. Tower is lost.")
  editor.press(left.repeat(4))
  expect editor.heading() == "Shapes 1–3 of 5, trouble in Story"

  // Saving and quitting ask nothing about it.
  editor.press("sq")
  expect editor.session.has_quit()
}

test "a pin that its shape's exception allows isn't trouble, and nor is no room for a headline" {
  phone = Shape {
    ..shape_of("Phone", 9, 16),
    headline: headline.Share { width: 100, height: 100 },
    pin: each(none, rect(3125, 0, 2250, 4000)),
    exceptions: Exceptions.of([none, :whole]),
  }

  expect Editor.on(four_shapes().with_shape(3, phone)).heading() == "Shapes 1–3 of 4"
}

test "a form, which covers the heading, doesn't hide the trouble" {
  var editor = Editor.on(four_shapes())
  editor.press(each("e", "z", "{right}{right}a\r"))
  expect editor.screen.lines().get(23) == "trouble in Phone"
}

test "nor does a form that's as tall as the screen" {
  tall = four_shapes().with_box(0, MarkedBox { ..tower, name: "Tower\n".repeat(30) })
  var editor = Editor.on(tall)
  editor.press("z600x400\r")
  expect editor.screen.lines()[0].contains("How large is the photograph?")
  expect editor.screen.lines().get(23) == "trouble in Phone"
}

// A small photograph with up to a dozen shapes, whose names may be long, and some of them pinned.
fn any_plan_of_many_shapes(edit rng: random.Rng) -> Plan {
  photo = model.any_photo(edit rng)
  var all = model.any_boxes(edit rng, photo)
  for at in 0..all.size { all[at].name = any_long_name(edit rng, "Box {at}") }
  Plan.new(photo, all, List.filled_by(1 + rng.below(12), at => {
    ratio = model.any_ratio(edit rng)
    crops = model.working_crops(photo, ratio, [])
    Shape {
      name: any_long_name(edit rng, "Card {at}"),
      ratio,
      headline: model.any_share(edit rng),
      pin: crops.get(rng.below(3 * crops.size + 1)),
      exceptions: model.any_exceptions(edit rng, all),
    }
  }))
}

// Checks that a line ends by naming the first of these shapes and counting the rest, if there are
// any.
fn expect_trouble(words: Str, names: [Text], line: Str) {
  first = names.first() else {
    expect not words.contains("trouble")
    return
  }

  rest = if names.size == 1 { "" } else { " and {names.size - 1} more" }
  expect between(words, "trouble in ", rest) is some(shown) and is_fitted(shown, first, line)
}

test "at 80×24 or more, whatever is pressed, every shape in trouble is in view or pointed out" (
  seed: u64,
) {
  var rng = random.new(seed), editor = Editor.on(any_plan_of_many_shapes(edit rng))
  editor.session.resize((80 + rng.below(2) * rng.below(60), 24 + rng.below(2) * rng.below(20)))
  editor.press("")
  for _ in 0..25 {
    shown = Document.parse(plan_json.encode(editor.state.shown()))
    if shown.shapes.any(shape => shape.crop is none) {
      expect editor.screen.contains("no crop works") or editor.screen.contains("trouble in")
    }

    if editor.state.mode is :answering(_) {
      line = editor.screen.lines().last() else panic("the screen is blank")
      expect_trouble(line, shown.trouble_beyond(none), line)
    } else {
      heading = editor.heading()
      words = heading.cut_text(", ").1 else ""
      expect_trouble(words, shown.trouble_beyond(heading), "╭ {heading} ╮")
    }

    editor.press(any_apt_keys(edit rng, editor.state.mode))
    if editor.session.has_quit() { return }
  }
}

test "m says what it did to a box that the shown shape has an exception for, until the next key" {
  var editor = Editor.on(four_shapes())
  editor.press("{right.repeat(3)}{down}{down}o")
  for mark in ["leave out", "whole"] {
    editor.press("m")
    expect editor.status() == "Sign's own mark is now {mark}. Phone still has it as whole*."
    expect editor.crops()[3] == rect(3125, 0, 2250, 4000)
  }

  editor.press(each(down, "j", "\t", "{ctrl_c}{escape}"))
  expect editor.status().starts_with("Sign (whole*) is 800×600 at 1000,1500. ")

  editor.press("{left.repeat(3)}{down}m")
  expect editor.status().starts_with("Sign (keep) is 800×600 at 1000,1500. ")
}

test "whatever the marks and the names, m shows the box's new mark on one line" (
  seed: u64,
  drawn_mark: boxes.Mark,
  exception: boxes.Mark?,
) {
  var rng = random.new(seed)
  mark = model.own_mark_for(drawn_mark, exception)
  box = MarkedBox { ..sign, name: any_long_name(edit rng, "Sign"), mark }
  phone = shape_of(any_long_name(edit rng, "Phone"), 9, 16)
  var editor = Editor.on(
    Plan.new(
      four_shapes().photo,
      [box],
      [Shape { ..phone, exceptions: Exceptions.of([exception]) }],
    )
  )

  editor.press("{down}m")
  (own, status) = (editor.state.plan.boxes[0].mark, editor.status())
  expect (own == mark) == (exception == :trim)
  match exception {
    none => expect status.contains(" ({own.title}) is ")
    some(:trim) => {
      expect editor.state.warning.starts_with("The shape {phone.name} trims {box.name}, so ")
      expect editor.screen.contains("\nThe shape") and not editor.screen.contains("mark is now")
    }
    some(shown) => {
      (box_name, some(rest)) =
        status.cut_text("'s own mark is now {own.title}. ") else panic("{status}")
      shape_name = rest.strip_suffix(" still has it as {shown.title}*.") else panic("{status}")
      expect is_fitted(box_name, box.name, status) and is_fitted(shape_name, phone.name, status)
    }
  }
}
