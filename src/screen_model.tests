// What the screen should say, worked out from the text of a saved file. It reads that text as
// another program would, with types of its own, and calls none of the program's code.
import json { Json }
import ./boxes { Mark, MarkedBox }
import ./geometry { Dimensions, Rect }
import ./model

pub data Document is Json { photo: Dimensions, boxes: List<MarkedBox>, shapes: List<Entry> }

pub data Entry {
  name: Text,
  ratio: Dimensions,
  headline_percent: Dimensions? = none,
  exceptions: List<Exception>? = none,
  pinned: Bool,
  crop: Rect? = none,
  headline: Rect? = none,
  in_the_way: List<Text>,
}

pub data Exception { box: Text, mark: Mark }

pub fn Document.parse(bytes: [u8]) -> Document { json.decode_strict<Document>(bytes) }

// Checks a screen that's large enough to cut no text short. `box_at` is none if no box is selected.
// `notice` is what should have taken the status line's place.
pub fn Document.expect_on(self, screen: Str, shape_at: Int, box_at: Int?, notice: Text? = none) {
  lines = screen.lines().map(line => line.words().list().join(" "))
  expect screen.contains(" {@photo.width}×{@photo.height} ")

  // The shapes' panel has a line of titles, and the selected shape's sentences come below it.
  top = lines.find_where(line => line.starts_with("╭ Shapes")) else panic("there's no panel")
  bottom = lines.find_last_where(line => line.starts_with("╰")) else panic("it has no end")
  (first, end) = page_named_in(lines[top], @shapes.size)
  tiles = @shapes[first..end]
  expect @shapes.is_empty() or first <= shape_at < end
  expect inside_border(lines[top + 1]) == tiles.map(shape => @title_of(shape)).join(" ")
  expect screen.count("no crop works") == tiles.count(shape => shape.crop is none)

  status_at = lines.find_last_where(line => if notice is some(words) {
    line == words
  } else {
    line.contains("campus.json")
  }) else panic("no status")

  expect lines[bottom + 1..status_at].join(" ") == @sentences_on(@shapes.get(shape_at))

  if box_at is some(at) and notice is none and not lines[status_at].contains("before you quit?") {
    label = labeled(@boxes[at], @shapes.get(shape_at))
    expect lines[status_at].starts_with("{label} is {spelled(@boxes[at].area)}. ")
  }

  if not @boxes.is_empty() {
    rows = lines[1..top - 1].map(line => inside_border(line)).filter(row => not row.is_empty())
    expect rows == @boxes.map(box => row_of(box, @shapes.get(shape_at)))
  }
}

// What `m` has to say, unless the status line will show the box's new mark: that a shape trims the
// box, or that the shown shape's exception hides the change.
pub fn Document.notice_after_m(self, shape_at: Int, box_at: Int) -> Text? {
  box = @boxes[box_at]
  if @shapes.first_where(each => exception_for(box, each) == :trim) is some(trimming) {
    return "The shape {trimming.name} trims {box.name}, so that box's own mark has to be keep."
  }

  shown = try @shapes.get(shape_at)
  (own, exception) = (words_for(box.mark).1, words_for(try exception_for(box, shown)).1)
  "{box.name}'s own mark is now {own}. {shown.name} still has it as {exception}*."
}

// The shapes that have no crop, or a pin that breaks a box, apart from those that a heading such as
// "Shapes 2–4 of 4" has in view.
pub fn Document.trouble_beyond(self, heading: Str?) -> List<Text> {
  (first, end) = if heading is some(title) { page_named_in(title, @shapes.size) } else { (0, 0) }
  (@shapes[..first] + @shapes[end..])
    .filter(shape => shape.crop is none or @boxes.any(box => harm_to(box, shape) is not none))
    .map(shape => shape.name)
}

// The positions that a title such as "Shapes 2–4 of 4" stands for. A plain one stands for all.
fn page_named_in(title: Str, count: Int) -> (Int, Int) {
  ["Shapes", range, "of", total, ..] = title.trim_prefix("╭").words().list() else return (0, count)
  expect total.trim_suffix(",").to_int() == count
  [some(first), some(last)] =
    range.split_text("–").map(number => number.to_int()) else panic("{range} isn't a range")
  (first - 1, last)
}

// The text between a line's last two borders.
fn inside_border(line: Str) -> Text {
  cells = line.split_text("│").list()
  cells[cells.size - 2].trim()
}

fn Document.title_of(self, shape: Entry) -> Text {
  title = "{shape.name}{if shape.exceptions is none { "" } else { "*" }} {shape.ratio.width}:{shape.ratio.height}"
  if not shape.pinned { return title }
  if @boxes.any(box => harm_to(box, shape) is not none) {
    "{title} pinned!"
  } else {
    "{title} pinned"
  }
}

fn Document.sentences_on(self, selected: Entry?) -> Text {
  shape = selected else return "There are no shapes. Press a to add one."
  crop = shape.crop else return @reason_for_no_crop(shape)
  var said = "{if shape.pinned { "Pinned" } else { "Suggested" }} crop {spelled(crop)}. "
  said.add(match shape.headline {
    some(spot) => "Headline {spelled(spot)}."
    none if shape.headline_percent is none => "No headline."
    none => "No room for the headline."
  })

  for box in @boxes {
    if harm_to(box, shape) is some(harm) { said.add(" {box.name} is {harm}.") }
  }

  said
}

fn Document.reason_for_no_crop(self, shape: Entry) -> Text {
  Dimensions { width, height } = shape.ratio
  if shape.in_the_way.is_empty() {
    smallest = "{width / width.gcd(height)}×{height / width.gcd(height)}"
    return "The photograph is too small. An exact {width}:{height} needs {smallest}."
  }

  named = @boxes.filter(box => shape.in_the_way.has(box.name)).map(box => labeled(box, shape))
  "No {width}:{height} crop works. In the way: {named.join(", ")}."
}

fn row_of(box: MarkedBox, selected: Entry?) -> Text {
  (glyph, mark) = words_for(mark_of(box, selected))
  note = match selected {
    some(shape) if shape.in_the_way.has(box.name) => "in the way"
    some(shape) => harm_to(box, shape) else mark
    none => mark
  }

  "{glyph} {box.name} {note}{star_of(box, selected)}"
}

// What the shape's crop does to the box that its mark forbids, by counting pixels.
fn harm_to(box: MarkedBox, shape: Entry) -> Str? {
  crop = try shape.crop
  mark = mark_of(box, shape)
  if model.honors(crop, MarkedBox { ..box, mark }) { return none }
  if mark == :leave_out { return "showing" }
  if mark == :trim or model.pixels_shown(box.area, crop) == 0 { "lost" } else { "cut" }
}

fn exception_for(box: MarkedBox, shape: Entry?) -> Mark? {
  listed = try (try shape).exceptions
  listed.first_where(each => each.box == box.name)?.mark
}

fn mark_of(box: MarkedBox, shape: Entry?) -> Mark { exception_for(box, shape) else box.mark }

fn star_of(box: MarkedBox, shape: Entry?) -> Str {
  if exception_for(box, shape) is none { "" } else { "*" }
}

fn words_for(mark: Mark) -> (Str, Str) {
  match mark {
    :keep => ("█", "keep")
    :leave_out => ("×", "leave out")
    :whole => ("▒", "whole")
    :trim => ("▚", "trim")
  }
}

fn labeled(box: MarkedBox, shape: Entry?) -> Text {
  "{box.name} ({words_for(mark_of(box, shape)).1}{star_of(box, shape)})"
}

fn spelled(rect: Rect) -> Text { "{rect.width}×{rect.height} at {rect.x},{rect.y}" }
