// Draws the photograph's stand-in in character cells.
import extra/tui { Frame, Style }
import ./boxes { Mark, MarkedBox }
import ./geometry { Dimensions, Rect }
import ./shapes { Framing, Outcome }

// A terminal's cell is about twice as tall as it is wide.
const cell_height = 2

const faint = Style { dim: true }
const headline_style = Style { color: :cyan }

data Pen { corners: [Str; 4], across: Str, down: Str }

const thin_pen = Pen { corners: ["┌", "┐", "└", "┘"], across: "─", down: "│" }
const heavy_pen = Pen { corners: ["┏", "┓", "┗", "┛"], across: "━", down: "┃" }
const double_pen = Pen { corners: ["╔", "╗", "╚", "╝"], across: "═", down: "║" }
const dashed_pen = Pen { corners: ["┏", "┓", "┗", "┛"], across: "╍", down: "╏" }
const cross_pen = Pen { corners: ["×", "×", "×", "×"], across: "×", down: "×" }

// The marks differ in their characters too, for a terminal or a reader that has no color.
pub type Look { pub color: tui.Color, pub glyph: Str, pen: Pen }

pub table look_of(mark: Mark) -> Look {
  :keep      => Look { color: :green, glyph: "█", pen: heavy_pen }
  :leave_out => Look { color: :red, glyph: "×", pen: cross_pen }
  :whole     => Look { color: :yellow, glyph: "▒", pen: double_pen }
  :trim      => Look { color: :green, glyph: "▚", pen: dashed_pen }
}

// A block of cells. `right` and `bottom` are the first column and row past it.
data Cells { left: Int, top: Int, right: Int, bottom: Int }

fn Cells.columns(self) -> Int { @right - @left }
fn Cells.rows(self) -> Int { @bottom - @top }

fn Cells.grown(self, by: Int) -> Cells {
  Cells { left: @left - by, top: @top - by, right: @right + by, bottom: @bottom + by }
}

fn all_cells(frame: Frame) -> Cells {
  Cells { left: 0, top: 0, right: frame.columns, bottom: frame.rows }
}

// Shows the part of the photograph that's in `shown` on `cells`.
data Viewport { shown: Rect, cells: Cells }

// The largest view of `shown` that keeps its proportions, in the middle of `room`.
fn Viewport.fitting(shown: Rect, room: Cells) -> Viewport? {
  if room.columns() < 1 or room.rows() < 1 { return none }

  columns = nearest(room.rows() * cell_height * shown.width, shown.height).clamp(1, room.columns())
  rows = nearest(room.columns() * shown.height, cell_height * shown.width).clamp(1, room.rows())
  left = room.left + (room.columns() - columns) / 2
  top = room.top + (room.rows() - rows) / 2
  Viewport { shown, cells: Cells { left, top, right: left + columns, bottom: top + rows } }
}

fn nearest(numerator: Int, denominator: Int) -> Int { (numerator + denominator / 2) / denominator }

// Each edge goes to the nearest line between cells, but even the smallest rectangle gets one cell.
// The rectangle has to be inside what's shown.
fn Viewport.cells_of(self, rect: Rect) -> Cells {
  (left, right) = scaled(rect.x - @shown.x, rect.width, @shown.width, @cells.columns())
  (top, bottom) = scaled(rect.y - @shown.y, rect.height, @shown.height, @cells.rows())
  Cells {
    left: @cells.left + left,
    top: @cells.top + top,
    right: @cells.left + right,
    bottom: @cells.top + bottom,
  }
}

fn scaled(start: Int, length: Int, pixels: Int, cells: Int) -> (Int, Int) {
  first = min(nearest(start * cells, pixels), cells - 1)
  (first, max(nearest((start + length) * cells, pixels), first + 1))
}

// Draws the whole stand-in, with what the crop leaves out shaded.
pub fn draw_photo(
  edit frame: Frame,
  photo: Dimensions,
  boxes: [MarkedBox],
  outcome: Outcome?,
  selected: MarkedBox?,
) {
  viewport = Viewport.fitting(photo.bounds(), all_cells(frame).grown(-1)) else return
  outline(edit frame, viewport.cells.grown(1), thin_pen, faint)
  frame.put(viewport.cells.left, viewport.cells.top - 1, " {photo} ", Style {})

  fill(edit frame, viewport.cells, "░", faint)
  if outcome?.framing() is some(framing) {
    fill(edit frame, viewport.cells_of(framing.crop), " ", Style {})
    if framing.headline is some(spot) { draw_headline(edit frame, viewport.cells_of(spot)) }
  }

  for box in boxes { draw_box(edit frame, viewport, box, is_selected: false) }
  if selected is some(box) { draw_box(edit frame, viewport, box, is_selected: true) }
}

// Draws just what a crop shows.
pub fn draw_preview(edit frame: Frame, framing: Framing, boxes: [MarkedBox]) {
  viewport = Viewport.fitting(framing.crop, all_cells(frame)) else return
  fill(edit frame, viewport.cells, "·", faint)
  if framing.headline is some(spot) { draw_headline(edit frame, viewport.cells_of(spot)) }
  for box in boxes {
    part = box.area.overlap_with(framing.crop) else continue
    look = look_of(box.mark)
    fill(edit frame, viewport.cells_of(part), look.glyph, Style { color: look.color })
  }
}

fn draw_box(edit frame: Frame, viewport: Viewport, box: MarkedBox, is_selected: Bool) {
  (cells, look) = (viewport.cells_of(box.area), look_of(box.mark))
  style = Style { color: look.color, bold: is_selected }
  if cells.columns() < 2 or cells.rows() < 2 { return fill(edit frame, cells, look.glyph, style) }

  outline(edit frame, cells, look.pen, style)
  if cells.columns() > 3 {
    name = tui.truncate(box.name, cells.columns() - 2)
    frame.put(cells.left + 1, cells.top, name, Style { ..style, reverse: is_selected })
  }
}

fn draw_headline(edit frame: Frame, cells: Cells) {
  fill(edit frame, cells, "≡", headline_style)
  word = if cells.columns() >= 8 { "HEADLINE" } else { "Aa" }
  if word.size <= cells.columns() {
    column = cells.left + (cells.columns() - word.size) / 2
    frame.put(column, cells.top + (cells.rows() - 1) / 2, word, Style {
      ..headline_style,
      bold: true,
    })
  }
}

fn fill(edit frame: Frame, cells: Cells, glyph: Str, style: Style) {
  line = glyph.repeat(cells.columns())
  for row in cells.top..cells.bottom { frame.put(cells.left, row, line, style) }
}

// The block has to be at least two cells each way.
fn outline(edit frame: Frame, cells: Cells, pen: Pen, style: Style) {
  [top_left, top_right, bottom_left, bottom_right] = pen.corners
  line = pen.across.repeat(cells.columns() - 2)
  frame.put(cells.left, cells.top, "{top_left}{line}{top_right}", style)
  frame.put(cells.left, cells.bottom - 1, "{bottom_left}{line}{bottom_right}", style)
  for row in cells.top + 1..cells.bottom - 1 {
    frame.put(cells.left, row, pen.down, style)
    frame.put(cells.right - 1, row, pen.down, style)
  }
}
