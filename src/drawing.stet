// Draws the photograph's stand-in in character cells.
import extra/tui { Frame, Style }
import ./geometry { Dimensions, Rect }

// A terminal's cell is about twice as tall as it is wide.
const cell_height = 2

const faint = Style { dim: true }

// A block of cells. `right` and `bottom` are the first column and row past it.
data Cells { left: Int, top: Int, right: Int, bottom: Int }

fn Cells.columns(self) -> Int { @right - @left }
fn Cells.rows(self) -> Int { @bottom - @top }

fn Cells.grown(self, by: Int) -> Cells {
  Cells { left: @left - by, top: @top - by, right: @right + by, bottom: @bottom + by }
}

fn all_cells(frame: Frame) -> Cells {
  Cells { left: 0, top: 0, right: frame.columns, bottom: frame.rows }
}

// Shows the part of the photograph that's in `shown` on `cells`.
data Viewport { shown: Rect, cells: Cells }

// The largest view of `shown` that keeps its proportions, in the middle of `room`.
fn Viewport.fitting(shown: Rect, room: Cells) -> Viewport? {
  if room.columns() < 1 or room.rows() < 1 { return none }

  columns = nearest(room.rows() * cell_height * shown.width, shown.height).clamp(1, room.columns())
  rows = nearest(room.columns() * shown.height, cell_height * shown.width).clamp(1, room.rows())
  left = room.left + (room.columns() - columns) / 2
  top = room.top + (room.rows() - rows) / 2
  Viewport { shown, cells: Cells { left, top, right: left + columns, bottom: top + rows } }
}

fn nearest(numerator: Int, denominator: Int) -> Int { (numerator + denominator / 2) / denominator }

pub fn draw_photo(edit frame: Frame, photo: Dimensions) {
  viewport = Viewport.fitting(photo.bounds(), all_cells(frame).grown(-1)) else return
  outline(edit frame, viewport.cells.grown(1), faint)
  frame.put(viewport.cells.left, viewport.cells.top - 1, " {photo} ", Style {})
}

// The block has to be at least two cells each way.
fn outline(edit frame: Frame, cells: Cells, style: Style) {
  line = "─".repeat(cells.columns() - 2)
  frame.put(cells.left, cells.top, "┌{line}┐", style)
  frame.put(cells.left, cells.bottom - 1, "└{line}┘", style)
  for row in cells.top + 1..cells.bottom - 1 {
    frame.put(cells.left, row, "│", style)
    frame.put(cells.right - 1, row, "│", style)
  }
}
