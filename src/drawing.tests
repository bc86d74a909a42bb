// These draw small photographs at two columns and one row to a pixel, so that nothing is rounded.
import random
import ./model { rect }
import ./samples { any_plan }

fn has_pixel(area: Rect?, x: Int, y: Int) -> Bool {
  area is some(known) and model.pixels_shown(rect(x, y, 1, 1), known) == 1
}

fn is_on_the_edge(area: Rect, x: Int, y: Int) -> Bool {
  has_pixel(area, x, y)
    and (x == area.x
      or y == area.y
      or x == area.x + area.width - 1
      or y == area.y + area.height - 1)
}

// The two cells that a pixel has, on a frame with a border this thick.
fn cells_at(frame: Frame, border: Int, x: Int, y: Int) -> Text {
  row = frame.text().lines()[border + y].char_list()
  "{row[border + 2 * x]}{row[border + 2 * x + 1]}"
}

fn is_headline(cells: Str) -> Bool {
  cells.char_list().all(cell => "≡HEADLINEAa".contains("{cell}"))
}

test "the stand-in outlines each box, and shades just what the crop leaves out" (seed: u64) {
  var rng = random.new(seed)
  current = any_plan(edit rng, shape_count: 1)
  framing = current.outcomes[0].framing()
  var frame = Frame.new((2 * current.photo.width + 2, current.photo.height + 2))
  draw_photo(edit frame, current.photo, current.boxes_for(0), current.outcomes[0], none)
  for y in 0..current.photo.height {
    for x in 0..current.photo.width {
      cells = cells_at(frame, 1, x, y)
      if current.boxes.any(box => is_on_the_edge(box.area, x, y)) {
        expect cells != "  " and cells != "░░" and not is_headline(cells)
      } else if has_pixel(framing?.headline, x, y) {
        expect is_headline(cells)
      } else {
        expect cells == if has_pixel(framing?.crop, x, y) { "  " } else { "░░" }
      }
    }
  }
}

test "a preview has just the pixels of its crop" (seed: u64) {
  var rng = random.new(seed)
  current = any_plan(edit rng, shape_count: 1)
  Framing { crop, headline } = current.outcomes[0].framing() else return
  var frame = Frame.new((2 * crop.width, crop.height))
  draw_preview(edit frame, Framing { crop, headline }, current.boxes_for(0))
  marked = model.as_marked(current.boxes, current.shapes[0].exceptions)
  for y in crop.y..crop.y + crop.height {
    for x in crop.x..crop.x + crop.width {
      cells = cells_at(frame, 0, x - crop.x, y - crop.y)
      if marked.last_where(box => has_pixel(box.area, x, y)) is some(box) {
        expect cells == look_of(box.mark).glyph.repeat(2)
      } else if has_pixel(headline, x, y) {
        expect is_headline(cells)
      } else {
        expect cells == "··"
      }
    }
  }
}
