// A region is a set of rectangles, given by how far each of their four edges may move. A search
// begins with one region, and splits it at each box that it meets, so it never has to try the
// photograph's pixels one by one.
import ./geometry { Rect, max_length }

type Edge = Int where 0 <= it <= 2 * max_length

// Where a rectangle may start and end along one axis. An end is the first pixel past it.
pub data Limits { min_start: Edge, max_start: Edge, min_end: Edge, max_end: Edge }

pub spec fn Limits.admit(self, start: Int, length: Int) -> Bool {
  @min_start <= start <= @max_start and @min_end <= start + length <= @max_end
}

// The first and the last start for this length. If there is none, the first comes after the last.
pub fn Limits.starts(self, length: Int) -> (Int, Int) {
  (max(@min_start, @min_end - length), min(@max_start, @max_end - length))
}

fn Limits.between(start: Edge, end: Edge) -> Limits {
  Limits { min_start: start, max_start: end, min_end: start, max_end: end }
}

fn Limits.before(self, start: Edge) -> Limits { Limits { ..self, max_end: min(@max_end, start) } }
fn Limits.after(self, end: Edge) -> Limits { Limits { ..self, min_start: max(@min_start, end) } }

fn Limits.covering(self, start: Edge, end: Edge) -> Limits {
  Limits { ..self, max_start: min(@max_start, start), min_end: max(@min_end, end) }
}

pub data Region { across: Limits, down: Limits }

pub spec fn Region.has(self, rect: Rect) -> Bool {
  @across.admit(rect.x, rect.width) and @down.admit(rect.y, rect.height)
}

// Whether some photograph could contain all of its rectangles.
pub spec fn Region.is_in_range(self) -> Bool {
  @across.max_end <= max_length and @down.max_end <= max_length
}

// All the rectangles that `area` contains.
pub fn Region.inside(area: Rect) -> Region {
  claim every rect: Rect { result.has(rect) == area.contains(rect) }

  Region {
    across: Limits.between(area.x, area.right()),
    down: Limits.between(area.y, area.bottom()),
  }
}

// The rectangles of this region that contain `area`.
pub fn Region.around(self, area: Rect) -> Region {
  claim every rect: Rect { result.has(rect) == (@has(rect) and rect.contains(area)) }

  Region {
    across: @across.covering(area.x, area.right()),
    down: @down.covering(area.y, area.bottom()),
  }
}

// The rectangles of this region that hold the middle pixel of `area`.
pub fn Region.around_middle_of(self, area: Rect) -> Region {
  claim every rect: Rect {
    result.has(rect) == (@has(rect) and rect.holds_middle_of(area))
  }

  (x, y) = area.middle()
  Region { across: @across.covering(x, x + 1), down: @down.covering(y, y + 1) }
}

// The rectangles of this region that don't overlap `area`: those to its left, to its right, above
// it and below it.
pub fn Region.clear_of(self, area: Rect) -> List<Region> {
  claim every rect: Rect {
    (any part in result { part.has(rect) }) == (@has(rect) and not rect.overlaps(area))
  }

  // The last two leave out what the first two have. If the parts overlapped, a search could meet
  // the same rectangles again for every box, and take exponential time.
  sharing_a_column = @across.covering(area.right() - 1, area.x + 1)
  [
    Region { across: @across.before(area.x), down: @down },
    Region { across: @across.after(area.right()), down: @down },
    Region { across: sharing_a_column, down: @down.before(area.y) },
    Region { across: sharing_a_column, down: @down.after(area.bottom()) },
  ]
}
