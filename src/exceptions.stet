// The marks that one shape gives to boxes in place of their own.
import ./boxes { Mark, MarkedBox }

// A box is known by its position in the plan, which no edit changes but deleting an earlier box.
pub type Exceptions { marks: List<Mark?> = [] }
  // The list stops at the last box that has one, so the same exceptions are always equal.
  claim @marks.is_empty() or @marks[@marks.size - 1] is not none

pub fn Exceptions.empty() -> Exceptions { Exceptions {} }

// `marks` has an item for each box, in order, which is none if the box has no exception.
pub fn Exceptions.of(marks: [Mark?]) -> Exceptions {
  claim result.end() <= marks.size
  claim every at in 0..marks.size { result.get(at) == marks[at] }
  claim every same: Exceptions {
    if same.end() <= marks.size and every at in 0..marks.size { same.get(at) == marks[at] } {
      result == same
    }
  }

  last = marks.find_last_where(mark => mark is not none) else return Exceptions {}
  Exceptions { marks: copy marks[..last + 1] }
}

pub fn Exceptions.get(self, box_at: Int) -> Mark? {
  if 0 <= box_at < @marks.size { @marks[box_at] } else { none }
}

// The first position past the last box that has an exception.
pub fn Exceptions.end(self) -> Size { @marks.size }

pub fn Exceptions.is_empty(self) -> Bool { @marks.is_empty() }

pub fn Exceptions.with_mark(self, box_at: Size, mark: Mark?) -> Exceptions {
  claim every at: Int {
    result.get(at) == if at == box_at { mark } else { @get(at) }
  }

  Exceptions.of(List.filled_by(max(@end(), box_at + 1), at => if at == box_at {
    mark
  } else {
    @get(at)
  }))
}

// The exceptions of the boxes that are left once this one is deleted.
pub fn Exceptions.without_box(self, box_at: Size) -> Exceptions {
  claim every at: Size {
    result.get(at) == @get(if at < box_at { at } else { at + 1 })
  }

  if box_at >= @end() { return self }
  Exceptions.of(@marks[..box_at] + @marks[box_at + 1..])
}

// The same boxes, each with its exception in place of its own mark if it has one.
pub fn Exceptions.applied_to(self, boxes: [MarkedBox]) -> List<MarkedBox> {
  claim result == @marking(boxes)

  List.filled_by(boxes.size, at => MarkedBox { ..boxes[at], mark: @get(at) else boxes[at].mark })
}

// What `applied_to` has to return.
pub spec fn Exceptions.marking(self, boxes: [MarkedBox]) -> [MarkedBox] {
  range_list(0, boxes.size).map(at => match @get(at) {
    some(mark) => MarkedBox { name: boxes[at].name, mark, area: boxes[at].area }
    none => boxes[at]
  })
}

// The exception that `o` goes on to, for a box with this mark of its own.
pub fn next_exception(current: Mark?, own: Mark) -> Mark? {
  claim result != current and result != own and (result != :trim or own == :keep)

  var next = following(current)
  while next == own or (next == :trim and own != :keep) { next = following(next) }
  next
}

table following(exception: Mark?) -> Mark? {
  none             => :whole
  some(:whole)     => :trim
  some(:trim)      => :leave_out
  some(:leave_out) => :keep
  some(:keep)      => none
}
