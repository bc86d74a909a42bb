// The state of the interface, and what the editor can do to it. Nothing here uses the terminal.
import ./boxes { Mark, MarkedBox, next_own_mark }
import ./exceptions { next_exception }
import ./forms { Form }
import ./geometry { Dimensions, Rect }
import ./placing { Direction, Pace }
import ./plan { Plan }
import ./plan_file { PlanFile }
import ./refusals { BadMark, Misfit }
import ./search
import ./shapes { Outcome, Shape }

// What stands in for the photograph until the editor gives its size.
const usual_photo = Dimensions { width: 6000, height: 4000 }

pub type Mode = browsing | placing(Placing) | answering(Form) | quitting(is_file_changed: Bool)

// The arrow keys are moving or resizing the selected item. `draft` is the plan as it will be if the
// editor accepts that.
pub data Placing { draft: Plan, is_resizing: Bool = false }

// Which of the two selections the keys act on.
pub type Focus = shapes | boxes

// What the status line says until the next key.
pub type Notice = warning(Text) | hidden_mark(HiddenMark)

// `m` has changed this box's own mark, and the shown shape's exception hides that. It isn't put
// into words until it's drawn, since the terminal may be resized in the meantime.
pub data HiddenMark { box: MarkedBox, shape: Text, exception: Mark }

// `shape_at` and `box_at` are the positions of the selected items, or 0 in an empty list.
pub type App {
  pub readonly file: PlanFile,
  pub readonly plan: Plan,
  pub readonly mode: Mode,
  pub notice: Notice? = none,
  pub readonly focus: Focus = :shapes,
  pub readonly shape_at: Size = 0,
  pub readonly box_at: Size = 0,
  pub pace: Pace = :coarse,
  // The plans that undo and redo go to, with the next one last.
  past: List<Frozen<Plan>> = [],
  undone: List<Frozen<Plan>> = [],
}
  // A placement changes the selected box, or the selected shape's pin, and nothing else.
  claim if @mode is :placing(current) {
    match @focus {
      :boxes => current.draft == @plan or current.draft.differs_only_in_box(@plan, @box_at)
      :shapes => current.draft.differs_only_in_pin(@plan, @shape_at)
    }
  }

  // Only these can move a pin, and each has claims that say how.
  claim every pub method except [toggle_pin, finish_placing, submit, delete, undo, redo] {
    @plan.keeps_pins_of(old @plan)
  }

  // Only these can change an exception.
  claim every pub method except [change_exception, delete, undo, redo] {
    @plan.keeps_exceptions_of(old @plan)
  }

  // Only these can take a box away.
  claim every pub method except [delete, undo, redo] { @plan.boxes.size >= old @plan.boxes.size }

  // Each change can be undone. `submit` has a claim of its own, since two forms aren't steps.
  claim every pub method except [submit, undo] {
    (@plan == old @plan and @past == old @past) or is_pushed(old @plan, old @past, @past)
  }

spec fn is_pushed(item: Plan, before: [Frozen<Plan>], after: [Frozen<Plan>]) -> Bool {
  after.size == before.size + 1 and before.is_prefix_of(after) and after[before.size] == item
}

spec fn App.has_warning(self) -> Bool { @notice is some(:warning(words)) and not words.is_empty() }

pub fn App.new(take file: PlanFile, take saved: Plan?) -> App {
  claim if old saved is some(current) { result.plan == current }

  if saved is some(current) { return App { file, plan: current, mode: :browsing } }
  App { file, plan: Plan.starter(usual_photo), mode: :answering(forms.first_photo_form()) }
}

// Whether the file held the plan that's on the screen, placement and all, when it was last seen.
pub fn App.is_saved(self) -> Bool { @file.holds(@shown()) }

// Reads the file again, and returns whether someone else has changed it.
pub fn App.look_at_file(edit self) -> Bool { @file.look_again() }

pub fn App.save(edit self) {
  // A save that fails costs no work, and doesn't pass in silence.
  claim @plan == old @plan and (@file.holds(@plan) or @has_warning())

  @file.save(@plan) catch failure {
    @notice = :warning(match failure {
      :changed_elsewhere =>
        "Not saved: someone else has changed the file. Save again to replace it."
      :failed(reason) => "Not saved: {reason}"
    })
  }
}

// The plan that's on the screen.
pub fn App.shown(self) -> read Plan {
  if @mode is :placing(current) { current.draft } else { @plan }
}

pub fn App.selected_outcome(self) -> Outcome? { @shown().outcomes.get(@shape_at) }

spec fn App.selected_crop(self) -> Rect? { @selected_outcome()?.framing()?.crop }

// It has its own mark, whatever the selected shape makes of it.
pub fn App.selected_box(self) -> MarkedBox? {
  if @focus == :boxes { @shown().boxes[@box_at] } else { none }
}

pub fn App.select_shape(edit self, by: Int) {
  proved require @mode is :browsing

  @focus = :shapes
  @shape_at = stepped(@shape_at, by, @plan.shapes.size)
}

// The first key only takes the focus to the boxes, since none was highlighted before it.
pub fn App.select_box(edit self, by: Int) {
  proved require @mode is :browsing

  if @plan.boxes.is_empty() { return }
  if @focus == :boxes { @box_at = stepped(@box_at, by, @plan.boxes.size) }
  @focus = :boxes
}

// Moves a selection along a list, and stops at its ends.
fn stepped(at: Size, by: Int, count: Size) -> Size { max(min(at + by, count - 1), 0) }

// Makes a change that can be undone.
fn App.accept(edit self, take changed: Plan) {
  @mode = :browsing
  if changed != @plan {
    @past.push(Frozen.of(replace(edit @plan, changed)))
    @undone.clear()
  }

  @keep_selection_in_range()
}

pub fn App.undo(edit self) {
  proved require @mode is :browsing
  claim if (old @past).last() is some(earlier) {
    @plan == earlier and @past == (old @past)[..old @past.size - 1] and @undone.last() == old @plan
  } else {
    @plan == old @plan
  }

  earlier = @past.pop() else return
  @undone.push(Frozen.of(replace(edit @plan, earlier.into_owned())))
  @keep_selection_in_range()
}

pub fn App.redo(edit self) {
  proved require @mode is :browsing
  claim if (old @undone).last() is some(later) { @plan == later } else { @plan == old @plan }

  later = @undone.pop() else return
  @past.push(Frozen.of(replace(edit @plan, later.into_owned())))
  @keep_selection_in_range()
}

// Leaves a form, a placement or the question on quitting, without changing the plan.
pub fn App.browse(edit self) {
  @mode = :browsing
  @keep_selection_in_range()
}

// The selected item may have gone with a deletion or an undo, or with a new box that was canceled.
fn App.keep_selection_in_range(edit self) {
  proved require @mode is :browsing

  @shape_at = stepped(@shape_at, 0, @plan.shapes.size)
  @box_at = stepped(@box_at, 0, @plan.boxes.size)
  if @plan.boxes.is_empty() { @focus = :shapes }
}

pub fn App.show_form(edit self, take form: Form) { @mode = :answering(form) }

pub fn App.ask_to_quit(edit self, is_file_changed: Bool) {
  @browse()
  @mode = :quitting(is_file_changed)
}

pub fn App.draw_box(edit self, mark: Mark) {
  proved require @mode is :browsing

  box = MarkedBox { name: @plan.unused_box_name(), mark, area: placing.new_box_area(@plan.photo) }
  (@focus, @box_at) = (:boxes, @plan.boxes.size)
  draft = @plan.with_box(@box_at, box) catch _ { panic("a new box always fits") }
  @mode = :placing(Placing { draft })
}

// Placing a shape's crop pins it.
pub fn App.start_placing(edit self) {
  proved require @mode is :browsing

  // The placement starts from the crop that's on the screen.
  claim if @focus == :shapes and old @selected_crop() is some(crop) {
    @shown().shapes[@shape_at].pin == crop
  }

  draft = match @focus {
    :boxes => copy @plan
    :shapes => @with_pin(@crop_to_pin() else return)
  }

  @mode = :placing(Placing { draft })
}

pub fn App.toggle_pin(edit self) {
  proved require @mode is :browsing
  claim @plan == old @plan or @plan.differs_only_in_pin(old @plan, old @shape_at)

  // The crop is pinned just where it was on the screen.
  claim match old @selected_outcome() {
    some(:suggested(framing)) => @plan.shapes[old @shape_at].pin == framing.crop
    some(:pinned(_)) => @plan.shapes[old @shape_at].pin is none
    else => true
  }

  shape = @plan.shapes.get(@shape_at) else return
  @accept(if shape.pin is none { @with_pin(@crop_to_pin() else return) } else { @with_pin(none) })
}

// The selected shape's crop. If the boxes allow none, the editor starts from one that ignores them.
fn App.crop_to_pin(self) -> Rect? {
  match try @selected_outcome() {
    :suggested(framing) | :pinned(framing) => framing.crop
    :blocked(_) => search.best_crop(@plan.photo, @plan.shapes[@shape_at].ratio, [])
    :photo_too_small => none
  }
}

fn App.with_pin(self, pin: Rect?) -> Plan {
  @plan.with_shape(@shape_at, Shape { ..@plan.shapes[@shape_at], pin }) catch _ {
    panic("the pin is a crop of its shape")
  }
}

pub fn App.nudge(edit self, direction: Direction) {
  :placing(Placing { draft, is_resizing }) = @mode else return
  (photo, step) = (draft.photo, placing.step_size(draft.photo, @pace))
  nudged = if @selected_box() is some(box) {
    area = if is_resizing {
      placing.stretched(box.area, direction, step, photo)
    } else {
      placing.moved(box.area, direction, step, photo)
    }

    draft.with_box(@box_at, MarkedBox { ..box, area }) catch _ {
      panic("a nudge stays inside the photograph")
    }
  } else {
    shape = draft.shapes[@shape_at]
    crop = shape.pin else panic("a crop that's being placed is pinned")
    @with_pin(
      if is_resizing {
        placing.zoomed(crop, shape.ratio, direction, step, photo)
      } else {
        placing.moved(crop, direction, step, photo)
      }
    )
  }

  @mode = :placing(Placing { draft: nudged, is_resizing })
}

pub fn App.toggle_resizing(edit self) {
  if edit @mode is :placing(current) { current.is_resizing = not current.is_resizing }
}

pub fn App.finish_placing(edit self) {
  claim @plan == old @shown()

  is_new_box = @shown().boxes.size > @plan.boxes.size
  @accept(copy @shown())
  if is_new_box { @mode = :answering(forms.box_name_form(@box_at)) }
}

pub fn App.open_form(edit self) {
  @mode = :answering(match @focus {
    :boxes => forms.box_form(@box_at, @plan.boxes[@box_at])
    :shapes => forms.shape_form(@shape_at, @plan.shapes.get(@shape_at) else return)
  })
}

// Steps the selected box's own mark.
pub fn App.change_mark(edit self) {
  proved require @mode is :browsing

  // It's refused, with a warning, just if a shape trims the box.
  claim if old @focus == :boxes {
    if any shape in old @plan.shapes { shape.exceptions.get(old @box_at) == :trim } {
      @plan == old @plan and @has_warning()
    } else {
      @plan != old @plan
    }
  }

  box = @selected_box() else return
  marked = MarkedBox { ..box, mark: next_own_mark(box.mark) }
  changed = @plan.with_box(@box_at, marked) catch e {
    @notice = :warning(match e {
      BadMark(refusal) => refusal.message()
      Misfit(refusal) => refusal.message()
    })

    return
  }

  @accept(changed)
  if @plan.shapes.get(@shape_at) is some(shape)
      and shape.exceptions.get(@box_at) is some(exception) {
    @notice = :hidden_mark(HiddenMark { box: marked, shape: shape.name, exception })
  }
}

// Steps the selected shape's exception for the selected box.
pub fn App.change_exception(edit self) {
  proved require @mode is :browsing
  claim if old @focus == :boxes and old @shape_at < old @plan.shapes.size {
    @plan != old @plan and @plan.differs_only_in_exception(old @plan, old @shape_at, old @box_at)
  } else {
    @plan == old @plan
  }

  box = @selected_box() else return
  shape = @plan.shapes.get(@shape_at) else return
  mark = next_exception(shape.exceptions.get(@box_at), box.mark)
  changed = Shape { ..shape, exceptions: shape.exceptions.with_mark(@box_at, mark) }
  @accept(@plan.with_shape(@shape_at, changed) catch _ { panic("the box may have this exception") })
}

pub spec fn App.has_lost_just_its_selection_in(self, later: Plan) -> Bool {
  match @focus {
    :boxes => later.lacks_only_box(@plan, @box_at)
    :shapes if @plan.shapes.is_empty() => later == @plan
    :shapes => @shape_at < @plan.shapes.size
      and later.is_made_of(@plan.photo, @plan.boxes, @plan.shapes.without(@shape_at))
  }
}

pub fn App.delete(edit self) {
  claim (old self).has_lost_just_its_selection_in(@plan)

  match @focus {
    :boxes => @accept(@plan.without_box(@box_at))
    :shapes => if not @plan.shapes.is_empty() { @accept(@plan.without_shape(@shape_at)) }
  }
}

// Applies the form's answers and closes it. If one can't be used, nothing changes.
pub fn App.submit(edit self, form: Form) {
  claim if succeeds { @plan == form.applied_to(old @plan) } else { @plan == old @plan }

  // Only scaling moves a pin, and it loses nothing.
  claim if succeeds and form.subject == :scaled_photo {
    @plan.is_scaled_from(old @plan)
  } else {
    @plan.keeps_pins_of(old @plan)
  }

  // No form costs a step that could have been undone.
  claim if form.subject is :first_photo | :box_name(_) or @plan == old @plan {
    @past == old @past
  } else {
    is_pushed(old @plan, old @past, @past)
  }

  changed = form.applied_to(@plan)
  @mode = :browsing
  match form.subject {
    // There's no size before the first to go back to, and a new box is undone along with its name.
    :first_photo | :box_name(_) => @plan = changed
    :photo | :scaled_photo | :box(_) => @accept(changed)
    :shape(at) => {
      (@focus, @shape_at) = (:shapes, at)
      @accept(changed)
    }
  }
}
