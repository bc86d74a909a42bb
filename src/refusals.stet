// Why a plan can't be made or scaled, and the words for that. A Text is the name of a box or a
// shape.
import ./geometry { Dimensions, Ratio }

// A name or some numbers don't fit with the rest of the plan. A form or a file may give them.
pub type Misfit =
  | blank_name
  | name_taken(Text)
  | box_outside(Text)
  | pin_outside(Text)
  | pin_out_of_proportion(Text)

pub fn Misfit.message(self) -> Text {
  match self {
    :blank_name => "A name can't be blank."
    :name_taken(name) => "The name {name} is already taken."
    :box_outside(name) => "The box {name} doesn't fit inside the photograph."
    :pin_outside(name) => "The crop pinned for {name} doesn't fit inside the photograph."
    :pin_out_of_proportion(name) => "The crop pinned for {name} has the wrong proportions."
  }
}

// A mark or an exception isn't allowed. That can come of `m` or a file, but not of a form.
pub type BadMark =
  | stray_exception(Text)
  | trimmed_but_not_kept(shape: Text, box: Text)
  | trim_as_own_mark(Text)

pub fn BadMark.message(self) -> Text {
  match self {
    :stray_exception(name) => "The shape {name} has an exception for a box that isn't there."
    :trimmed_but_not_kept(shape, box) =>
      "The shape {shape} trims {box}, so that box's own mark has to be keep."
    :trim_as_own_mark(name) => "The box {name} is marked trim, which can only be an exception."
  }
}

// The plan can't be scaled to this size.
pub type BadCopy =
  | another_picture(photo: Dimensions, scaled: Dimensions)
  | too_small_for_pin(shape: Text, ratio: Ratio)

pub fn BadCopy.message(self) -> Text {
  match self {
    :another_picture(photo, scaled) => {
      height = (scaled.width * photo.height).ceil_div(photo.width)
      "That isn't the same picture as {photo}. For that width, try {scaled.width}x{height}."
    }
    :too_small_for_pin(shape, ratio) =>
      "That's too small for the crop pinned for {shape}. An exact {ratio} needs {ratio.unit()}."
  }
}
