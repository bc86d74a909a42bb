import random
import ./model
import ./refusals { Misfit }

const small_file = """
  \{"photo":\{"width":60,"height":40},
  "boxes":[\{"name":"Tower","mark":"keep","area":\{"x":0,"y":0,"width":10,"height":30}}],
  "shapes":[
  \{"name":"Tile","ratio":\{"width":1,"height":1},"headline_percent":\{"width":50,"height":10},
  "pinned":false,"crop":\{"x":0,"y":0,"width":40,"height":40},
  "headline":\{"x":15,"y":18,"width":20,"height":4},"in_the_way":[]},
  \{"name":"Banner","ratio":\{"width":3,"height":1},"pinned":false,"in_the_way":["Tower"]},
  \{"name":"Thumb","ratio":\{"width":2,"height":1},"pinned":true,
  "crop":\{"x":50,"y":35,"width":10,"height":5},"in_the_way":[]}]}
  """

test "a file has the crops, the headlines and the boxes in the way" {
  decoded = decode(small_file)
  expect decoded.is_up_to_date
  expect encode(decoded.plan).words().list().join("") == small_file.replace("\n", "")
}

test "a suggestion that was changed by hand isn't trusted" {
  decoded = decode(small_file.replace(`"crop":{"x":0`, `"crop":{"x":5`))
  expect decoded.plan == decode(small_file).plan and not decoded.is_up_to_date
}

test "a file that breaks a rule is refused" {
  expect decode(small_file.replace(`"x":50`, `"x":51`)) fails Misfit.pin_outside("Thumb")
  expect decode(
    small_file.replace(`"height":5}`, `"height":4}`)
  ) fails Misfit.pin_out_of_proportion("Thumb")
  expect decode(small_file.replace(`"height":30`, `"height":41`)) fails Misfit.box_outside("Tower")

  (good, bad) = each(
    (`"width":60`, `"width":0`),
    (`"x":50`, `"x":49.5`),
    ("keep", "maybe"),
    (`false,"in_the_way"`, `true,"in_the_way"`),
    ("pinned", "pined"),
  )
  expect decode(small_file.replace(good, bad)) fails json.Error { .. }
}

test "a plan reads back as it was" (seed: u64, name: Text) {
  var rng = random.new(seed)
  photo = model.any_photo(edit rng)
  marked = model.any_boxes(edit rng, photo)
  (ratio, share) = (model.any_ratio(edit rng), model.any_share(edit rng))
  original = Plan.new(
    photo,
    List.filled_by(marked.size, at => MarkedBox { ..marked[at], name: "{at} {name}" }),
    [
      Shape {
        name: "Free",
        ratio,
        headline: share,
        exceptions: model.any_exceptions(edit rng, marked),
      },
      Shape {
        name: "Pinned",
        ratio,
        pin: model.working_crops(photo, ratio, []).last(),
        exceptions: model.any_exceptions(edit rng, marked),
      },
    ],
  )
  expect decode(encode(original)) == Decoded { plan: original, is_up_to_date: true }
}

const tower_is_whole = `{"box":"Tower","mark":"whole"}`
const bins_are_kept = `{"box":"Bins","mark":"keep"}`

// A file that's up to date if Thumb has these exceptions, since its crop is pinned.
fn file_with(exceptions: [Str]) -> Text {
  bins = `{"name":"Bins","mark":"leave_out","area":{"x":59,"y":39,"width":1,"height":1}}`
  small_file
    .replace(`"height":30}}`, `"height":30}},` + bins)
    .replace(`"pinned":true`, `"exceptions":[` + exceptions.join(",") + `],"pinned":true`)
}

test "exceptions are read in any order, and saved in the order of the boxes" {
  in_order = file_with([tower_is_whole, bins_are_kept])
  decoded = decode(each(in_order, file_with([bins_are_kept, tower_is_whole])))
  expect decoded.plan.shapes[2].exceptions == Exceptions.of([:whole, :keep])
  expect decoded.is_up_to_date
  expect encode(decoded.plan).words().list().join("") == in_order.replace("\n", "")
}

test "an empty list of exceptions is accepted, and left out of the next save" {
  decoded = decode(file_with([]))
  expect decoded.is_up_to_date and not encode(decoded.plan).contains("exceptions")
}

test "an exception has to name a box, and one that its shape hasn't named already" {
  expect decode(file_with([
    tower_is_whole.replace("Tower", "tower"),
  ])) fails BadException.unknown_box("Thumb", "tower")
  again = each(tower_is_whole, tower_is_whole.replace("whole", "keep"))
  expect decode(file_with([
    tower_is_whole,
    bins_are_kept,
    again,
  ])) fails BadException.two_exceptions("Thumb", "Tower")
}
