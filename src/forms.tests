import ./model

test "a size can be written in the usual ways" {
  text = each("640x480", "640 X 480", " 640 480 ", "640×480", "640:480", "640, 480")
  expect read_dimensions(text) == Dimensions { width: 640, height: 480 }
}

test "anything but two lengths is refused" {
  text = each("", "640", "640x", "0x480", "-640x480", "1.91:1", "1x2x3", "6,000x4,000", "a x b")
  expect read_dimensions(text) is none
}

test "the longest side is a billion pixels" {
  expect read_dimensions("1000000000x1") is not none
  expect read_dimensions("1000000001x1") is none
  expect read_dimensions("1x99999999999999999999") is none
}

test "a headline takes from 1 to 100 percent each way" {
  expect read_share("100% x 1%") == Share { width: 100, height: 1 }
  expect read_share(each("101x10", "10x0", "40")) is none
}

test "a form that's accepted as it was opened changes nothing" (
  area: Rect,
  ratio: Ratio,
  headline: Share?,
  drawn_mark: boxes.Mark,
  exception: boxes.Mark?,
) {
  photo = Dimensions { width: max_length, height: max_length }
  if not photo.bounds().contains(area) { return }

  mark = model.own_mark_for(drawn_mark, exception)
  box = MarkedBox { name: "Clock tower", mark, area }
  shape = Shape {
    name: "Card",
    ratio,
    headline,
    pin: ratio.unit().bounds(),
    exceptions: Exceptions.of([exception]),
  }

  current = Plan.new(photo, [box], [shape])
  expect box_form(0, box).applied_to(current) == current
  expect shape_form(0, shape).applied_to(current) == current
}
