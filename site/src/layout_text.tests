import ./patterns { Pattern }
import ./tests/helpers/walls { both_chutes, every_outlet }

test "a layout reads back as it was" {
  layout = each(Pattern.all).layout()
  expect decode(encode(layout)) == layout
}

test "the directions keep their bits, so that saved layouts stay as they were drawn" {
  outlets = ["1", "2", "4", "8", "@", "P"].filter_map(
    code => (try decode(code.repeat(2048))).outlets[65].first()
  )
  expect outlets == [129, 130, 64, 66, 1, 2]
}

test "damaged text is refused, and an outlet that leads off the wall is left out" {
  // The characters end at "o", and 1,024 of "é" are as many bytes as a layout has.
  expect decode(each("", both_chutes[..2047], "p".repeat(2048), "é".repeat(1024))) is none
  expect decode(every_outlet) is some(layout) and layout.outlets[0] == [64, 1]
}
