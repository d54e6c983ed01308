import shading { vec2 }
import ./patterns { Pattern }

fn rain_after(tool: Tool, from: Vec2, to: Vec2) -> Layout {
  var layout = Pattern.rain.layout()
  tool.stroke(edit layout, from, to)
  layout
}

fn changes(layout: Layout) -> List<(Int, List<Place>)> {
  rain = Pattern.rain.layout()
  List
    .filled_by(cup_count, cup => (cup, layout.outlets[cup]))
    .filter(((cup, outlets)) => outlets != rain.outlets[cup])
}

test "linking adds an outlet at each cup that the stroke leaves" {
  expect changes(rain_after(:link, center_of(3), center_of(5)))
    == [(3, [66, 67, 4]), (4, [67, 68, 5])]
  expect changes(rain_after(:link, center_of(67), center_of(3))) == [(67, [131, 132, 3])]
  expect changes(rain_after(:link, center_of(3), center_of(67))).is_empty()
}

test "routing leaves each cup with one outlet, which may lead to the floor" {
  expect changes(rain_after(:route, center_of(3), center_of(5))) == [(3, [4]), (4, [5])]
  expect changes(rain_after(:route, center_of(1990), center_of(2054))) == [(1990, [2054])]
}

test "combing turns a band of cups the way that it went" {
  layout = rain_after(:comb, center_of(650), center_of(655))
  expect layout.outlets[652] == [716, 653, 588]
  expect changes(layout).all(((cup, _)) => 8 <= grid.row_of(cup) <= 12)
}

test "cutting removes the chutes that the stroke crosses" {
  expect changes(rain_after(:cut, vec2(3.4, 0.3), vec2(4.6, 0.3)))
    == [(3, [66]), (4, []), (5, [69])]
}

test "cutting across the lower end of a chute removes it too" {
  expect changes(rain_after(:cut, vec2(3.2, 0.6), vec2(3.8, 0.6))) == [(3, [66]), (4, [68])]
}

test "any stroke leaves outlets that go to different neighbors" (tool: Tool, ends: [i8; 4]) {
  layout =
    rain_after(tool, vec2(F32(ends[0]), F32(ends[1])) * 0.3, vec2(F32(ends[2]), F32(ends[3])) * 0.7)
  for (cup, outlets) in changes(layout) {
    expect outlets == neighbors(cup).filter(next => outlets.has(next))
  }
}
