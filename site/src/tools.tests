import random
import shading { direction, vec2 }
import ./layout_text
import ./patterns { Pattern }
import ./tests/helpers/walls { every_outlet }

fn rain_after(tool: Tool, from: Vec2, to: Vec2) -> Layout {
  var layout = Pattern.rain.layout()
  tool.stroke(edit layout, from, to)
  layout
}

fn changes(layout: Layout) -> List<(Int, List<Place>)> {
  rain = Pattern.rain.layout()
  List
    .filled_by(cup_count, cup => (cup, layout.outlets[cup]))
    .filter(((cup, outlets)) => outlets != rain.outlets[cup])
}

test "linking adds an outlet at each cup that the stroke leaves" {
  expect changes(rain_after(:link, center_of(3), center_of(5)))
    == [(3, [66, 67, 4]), (4, [67, 68, 5])]
  expect changes(rain_after(:link, center_of(67), center_of(3))) == [(67, [131, 132, 3])]
  expect changes(rain_after(:link, center_of(3), center_of(67))).is_empty()
}

test "routing leaves each cup with one outlet, which may lead to the floor" {
  expect changes(rain_after(:route, center_of(3), center_of(5))) == [(3, [4]), (4, [5])]
  expect changes(rain_after(:route, center_of(1990), center_of(2054))) == [(1990, [2054])]
}

test "combing turns a band of cups the way that it went" {
  layout = rain_after(:comb, center_of(650), center_of(655))
  expect layout.outlets[652] == [716, 653, 588]
  expect changes(layout).all(((cup, _)) => 8 <= grid.row_of(cup) <= 12)
}

test "cutting removes the chutes that the stroke crosses" {
  expect changes(rain_after(:cut, vec2(3.4, 0.3), vec2(4.6, 0.3)))
    == [(3, [66]), (4, []), (5, [69])]
}

test "cutting across the lower end of a chute removes it too" {
  expect changes(rain_after(:cut, vec2(3.2, 0.6), vec2(3.8, 0.6))) == [(3, [66]), (4, [68])]
}

test "a stroke crosses the cups along it, from end to end, and none off the wall" {
  expect cups_crossed(center_of(70), center_of(67)) == [70, 69, 68, 67]
  expect cups_crossed(center_of(70), center_of(70)) == [70]
  expect cups_crossed(center_of(3), center_of(196)) == [3, 67, 132, 196]
  expect cups_crossed(vec2(-4, 0), center_of(1)) == [0, 1]
  expect cups_crossed(center_of(1990), center_of(2054)) == [1990]
  expect cups_crossed(vec2(0, -2), vec2(60, -2)).is_empty()
}

test "any stroke leaves outlets that go to different neighbors" (tool: Tool, ends: [i8; 4]) {
  layout =
    rain_after(tool, vec2(F32(ends[0]), F32(ends[1])) * 0.3, vec2(F32(ends[2]), F32(ends[3])) * 0.7)
  for (cup, outlets) in changes(layout) {
    expect outlets == neighbors(cup).filter(next => outlets.has(next))
  }
}

fn with_every_outlet() -> Layout {
  layout_text.decode(every_outlet) else panic("that's a layout")
}

fn points_along(cup: Place, next: Place) -> List<Vec2> {
  List.filled_by(21, k => scene.track(cup, next).at(F32(k) / 20))
}

// Presses the blade down and then drags it, as the page does.
fn tracks_cut(before: Layout, from: Vec2, to: Vec2) -> List<(Place, Place)> {
  var after = copy before, lost = List<(Place, Place)>()
  Tool.cut.stroke(edit after, from, from)
  Tool.cut.stroke(edit after, from, to)
  for cup, outlets in before.outlets {
    for next in outlets {
      if not after.outlets[cup].has(next) { lost.push((cup, next)) }
    }
  }

  lost
}

// These are in the corners, on each edge in odd and even rows, and in the middle.
const varied_cups: List<Place> = [0, 30, 63, 64, 127, 128, 191, 650, 714, 1984, 2010, 2047]

test "a cut takes a track wherever it crosses it, and none that's out of the blade's reach" {
  set_time_limit(2m)
  (full, cup) = (with_every_outlet(), each(varied_cups))
  var rng = random.new(cup)
  for next in neighbors(cup) {
    for point in points_along(cup, next) {
      half = direction(F32(rng.float() * 6.28)) * 0.15
      lost = tracks_cut(full, point - half * F32(rng.float()), point + half)
      expect lost.has((cup, next))
      for (from, to) in lost {
        expect points_along(from, to).any(near => (near - point).length() < blade_reach + 0.15)
      }
    }
  }
}

test "on the most crowded wall, each track can be cut by itself" {
  set_time_limit(2m)
  (full, cup) = (with_every_outlet(), each(varied_cups))
  for next in neighbors(cup) {
    expect points_along(cup, next).any(point => tracks_cut(full, point, point) == [(cup, next)])
  }
}
