// Where everything is. The unit is the width of one column of cups, and y runs down.
import shading { Vec2, saturate, sign, vec2 }
import ./rules/grid
import ./rules/layout { Place }

pub const row_height: F32 = 0.9
pub const cup_radius: F32 = 0.31
pub const marble_radius: F32 = 0.125

// A marble that's rolling along the floor has its center at this height.
pub const floor_y: F32 = 29.2

pub data Area { top_left: Vec2, bottom_right: Vec2 }

pub const everything = Area { top_left: vec2(-4.8, -4.0), bottom_right: vec2(66.2, 35.4) }

// The paper board that the cups are mounted on.
pub const board = Area { top_left: vec2(-1.4, -3.0), bottom_right: vec2(64.9, 29.33) }

pub fn Area.size(self) -> Vec2 { @bottom_right - @top_left }
pub fn Area.center(self) -> Vec2 { (@top_left + @bottom_right) / 2 }

pub fn Area.including(self, point: Vec2) -> Area {
  Area { top_left: @top_left.min(point), bottom_right: @bottom_right.max(point) }
}

// The middle of a cup's mouth, which is also where it pivots.
pub fn center_of(place: Place) -> Vec2 {
  row = grid.row_of(place)
  vec2(F32(grid.column_of(place)) + F32(row % 2) / 2, F32(row) * row_height)
}

// The cup or the spot on the floor that's nearest to a point, unless the point is off the wall.
pub fn place_near(point: Vec2) -> Place? {
  row = (point.y / row_height - 0.1).round().to_int_clamped(-1, grid.rows + 1)
  column = (point.x - F32(row % 2) / 2).round().to_int_clamped(-1, grid.columns)
  if 0 <= row <= grid.rows and 0 <= column < grid.columns {
    grid.place_at(column, row)
  } else {
    none
  }
}

pub fn cup_near(point: Vec2) -> Place? {
  place = try place_near(point)
  if place < grid.cup_count { place } else { none }
}

test "any part of a cup finds that cup, and the floor and the cabinet find none" {
  offset = each(vec2(-0.3, 0), vec2(0.3, 0), vec2(0, 0.3))
  for cup in 0..grid.cup_count { expect cup_near(center_of(cup) + offset) == cup }
  expect cup_near(each(vec2(5, floor_y), vec2(-2, 5), vec2(65, 5), vec2(5, -1))) is none
}

// A quadratic Bézier curve, which is pulled toward its `bend`.
pub data Curve { from: Vec2, bend: Vec2, to: Vec2 }

pub fn Curve.at(self, t: F32) -> Vec2 { @from.mix(@bend, t).mix(@bend.mix(@to, t), t) }

// The t at which the curve comes nearest to the point. Two refinements do for gentle curves.
pub fn Curve.nearest(self, point: Vec2) -> F32 {
  chord = @to - @from
  var t = saturate((point - @from).dot(chord) / chord.length_squared())
  for _ in 0..2 {
    tangent = (@bend - @from).mix(@to - @bend, t) * 2
    t = saturate(t + (point - @at(t)).dot(tangent) / tangent.length_squared())
  }

  t
}

// The line of the chute or lift from a cup to a neighbor. A lift keeps clear of the chute that may
// run the other way.
pub fn track(cup: Place, next: Place) -> Curve {
  (from, to) = (center_of(cup), center_of(next))
  side = vec2(sign(to.x - from.x), 1)
  lip = from + vec2(cup_radius, 0) * side
  if to.y > from.y {
    Curve { from: lip, bend: from + vec2(0.56, 0.16) * side, to: to + vec2(0, -0.16) }
  } else if to.y < from.y {
    Curve { from: lip, bend: from + vec2(0.36, -0.3) * side, to: to + vec2(-0.09, 0.3) * side }
  } else {
    Curve { from: lip, bend: from + vec2(0.52, -0.3) * side, to: to + vec2(-0.16, -0.24) * side }
  }
}
