// Turns a value for each cup into a smooth field, so that a set of cups can be drawn as one shape.
import shading { Quad, Vec2, round }
import ../rules/grid { columns, rows }
import ../scene { Area, row_height }

// A cup's influence ends just past its neighbors, so that at its own center it outweighs all six.
const reach: F32 = 1.2

// The mean of the values of the cups near a point. Beyond the wall's edges the values are zero.
pub inline fn blend(point: Vec2, value_of: fn(i32) -> Vec2) -> Vec2 {
  nearest_row = i32(round(point.y / row_height).to_int_clamped(-2, rows + 1))
  var sum = Vec2.zero(), total_weight: F32 = 0.0001
  for row_step in [i32(-1), 0, 1] {
    row = nearest_row + row_step
    x = point.x - F32(row & 1) / 2
    nearest_column = i32(round(x).to_int_clamped(-2, columns + 1))
    for column_step in [i32(-1), 0, 1] {
      column = nearest_column + column_step
      weight = falloff(x - F32(column), point.y - F32(row) * row_height)
      total_weight += weight
      if 0 <= row < rows and 0 <= column < columns {
        sum += value_of(row * columns + column) * weight
      }
    }
  }

  sum / total_weight
}

fn falloff(x: F32, y: F32) -> F32 { max(1 - (x * x + y * y) / (reach * reach), 0).powi(2) }

// A quad that's large enough for the shape around some cups, given the bounds of their centers.
pub fn quad(bounds: Area) -> Quad { Quad.rectangle(bounds.center(), bounds.size() + 2, 0) }
