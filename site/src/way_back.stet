// The way from the floor back to the top of the wall: down the rack, up the screw, along the rail.
import math { pi }
import shading { Vec2, cos, floor, modulo, saturate, sin, vec2 }
import ./rules/machine { screw_pockets }
import ./rules/rack { shelf_count, shelf_length }
import ./scene { floor_y, marble_radius }

pub const shelf_height: F32 = 0.3
pub const rack_left: F32 = -1.0
pub const rack_right: F32 = 64.5

pub const screw_foot = vec2(-2.9, floor_y + F32(shelf_count) * shelf_height)
pub const screw_top = vec2(-2.9, -2.5)
pub const screw_pitch: F32 = (screw_foot.y - screw_top.y) / F32(screw_pockets)

// The lowest shelf runs on past the rack's end to the screw, which is at this negative distance.
pub const screw_distance: F32 = (screw_foot.x - rack_left) / (2 * marble_radius)

// The point that's this many marbles up the rack's track. Each shelf ends in a half turn.
pub fn on_rack(distance: F32) -> Vec2 {
  shelf = max(floor(distance / F32(shelf_length)), 0)
  along = (distance - shelf * F32(shelf_length)) * 2 * marble_radius
  straight = rack_right - rack_left
  turn = saturate((along - straight) / (4 * marble_radius)) * pi
  across = min(along, straight) + sin(turn) * shelf_height / 2
  x = if modulo(shelf, 2) < 0.5 { rack_left + across } else { rack_right - across }
  vec2(x, screw_foot.y - (shelf + (1 - cos(turn)) / 2) * shelf_height)
}

pub fn on_screw(turns: F32) -> Vec2 { screw_foot - vec2(0, turns * screw_pitch) }

pub fn on_rail(x: F32) -> Vec2 { vec2(x, screw_top.y + (x - screw_top.x) * 0.018) }

test "the way back has no gaps" {
  expect (on_rack(screw_distance) - on_screw(0)).length() < 0.01
  expect (on_screw(F32(screw_pockets)) - on_rail(screw_top.x)).length() < 0.01
  for distance in 0..4400 {
    expect (on_rack(F32(distance + 1)) - on_rack(F32(distance))).length() < 0.26
  }
}
