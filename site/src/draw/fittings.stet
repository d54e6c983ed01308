// The brasswork that carries marbles back to the top: the rack, the screw and the rail.
import gpu
import graphics { RenderPass }
import math { tau }
import shading {
  Quad, Rgba, Vec2, abs, cos, exp, floor, fract, modulo, sign, sin, sqrt, srgb, vec2, white,
}
import ../scene { Area, floor_y, marble_radius }
import ../way_back {
  on_rail, rack_left, rack_right, screw_foot, screw_pitch, screw_top, shelf_height,
}
import ./brush { Brush, brass, bright_brass, dark_brass, rounded_box, shadow }

const glass = srgb(0xbfe3ea)
const recess = srgb(0x17110e)
const blade_radius: F32 = 0.72

const tube = Area {
  top_left: screw_top - vec2(0.85, 0.4),
  bottom_right: screw_foot + vec2(0.85, 0.3),
}

const rail = Area { top_left: screw_top - vec2(0, 0.5), bottom_right: vec2(64.9, -0.8) }

const rack = Area {
  top_left: vec2(screw_foot.x, floor_y - 0.3),
  bottom_right: vec2(rack_right + 0.45, screw_foot.y + 0.25),
}

pub fn draw(edit pass: RenderPass, screw_phase: F32, pixel_size: F32) {
  pass.draw_quads(
    gpu.Buffer.of([rack]),
    :premultiplied,
    area => quad(area),
    (pixel, _) => rack_color(pixel.position_2d(), pixel_size),
  )
  pass.draw_quads(
    gpu.Buffer.of([rail]),
    :premultiplied,
    area => quad(area),
    (pixel, _) => rail_color(pixel.position_2d(), pixel_size),
  )
  pass.draw_quads(
    gpu.Buffer.of([tube]),
    :premultiplied,
    area => quad(area, margin: 0.5),
    (pixel, _) => screw_color(pixel.position_2d(), pixel_size, screw_phase),
  )
}

fn quad(area: Area, margin: F32 = 0) -> Quad {
  Quad.rectangle(area.center(), area.size() + 2 * margin, 0)
}

// The rack is a dark groove that winds through a brass plate.
fn rack_color(point: Vec2, pixel_size: F32) -> Rgba {
  var brush = Brush { pixel_size }
  plate = Area {
    top_left: vec2(rack_left - 0.45, floor_y + marble_radius),
    bottom_right: rack.bottom_right,
  }

  spout = Area {
    top_left: screw_foot - vec2(0, 0.2),
    bottom_right: vec2(rack_left, rack.bottom_right.y),
  }

  outline = min(rounded_box(point, plate, 0.1), rounded_box(point, spout, 0))
  brush.fill(outline, brass * 0.5)
  brush.fill(max(from_groove(point) - marble_radius, outline), recess)
  brush.color
}

fn from_groove(point: Vec2) -> F32 {
  height = screw_foot.y - point.y
  if height < 0 or (height < shelf_height / 2 and point.x < rack_left) { return abs(height) }

  // Each turn joins a pair of shelves, and the pairs on the left are one shelf higher.
  first_of_pair: F32 = if point.x < rack_left { shelf_height } else { 0 }
  above_pivot = modulo(height - first_of_pair + shelf_height / 2, 2 * shelf_height) - shelf_height
  past_end = max(max(rack_left - point.x, point.x - rack_right), 0)
  abs(vec2(past_end, above_pivot).length() - shelf_height / 2)
}

// The rail hangs from rods, and has a trapdoor over each cup of the top row.
fn rail_color(point: Vec2, pixel_size: F32) -> Rgba {
  below = point.y - on_rail(point.x).y - marble_radius - 0.05
  var brush = Brush { pixel_size }
  brush.blur(abs(below - 0.14) - 0.05, 0.2, shadow, 0.25)
  brush.fill(max(abs(modulo(point.x + 0.5, 8) - 4) - 0.025, below), brass * 0.6)
  brush.fill(abs(below) - 0.06, dark_brass)
  brush.fill(max(abs(below) - 0.035, abs(fract(point.x) - 0.5) - 0.34), brass)
  brush.color
}

// From the side, a helical blade reaches out from its shaft as far as a sine wave.
fn screw_color(point: Vec2, pixel_size: F32, phase: F32) -> Rgba {
  x = point.x - screw_foot.x
  angle = ((screw_foot.y + marble_radius + 0.03 - point.y) / screw_pitch - phase) * tau
  reach = blade_radius * sin(angle)
  slope = blade_radius * cos(angle) * tau / screw_pitch
  from_rim = (x - reach) / sqrt(1 + slope * slope)
  blade = max(from_rim * sign(reach), -x * sign(reach))
  shaft = abs(x) - 0.14
  hidden = if cos(angle) > 0 { -1 } else { -shaft }

  var brush = Brush { pixel_size }
  brush.fill(-1, recess)
  brush.fill(shaft, dark_brass.mix(bright_brass, exp(-(x + 0.04) * (x + 0.04) * 200) * 0.7))
  brush.fill(max(blade, hidden), dark_brass.mix(brass, 0.4 + cos(angle) * 0.4))
  brush.fill(
    max(abs(from_rim) - 0.028, hidden),
    dark_brass.mix(bright_brass, 0.42 + cos(angle) * 0.35),
  )
  brush.blur(abs(x + 0.55) - 0.06, 0.15, white, 0.1)
  brush.fill(0.81 - abs(x), glass, 0.35)
  brush.color = brush.color * brush.coverage(rounded_box(point, tube, 0))

  // A cap closes each end of the glass tube.
  past_end = abs(point.y - tube.center().y) - tube.size().y / 2
  cap = Area { top_left: vec2(-0.98, -0.05), bottom_right: vec2(0.98, 0.35) }
  brush.fill(
    rounded_box(vec2(x, past_end), cap, 0.1),
    dark_brass.mix(bright_brass, exp(-(x + 0.3) * (x + 0.3) * 3) * 0.7),
  )
  brush.color
}
