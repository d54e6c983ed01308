// The parts that never move: a walnut cabinet in a dark room, and the paper board inside it.
import shading { Rgb, Rgba, Vec2, exp, noise, smoothstep, sqrt, srgb, vec2, white }
import ../scene { Area, board }
import ./brush { Brush, brass, rounded_box, shadow }

pub const room = srgb(0x161b22)

const walnut = srgb(0x3d2a20)
const paper = srgb(0xfaf3e3)
const cabinet = Area { top_left: vec2(-4.4, -3.7), bottom_right: vec2(65.7, 35.0) }

// `paint` is the premultiplied color that the washes have left at this point.
pub fn color_at(point: Vec2, pixel_size: F32, paint: Rgba) -> Rgb {
  var brush = Brush { pixel_size, color: room.opaque() }
  from_board = rounded_box(point, board, 0.15)
  if from_board > -0.5 {
    from_cabinet = rounded_box(point, cabinet, 0.6)
    brush.fill(from_cabinet, wood(point) * (1 + smoothstep(-0.2, 0, from_cabinet) * 0.9))
    brush.fill(from_board - 0.06, brass)
  }

  brush.fill(from_board, painted_paper(point, paint))
  brush.fill(from_board, shadow, 0.4 * exp(min(from_board, 0) * 2.5))
  brush.color.rgb()
}

fn wood(point: Vec2) -> Rgb {
  walnut * (0.7 + noise(point * vec2(0.12, 3)) * 0.4 + noise(point * vec2(0.6, 16)) * 0.2)
}

// Pigment filters the light, which keeps a thin wash colorful where a plain mix would turn it gray.
// More of it settles in the hollows of the paper.
fn painted_paper(point: Vec2, paint: Rgba) -> Rgb {
  tooth = noise(point * 11)
  density = paint.a * (1 - tooth * 0.1)
  pigment = (paint.rgb() + 0.0001) / (paint.a + 0.0001)
  paper.mix(white, sqrt(density)) * (0.97 + tooth * 0.03) * pigment.map(light => light.pow(density))
}
