// Glass marbles, most of them in sea colors.
import gpu
import graphics { RenderPass }
import shading { Quad, Rgb, Rgba, Vec2, abs, direction, random, sin, smoothstep, srgb, vec2, white }
import ../rules/machine { marble_count }
import ../scene { marble_radius }
import ./brush { Brush, shadow, shadow_offset }

const cobalt = srgb(0x2148c4)
const teal = srgb(0x0f9aa6)
const vermilion = srgb(0xe8442a)
const amber = srgb(0xf5a614)

const shades: List<F32> = List.filled_by(marble_count, marble => random(marble))

// `shade` is from 0 to 1, and chooses the color of the glass.
data Bead { center: Vec2, shade: F32 }

pub fn draw(edit pass: RenderPass, positions: [Vec2], pixel_size: F32) {
  beads = List.filled_by(positions.size, marble => Bead {
    center: positions[marble],
    shade: shades[marble],
  })

  pass.draw_quads(
    gpu.Buffer.of(beads),
    :premultiplied,
    bead => Quad.square(bead.center, marble_radius * 2),
    (pixel, bead) => bead.color_at(pixel.position_2d(), pixel_size),
  )
}

fn Bead.glass(self) -> Rgb {
  if @shade > 0.97 { return amber }
  if @shade > 0.93 { vermilion } else { cobalt.mix(teal, @shade * @shade) }
}

fn Bead.color_at(self, point: Vec2, pixel_size: F32) -> Rgba {
  local = (point - @center) / marble_radius

  // The twist of color inside the glass turns as the marble rolls.
  turned = local.rotate(direction(@shade * 90 - @center.x * 4))
  twist = smoothstep(0.3, 0.1, abs(turned.y - sin(turned.x * 3) * 0.25) + turned.x * turned.x * 0.3)

  // Light comes through the glass, and gathers on the side away from the lamp.
  glow = smoothstep(0.9, 0, (local - vec2(0.3, 0.4)).length())
  lit = @glass().mix(white, twist * 0.14) * (0.9 + glow - smoothstep(0.6, 1, local.length()) * 0.5)

  var brush = Brush { pixel_size }
  brush.blur((point - @center - shadow_offset).length() - marble_radius, 0.1, shadow, 0.3)
  brush.fill((local.length() - 1) * marble_radius, lit)
  brush.blur(
    ((local + vec2(0.35, 0.42)).length() - 0.17) * marble_radius,
    0.025,
    white,
    0.9 - smoothstep(0.015, 0.06, pixel_size) * 0.6,
  )
  brush.color
}
