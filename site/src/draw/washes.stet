// Each cascade paints a watercolor wash over the cups that it tips.
import gpu
import graphics { RenderPass }
import shading { Rgb, Rgba, Vec2, exp, fract, noise, saturate, sin, smoothstep, srgb, vec2 }
import ../cascades { Cascade }
import ./region

const rose = srgb(0xf0508c)
const coral = srgb(0xff7a4a)
const marigold = srgb(0xffc233)
const leaf = srgb(0x6fcf70)
const lagoon = srgb(0x42b7cc)
const cornflower = srgb(0x5f8cf5)
const violet = srgb(0xa868e8)

// Goes once round the paint box as the hue goes from 0 to 1.
pub fn pigment(hue: F32) -> Rgb {
  at = fract(hue) * 7
  rose
    .mix(coral, saturate(at))
    .mix(marigold, saturate(at - 1))
    .mix(leaf, saturate(at - 2))
    .mix(lagoon, saturate(at - 3))
    .mix(cornflower, saturate(at - 4))
    .mix(violet, saturate(at - 5))
    .mix(rose, saturate(at - 6))
}

// The hues drift round the box in five minutes. Washes of about the same age are then neighbors in
// it, and mix without turning gray.
pub fn hue_of(cascade: Cascade) -> F32 {
  F32(cascade.started_at % 18_000) / 18_000 + F32(cascade.id * 8 % 13) / 13 * 0.36 + 0.78
}

pub fn draw(edit pass: RenderPass, cascades: [Cascade], time: F64) {
  for cascade in cascades {
    reached_after = gpu.Buffer.of(cascade.reached_after)
    wash = Wash {
      hue: hue_of(cascade),
      age: F32(time - F64(cascade.started_at)),
      strength: cascade.strength,
    }

    pass.draw_quads(
      gpu.Buffer.of([cascade.bounds]),
      :alpha,
      bounds => region.quad(bounds),
      (pixel, _) => wash.color_at(pixel.position_2d(), reached_after),
    )
  }
}

// `age` is in ticks.
data Wash { hue: F32, age: F32, strength: F32 }

fn Wash.color_at(self, point: Vec2, reached_after: gpu.Buffer<F32>) -> Rgba? {
  grain = point + @hue * 300
  bleed = vec2(noise(grain * 1.3), noise(grain * 1.3 + 40)) - 0.5
  field = region.blend(point + bleed * 0.45, cup => {
    ticks = reached_after.items()[cup]
    if ticks < 0 { Vec2.zero() } else { vec2(1, ticks) * saturate((@age - ticks) / 16 + 0.3) }
  })

  wetness = field.x
  if wetness < 0.33 { return none }
  arrival = field.y / wetness

  // Pigment gathers at the rim, and leaves faint tide lines where the cascade's front once stood.
  rim = smoothstep(0.8, 0.4, wetness)
  tide = sin(arrival * 0.11) * 0.04
  blotches = (noise(grain * 0.22) - 0.5) * 0.16
  fresh = exp(min(arrival - @age, 0) / 70)
  opacity = saturate(0.36 + rim * 0.4 + tide + blotches + fresh * 0.5)
  pigment(@hue + sin(arrival * 0.004) * 0.09)
    .with_alpha(opacity * smoothstep(0.33, 0.45, wetness) * @strength)
}
