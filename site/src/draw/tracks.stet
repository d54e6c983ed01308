// Chutes are pale wooden troughs, and lifts are steel belts whose cleats point the way they run.
import gpu
import graphics { RenderPass }
import shading { Quad, Rgba, Vec2, abs, fract, mix, smoothstep, srgb }
import ../rules/grid
import ../rules/layout { Layout }
import ../scene { Curve }
import ./brush { Brush, shadow, shadow_offset }

const maple = srgb(0xe6c996)
const maple_edge = srgb(0xa9824e)
const belt = srgb(0xc3d0d6)
const steel = srgb(0x6c8799)

pub data Track { curve: Curve, is_lift: Bool }

pub fn of(layout: Layout) -> List<Track> {
  var tracks = List<Track>()
  for cup, outlets in layout.outlets {
    for next in outlets {
      tracks.push(Track { curve: scene.track(cup, next), is_lift: grid.needs_lift(cup, next) })
    }
  }

  tracks
}

// `belt_phase` goes from 0 to 1 as a belt moves on by one cleat.
pub fn draw(edit pass: RenderPass, tracks: gpu.Buffer<Track>, belt_phase: F32, pixel_size: F32) {
  pass.draw_quads(
    tracks,
    :premultiplied,
    track => Quad.stroke(track.curve.from, track.curve.to, 0.26),
    (pixel, track) => track.color_at(pixel.position_2d(), pixel_size, belt_phase),
  )
}

fn Track.color_at(self, point: Vec2, pixel_size: F32, belt_phase: F32) -> Rgba {
  along = @curve.nearest(point)
  offset = point - @curve.at(along)
  across = offset.length()

  // A chute narrows toward its spout.
  half_width: F32 = if @is_lift { 0.036 } else { mix(0.062, 0.036, along) }
  var brush = Brush { pixel_size }
  brush.blur((offset - shadow_offset * 0.6).length() - half_width, 0.07, shadow, 0.12)
  brush.fill(across - half_width, if @is_lift { steel } else { maple_edge })
  brush.fill(across - half_width + 0.013, if @is_lift { belt } else { maple })
  if @is_lift {
    // From far away the cleats would only shimmer, so they fade out.
    cleat = (abs(fract(along * 5 + across * 9 - belt_phase) - 0.5) - 0.16) * 0.12
    brush.fill(max(cleat, across - half_width), steel, smoothstep(0.045, 0.02, pixel_size))
  }

  brush.color
}
