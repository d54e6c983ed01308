// Chutes are pale wooden troughs, and lifts are steel belts whose cleats point the way they run.
import gpu
import graphics { RenderPass }
import shading { Quad, Rgb, Rgba, Vec2, abs, fract, mix, smoothstep, srgb }
import ../rules/grid { Direction }
import ../rules/layout { Layout }
import ../scene { Curve }
import ../tools { Tool }
import ./brush { Brush, shadow, shadow_offset }

const maple = srgb(0xe6c996)
const steel = srgb(0xb9cdd9)
const ticks_per_cleat = 30.0

// While the layout is being redrawn, each direction has a color, so the wall reads as a map of
// flow.
pub fn are_colored_for(tool: Tool) -> Bool { tool.redraws() }

pub table signal_color(direction: Direction) -> u32 {
  :down_left  => 0xf2a65a
  :down_right => 0xe8c547
  :left       => 0xe0457b
  :right      => 0x2fb36b
  :up_left    => 0x9561e8
  :up_right   => 0x2f9be8
}

pub data Track { curve: Curve, is_lift: Bool, color: Rgb }

// The tracks stay on the GPU for as long as the layout and its coloring stay the same.
pub type Tracks { layout: Layout, is_building: Bool, buffer: gpu.Buffer<Track> }

pub fn Tracks.new(layout: Layout, is_building: Bool) -> Tracks {
  var all = List<Track>()
  for direction in Direction.all {
    signal = srgb(signal_color(direction))
    for cup, outlets in layout.outlets {
      next = grid.neighbor(cup, direction) else continue
      if not outlets.has(next) { continue }
      is_lift = grid.needs_lift(cup, next)
      color = if is_building { signal } else if is_lift { steel } else { maple }
      all.push(Track { curve: scene.track(cup, next), is_lift, color })
    }
  }

  Tracks { layout, is_building, buffer: gpu.Buffer.of(all) }
}

pub fn Tracks.update(edit self, layout: Layout, is_building: Bool) {
  if is_building != @is_building or layout != @layout { self = Tracks(layout, is_building) }
}

pub fn Tracks.draw(self, edit pass: RenderPass, time: F64, pixel_size: F32) {
  belt_phase = F32(time / ticks_per_cleat % 1.0)

  // From far away the tracks would hide the washes, so they give way unless they're being redrawn.
  opacity: F32 = if @is_building { 1 } else { 1 - smoothstep(25, 65, pass.camera.size.x) * 0.3 }
  pass.draw_quads(
    @buffer,
    :premultiplied,
    track => Quad.stroke(track.curve.from, track.curve.to, 0.22),
    (pixel, track) => track.color_at(pixel.position_2d(), pixel_size, belt_phase) * opacity,
  )
}

fn Track.color_at(self, point: Vec2, pixel_size: F32, belt_phase: F32) -> Rgba {
  along = @curve.nearest(point)
  offset = point - @curve.at(along)
  across = offset.length()

  // A chute narrows toward its spout.
  half_width: F32 = if @is_lift { 0.04 } else { mix(0.062, 0.036, along) }
  edge = @color * @color * 0.55
  var brush = Brush { pixel_size }
  brush.blur((offset - shadow_offset * 0.6).length() - half_width, 0.07, shadow, 0.12)
  brush.fill(across - half_width, edge)
  brush.fill(across - half_width + 0.013, @color)
  if @is_lift {
    // From far away the cleats would only shimmer, so they fade out.
    cleat = (abs(fract(along * 5 + across * 9 - belt_phase) - 0.5) - 0.16) * 0.12
    brush.fill(max(cleat, across - half_width), edge, smoothstep(0.045, 0.02, pixel_size))
  }

  brush.color
}
