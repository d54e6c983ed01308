// Draws the world, from back to front.
import browser
import gpu
import graphics { Frame }
import shading { Camera2d }
import ../rules/layout { Layout }
import ../world { World }
import ./cabinet
import ./cups
import ./fittings
import ./marbles
import ./tracks { Track }

// The tracks stay on the GPU until the layout changes.
pub type Painter { layout: Layout, tracks: gpu.Buffer<Track> }

pub fn Painter.new(layout: Layout) -> Painter {
  Painter { layout, tracks: gpu.Buffer.of(tracks.of(layout)) }
}

pub fn Painter.draw(edit self, canvas: HTMLCanvasElement, camera: Camera2d, world: World) {
  if world.machine.tally.layout != @layout { self = Painter(world.machine.tally.layout) }

  frame = Frame.new(canvas)
  pixel_size = camera.size.y / F32(frame.height)
  frame.render_to_screen(cabinet.room, (edit pass) => {
    pass.camera = camera
    pass.fill(pixel => cabinet.color_at(pixel.position_2d(), pixel_size))
    fittings.draw(edit pass, F32(world.screw_phase), pixel_size)
    tracks.draw(edit pass, @tracks, F32(world.time() / 30.0 % 1.0), pixel_size)
    cups.draw(edit pass, world, pixel_size)
    marbles.draw(edit pass, world.marbles, pixel_size)
  })
}
