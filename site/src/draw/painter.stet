// Draws the world, from back to front.
import browser
import gpu
import graphics { Frame, Texture }
import shading { Camera2d, transparent }
import ../rules/layout { Layout, Place }
import ../world { World }
import ./cabinet
import ./cups
import ./fittings
import ./marbles
import ./marks
import ./streaks
import ./tracks { Track }
import ./washes

// The tracks stay on the GPU until the layout changes.
pub type Painter { layout: Layout, tracks: gpu.Buffer<Track> }

pub fn Painter.new(layout: Layout) -> Painter {
  Painter { layout, tracks: gpu.Buffer.of(tracks.of(layout)) }
}

pub fn Painter.draw(
  edit self,
  canvas: HTMLCanvasElement,
  camera: Camera2d,
  world: World,
  pointed_cup: Place?,
) {
  if world.machine.tally.layout != @layout { self = Painter(world.machine.tally.layout) }

  var frame = Frame.new(canvas)
  paint = paint_washes(edit frame, camera, world)
  pixel_size = camera.size.y / F32(frame.height)
  frame.render_to_screen(cabinet.room, (edit pass) => {
    pass.camera = camera
    pass.fill(
      pixel => cabinet.color_at(pixel.position_2d(), pixel_size, pixel.sample(paint, pixel.uv))
    )
    if world.hover.outlook is some(outlook) { marks.draw_preview(edit pass, outlook, pixel_size) }
    marks.draw_stranded(edit pass, world.machine.stranded, pixel_size)
    fittings.draw(edit pass, F32(world.screw_phase), pixel_size)
    tracks.draw(edit pass, @tracks, F32(world.time() / 30.0 % 1.0), pixel_size)
    cups.draw(edit pass, world, pixel_size)
    streaks.draw(edit pass, world)
    marbles.draw(edit pass, world.marbles, pixel_size)
    if pointed_cup is some(cup) { marks.draw_ring(edit pass, cup, pixel_size) }
  })
}

// Washes are soft and may lie many deep, so a large screen gets them at less than its full size.
fn paint_washes(edit frame: Frame, camera: Camera2d, world: World) -> Texture {
  shrink = max(frame.width, frame.height).ceil_div(1500)
  (width, height) = (frame.width.ceil_div(shrink), frame.height.ceil_div(shrink))
  frame.render_to_texture(width, height, transparent, (edit pass) => {
    pass.camera = camera
    washes.draw(edit pass, world.cascades.visible, world.time())
  })
}
