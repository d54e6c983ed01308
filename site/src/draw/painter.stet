// Draws the world, from back to front.
import browser
import graphics { Frame, Texture }
import shading { Camera2d, Vec2, transparent }
import ../eddies { Eddy }
import ../tools { Tool }
import ../world { World }
import ./cabinet
import ./cups
import ./fittings
import ./marbles
import ./marks
import ./streaks
import ./tracks { Tracks }
import ./washes

// The tool in hand, and the point of the scene that it's over.
pub data Hand { tool: Tool, point: Vec2? }

pub type Painter { tracks: Tracks }

pub fn Painter.new(world: World) -> Painter {
  Painter { tracks: Tracks(world.machine.tally.layout, false) }
}

pub fn Painter.draw(
  edit self,
  canvas: HTMLCanvasElement,
  camera: Camera2d,
  world: World,
  eddy: Eddy?,
  hand: Hand,
) {
  @tracks.update(world.machine.tally.layout, tracks.are_colored_for(hand.tool))

  var frame = Frame.new(canvas)
  paint = paint_washes(edit frame, camera, world)
  pixel_size = camera.size.y / F32(frame.height)
  css_pixel_size = camera.size.y / F32(max(canvas.client_height, 1))
  frame.render_to_screen(cabinet.room, (edit pass) => {
    pass.camera = camera
    pass.fill(
      pixel => cabinet.color_at(pixel.position_2d(), pixel_size, pixel.sample(paint, pixel.uv))
    )
    if world.hover.outlook is some(outlook) { marks.draw_preview(edit pass, outlook, pixel_size) }
    if eddy is some(found) { marks.draw_eddy(edit pass, found, pixel_size) }
    marks.draw_stranded(edit pass, world.machine.stranded, pixel_size)
    fittings.draw(edit pass, F32(world.screw_phase), pixel_size)
    @tracks.draw(edit pass, world.time(), pixel_size)
    cups.draw(edit pass, world, pixel_size)
    streaks.draw(edit pass, world)
    marbles.draw(edit pass, world.marbles, pixel_size)
    if hand.point is some(point) { marks.draw_cursor(edit pass, hand.tool, point, pixel_size) }
    if world.start is some(cup) { marks.draw_start(edit pass, cup, pixel_size, css_pixel_size) }
  })
}

// Washes are soft and may lie many deep, so a large screen gets them at less than its full size.
fn paint_washes(edit frame: Frame, camera: Camera2d, world: World) -> Texture {
  shrink = max(frame.width, frame.height).ceil_div(1500)
  (width, height) = (frame.width.ceil_div(shrink), frame.height.ceil_div(shrink))
  frame.render_to_texture(width, height, transparent, (edit pass) => {
    pass.camera = camera
    washes.draw(edit pass, world.cascades.visible, world.time())
  })
}
