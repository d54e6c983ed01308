// Which part of the scene is in the window.
import shading { Camera2d, Vec2, vec2 }
import extra/gestures { Motion }
import extra/zoomable/zoom { Extent, Zoom, point_at }
import ./scene { everything }

pub const max_zoom = 16.0

// The canvas's width and height are in CSS pixels, as a pointer's position is.
pub data Camera { width: F64 = 1.0, height: F64 = 1.0, zoom: Zoom = Zoom.new() }

// The point of the scene that's drawn at this position on the canvas.
pub fn Camera.point_under(self, x: F64, y: F64) -> Vec2 {
  (across, down) = @extents()
  share = vec2(
    F32(point_at(x, @zoom.x, @zoom.scale, across)),
    F32(point_at(y, @zoom.y, @zoom.scale, down)),
  )

  everything.top_left + everything.size() * share
}

pub fn Camera.visible(self) -> Camera2d {
  top_left = @point_under(0, 0)
  Camera2d { top_left, size: @point_under(max(@width, 1), max(@height, 1)) - top_left }
}

// A tall, narrow window would show the whole wall as a strip, so it starts closer in, by the screw.
pub fn Camera.opening_zoom(self) -> Zoom {
  if @width >= @height { return Zoom.new() }
  (_, down) = @extents()
  scale = down.frame / down.picture
  Zoom.new(scale: scale, x: 0.5 / scale)
}

pub fn Camera.zoom_after(self, motion: Motion) -> Zoom {
  (across, down) = @extents()
  var moved = @zoom
  moved.follow(motion, across, down, max_zoom)
  moved
}

// Moves the view no more than it takes to bring a point well inside it.
pub fn Camera.zoom_showing(self, point: Vec2) -> Zoom {
  shown = @visible()
  share = ((point - shown.top_left) / shown.size).to_f64()
  (x, y) = (share.x.clamp(0.2, 0.8) * @width, share.y.clamp(0.2, 0.8) * @height)
  @zoom_after(Motion { x, y, dx: x - share.x * @width, dy: y - share.y * @height })
}

// When it's zoomed all the way out, the scene just fits in the canvas.
fn Camera.extents(self) -> (Extent, Extent) {
  size = everything.size().to_f64()
  fitted = size * min(@width / size.x, @height / size.y)
  (Extent(@width, fitted.x), Extent(@height, fitted.y))
}

test "zooming keeps the point under the pointer where it is" {
  wide = Camera { width: 1420, height: 788 }
  close = Camera { ..wide, zoom: wide.zoom_after(Motion { x: 296, y: 180, scale: 4 }) }
  expect (each(wide, close).point_under(296, 180) - vec2(10, 5)).length() < 0.01
  expect (close.visible().size * 4 - wide.visible().size).length() < 0.01
}

test "any cup can be brought into view, at the same scale" (number: u16, across: u8, down: u8) {
  point = scene.center_of(number % 2048)
  start = Zoom.new(scale: each(1.0, 3.0, max_zoom), x: F64(across) / 255, y: F64(down) / 255)
  before = Camera { width: each(390.0, 1420.0), height: 600, zoom: start }
  after = Camera { ..before, zoom: before.zoom_showing(point) }
  share = (point - after.visible().top_left) / after.visible().size
  expect 0 < share.x < 1 and 0 < share.y < 1 and after.zoom.scale == start.scale
}
