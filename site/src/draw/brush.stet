// What the shaders share. A shape is given by a pixel's distance from its edge, which is negative
// inside it.
import shading { Rgb, Rgba, Vec2, saturate, srgb, transparent, vec2 }
import ../scene { Area }

pub const brass = srgb(0xc9953c)
pub const bright_brass = srgb(0xffe2a0)
pub const dark_brass = srgb(0x5e3d14)
pub const shadow = srgb(0x2a1c14)

// The light comes from the upper left, so a thing's shadow falls this far from it.
pub const shadow_offset = vec2(0.035, 0.06)

// Paints shapes on one pixel, from back to front. `color` is premultiplied.
pub data Brush { pixel_size: F32, color: Rgba = transparent }

// How much of the pixel a shape covers.
pub fn Brush.coverage(self, distance: F32) -> F32 { saturate(0.5 - distance / @pixel_size) }

pub fn Brush.fill(edit self, distance: F32, color: Rgb, opacity: F32 = 1) {
  @color = @color.mix(color.opaque(), @coverage(distance) * opacity)
}

// Paints a shape whose edge fades over the given width.
pub fn Brush.blur(edit self, distance: F32, width: F32, color: Rgb, opacity: F32) {
  @fill(distance * @pixel_size / max(width, @pixel_size), color, opacity)
}

pub fn rounded_box(point: Vec2, area: Area, radius: F32) -> F32 {
  beyond = (point - area.center()).abs() - area.size() / 2 + radius
  beyond.max(Vec2.zero()).length() + min(max(beyond.x, beyond.y), 0) - radius
}
