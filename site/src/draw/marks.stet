// What's marked on the board: the preview, an eddy, the stranded cups, the starting cup, and the
// tool's ring.
import gpu
import graphics { RenderPass }
import shading { Quad, Rgb, Rgba, Vec2, abs, fract, saturate, srgb, vec2, white }
import ../eddies { Eddy }
import ../hover { Outlook }
import ../rules/layout { Place }
import ../scene { Area, center_of }
import ../tools { Tool }
import ./brush { Brush, dark_brass }
import ./region

const ink = srgb(0x0e2060)
const amber = srgb(0xffab00)
const lime = srgb(0x7dff2a)
const soot = srgb(0x1c1a10)

// A region is filled with diagonal stripes of two colors, and has a line round it.
data Style { fill: Rgba, stripe: Rgba, line: Rgb }

const blueprint = Style {
  fill: ink.with_alpha(0.975),
  stripe: srgb(0x16308a).with_alpha(0.975),
  line: white,
}

const outline = Style { fill: white.with_alpha(0), stripe: white.with_alpha(0.15), line: ink }

const hazard = Style {
  fill: srgb(0xd8231d).with_alpha(0.95),
  stripe: srgb(0x8f1410).with_alpha(0.95),
  line: white,
}

pub fn draw_stranded(edit pass: RenderPass, stranded: [Bool], pixel_size: F32) {
  shade(edit pass, stranded, hazard, pixel_size)
}

// Each cup gets a ring, where the other marks are whole regions. So a preview shows through it.
pub fn draw_eddy(edit pass: RenderPass, eddy: Eddy, pixel_size: F32) {
  var centers = List<Vec2>()
  for cup, is_marked in eddy.cups {
    if is_marked { centers.push(center_of(cup)) }
  }

  pass.draw_quads(
    gpu.Buffer.of(centers),
    :premultiplied,
    center => Quad.square(center, 0.7),
    (pixel, center) => {
      from_ring = abs((pixel.position_2d() - center).length() - 0.42) - 0.055
      var brush = Brush { pixel_size }
      brush.fill(from_ring - 0.025, dark_brass)
      brush.fill(from_ring, amber)
      brush.color
    },
  )
}

pub fn draw_preview(edit pass: RenderPass, outlook: Outlook, pixel_size: F32) {
  shade(edit pass, outlook.fates.map(fate => fate != :stays), outline, pixel_size)
  shade(edit pass, outlook.fates.map(fate => fate == :tips), blueprint, pixel_size)
}

fn shade(edit pass: RenderPass, is_chosen: [Bool], style: Style, pixel_size: F32) {
  bounds = bounds_of(is_chosen) else return
  values = gpu.Buffer.of(is_chosen.map(chosen => if chosen { F32(1) } else { F32(0) }))
  pass.draw_quads(
    gpu.Buffer.of([bounds]),
    :premultiplied,
    area => region.quad(area),
    (pixel, _) => style.color_at(pixel.position_2d(), values, pixel_size),
  )
}

fn Style.color_at(self, point: Vec2, values: gpu.Buffer<F32>, pixel_size: F32) -> Rgba {
  from_edge = 0.45 - region.blend(point, cup => vec2(values.items()[cup], 0)).x
  color = @fill.mix(@stripe, saturate(abs(fract((point.x + point.y) * 1.5) - 0.5) * 12 - 2.5))
  var brush = Brush { pixel_size }
  brush.fill(from_edge, color.rgb(), color.a)
  brush.fill(abs(from_edge) - 0.015 - pixel_size * 0.8, @line)
  brush.color
}

fn bounds_of(is_chosen: [Bool]) -> Area? {
  first = center_of(try is_chosen.find(true))
  var bounds = Area { top_left: first, bottom_right: first }
  for cup, chosen in is_chosen {
    if chosen { bounds = bounds.including(center_of(cup)) }
  }

  bounds
}

// Four arrowheads point at the starting cup. Zooming in leaves them the size on the screen that
// they have with the whole wall shown. They're never smaller than with a column of 20 CSS pixels,
// so that they can be found on a small screen.
pub fn draw_start(edit pass: RenderPass, cup: Place, pixel_size: F32, css_pixel_size: F32) {
  shown = pass.camera.size / scene.everything.size()
  (center, scale) = (center_of(cup), max(css_pixel_size * 20, min(shown.x, shown.y)))

  // However small they are, their tips stay outside the cup.
  tip = max(0.72 * scale, 0.38 + 0.34 * scale)
  pass.draw_quads(
    gpu.Buffer.of([Quad.square(center, tip + 0.88 * scale)]),
    :premultiplied,
    quad => quad,
    (pixel, _) => {
      offset = (pixel.position_2d() - center).abs()
      (along, across) = ((offset.x + offset.y) * 0.707, abs(offset.x - offset.y) * 0.707)
      from_arrow = max(across * 0.87 - (along - tip) * 0.5, along - tip - 0.73 * scale)
      var brush = Brush { pixel_size }
      brush.fill(from_arrow - 0.08 * scale, soot)
      brush.fill(from_arrow, lime)
      brush.color
    },
  )
}

// The cursor is a ring round whatever the tool would act on.
pub fn draw_cursor(edit pass: RenderPass, tool: Tool, point: Vec2, pixel_size: F32) {
  (center, radius): (Vec2, F32) = match tool {
    :drop | :fill | :empty | :link | :route => (center_of(scene.cup_near(point) else return), 0.55)
    :comb => (point, tools.comb_radius)
    :cut => (point, tools.blade_reach)
  }

  pass.draw_quads(
    gpu.Buffer.of([Quad.square(center, radius + 0.6)]),
    :premultiplied,
    quad => quad,
    (pixel, _) => {
      from_ring = abs((pixel.position_2d() - center).length() - radius) - 0.015
      var brush = Brush { pixel_size }
      brush.fill(from_ring - pixel_size * 2.2, ink)
      brush.fill(from_ring - pixel_size * 0.8, white)
      brush.color
    },
  )
}
