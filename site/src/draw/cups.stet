// Each cup is a brass bowl on a pivot, which is cut away to show the marbles in it.
import gpu
import graphics { RenderPass }
import shading { Quad, Rgba, Vec2, abs, direction, exp, sign, sin, smoothstep, srgb, vec2 }
import ../rules/grid
import ../rules/layout { Place }
import ../rules/preview { Fate }
import ../scene { cup_radius }
import ../world { World }
import ./brush { Brush, brass, bright_brass, dark_brass, shadow, shadow_offset }

const enamel = srgb(0xfffdf6)
const gold = srgb(0xffd21f)
const pale_gold = srgb(0xffeb99)
const half_thickness: F32 = 0.034

data Bowl { center: Vec2, tilt: F32, lining: Rgba }

pub fn draw(edit pass: RenderPass, world: World, pixel_size: F32) {
  bowls = List.filled_by(grid.cup_count, cup => Bowl {
    center: scene.center_of(cup),
    tilt: tilt(world, cup),
    lining: lining(world, cup),
  })

  pass.draw_quads(
    gpu.Buffer.of(bowls),
    :premultiplied,
    bowl => Quad.square(bowl.center, 0.5),
    (pixel, bowl) => bowl.color_at(pixel.position_2d(), pixel_size),
  )
}

fn lining(world: World, cup: Place) -> Rgba {
  fate = if world.hover.outlook is some(outlook) { outlook.fates[cup] } else { Fate.stays }
  match fate {
    :stays => enamel.with_alpha(0.6)
    :tips => gold.opaque()
    :tips_anyway => pale_gold.opaque()
  }
}

// A cup that has tipped swings toward its first outlet, and then rocks to a stop.
fn tilt(world: World, cup: Place) -> F32 {
  tipped_at = world.tipped_at[cup] else return 0
  ticks = F32(world.time() - F64(tipped_at))
  if ticks > 100 { return 0 }
  outlet = world.machine.tally.layout.outlets[cup].first() else return 0
  side = sign(scene.center_of(outlet).x - scene.center_of(cup).x)
  side * 1.9 * sin(ticks * 0.22) * exp(-ticks * 0.06)
}

fn Bowl.color_at(self, point: Vec2, pixel_size: F32) -> Rgba {
  upright = direction(-@tilt)
  local = (point - @center).rotate(upright)
  wall = from_wall(local)

  var brush = Brush { pixel_size }
  brush.blur(from_inside(local - shadow_offset.rotate(upright)) - half_thickness, 0.1, shadow, 0.2)
  brush.fill(
    from_inside(local),
    @lining.rgb() * (1 - smoothstep(0.15, 0.4, local.length()) * 0.3),
    @lining.a,
  )
  brush.fill(local.length() - 0.028, brass)
  brush.fill(wall, dark_brass)
  brush.fill(wall + 0.012, brass.mix(bright_brass, smoothstep(0.1, -0.4, local.x)), 0.75)
  brush.color
}

fn from_inside(local: Vec2) -> F32 { max(local.length() - cup_radius, -local.y) }

// The wall is half a ring, with a bead on each lip.
fn from_wall(local: Vec2) -> F32 {
  ring = max(abs(local.length() - cup_radius) - half_thickness, -local.y)
  min(ring, vec2(abs(local.x) - cup_radius, local.y).length() - half_thickness * 1.4)
}
