// A rolling marble has a halo and a tail in its cascade's color, to set it apart from those at
// rest.
import gpu
import graphics { RenderPass }
import shading { Quad, Rgb, Vec2, saturate, smoothstep, white }
import ../motion
import ../world { World }
import ./brush { brass }
import ./washes

const radius: F32 = 0.3
const tail_ticks = 7.0

data Streak { tail: Vec2, head: Vec2, color: Rgb }

pub fn draw(edit pass: RenderPass, world: World) {
  colors =
    Map.of(world.cascades.visible, cascade => (cascade.id, washes.pigment(washes.hue_of(cascade))))
  streaks = world.machine.trips.map(trip => Streak {
    tail: motion.along(trip, world.time() - tail_ticks),
    head: world.marbles[trip.marble],
    color: colors.get(trip.cascade) else brass,
  })

  // Up close, the marbles are easy enough to follow without much help.
  opacity = 0.25 + 0.75 * smoothstep(10, 50, pass.camera.size.x)
  pass.draw_quads(
    gpu.Buffer.of(streaks),
    :alpha,
    streak => Quad.stroke(streak.tail, streak.head, radius),
    (pixel, streak) => {
      (offset, path) = (pixel.position_2d() - streak.tail, streak.head - streak.tail)
      along = saturate((offset.dot(path) + 0.001) / (path.length_squared() + 0.001))
      glow = smoothstep(radius * (0.3 + 0.7 * along), 0, (offset - path * along).length())
      streak.color.mix(white, saturate(glow * 2.5 - 0.3))
        .with_alpha(saturate(glow * 4) * (0.3 + 0.7 * along) * opacity)
    },
  )
}
