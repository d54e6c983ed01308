// The rack's marbles are seen on the floor or the shelves, however many there are.
import random
import shading { Vec2 }
import test_tabs { wait }
import ../patterns { Pattern }
import ../rules/grid
import ../world { Controls, World }
import ./helpers/controls { count, counts_at_rest }
import ./helpers/opening { open_wall }
import ./helpers/pixels { color, color_by_cup, is_blue_glass, is_brass, look }

test "when nearly every marble reaches the floor at once, they're seen on the shelves"
    with test_tabs {
  set_time_limit(12m)
  tab = open_wall(is_screw_running: false, pattern: "Rain")
  for label in ["Layouts", "Ocean", "Top up"] { tab.click(label) }
  expect counts_at_rest(tab).0 == 3852
  tab.click("Undo")
  wait(8s)
  look(tab)
  expect count(tab, "marbles") == 4000 and (count(tab, "in the rack") else 0) > 3000

  // That's enough to fill the ten shelves below the floor.
  for shelf in 1..=10 {
    expect (
      shelf,
      [20.0, 20.1, 20.2, 40.0].any(x => is_blue_glass(color(tab, (x, 29.2 + F64(shelf) * 0.3)))),
    ) == (shelf, true)
  }

  // Once the last cups have stopped rocking, the bottom of each one shows.
  wait(3s)
  look(tab)
  hidden = List
    .filled_by(3 * 64, k => 29 * 64 + k)
    .filter(cup => not is_brass(color_by_cup(tab, cup, 0, 0.31)))
  expect hidden == []
}

// The floor's line of marbles is at a height of 29.2, and the lowest shelf's is at 34.
fn strays(world: World) -> List<Vec2> {
  world.machine.rack.queue
    .map(spare => world.marbles[spare.marble])
    .filter(seen => not (29.199 < seen.y < 34.001 and -3.5 < seen.x < 64.7))
}

test "whatever the builder does, each marble in the rack is seen there on every frame" {
  set_time_limit(5m)
  var rng = random.new(each(1, 2, 3)), world = World(Pattern.ocean.layout(), 1)
  for _ in 0..12 {
    cup = rng.below(2048)
    match rng.below(7) {
      0 | 1 => world.redraw(Pattern.all[rng.below(Pattern.all.size)].layout())
      2 => world.top_up()
      3 => world.empty(grid.all_cups()[cup..])
      4 => world.rewind()
      5 => world.drop(cup, handful: 20)
      else => {
        world.redraw(Pattern.ocean.layout())
        world.top_up()
        world.redraw(Pattern.rain.layout())
      }
    }

    controls = Controls { is_screw_running: rng.chance(0.5), speed: [0.25, 1.0, 3.0][rng.below(3)] }
    for _ in 0..rng.below(90) {
      expect strays(world).first() is none
      world.advance(1.0 / 60.0, controls)
    }
  }
}
