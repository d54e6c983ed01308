import ./patterns { Pattern }

fn marbles_given(world: World) -> Int { world.machine.tally.given.sum() }

test "the screw brings marbles at its rate, and none while it's stopped" {
  var world = World(Pattern.rain.layout(), 1)
  before = marbles_given(world)
  world.advance(2.0, Controls { screw_rate: 3.0, speed: 2.0 })
  expect marbles_given(world) == before + 12
  world.advance(2.0, Controls { is_screw_running: false })
  expect marbles_given(world) == before + 12 and world.machine.now == 360
}
