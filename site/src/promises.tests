import ./patterns { Pattern }
import ./rules/riding_up { a_marble_rides_back_up }

// A story whose conditions could never be met would be proved, and mean nothing.
test "a real wall can play each story" {
  set_time_limit(2m)
  var world = World(Pattern.terraces.layout(), 1)
  stopped = Controls { is_screw_running: false }
  a_preview_finishes(edit world, 409, stopped)
  expect an_estimate_is_called_one(edit world, 409, stopped).outlook?.tips == 158
  for controls in [stopped, Controls { ..stopped, handful: 20 }] {
    _ = the_preview_comes_true(world, 409, controls, [30.0])
    _ = a_rewound_run_repeats(world, 409, controls, [30.0], [30.0])
    var rewound = copy world
    one_rewind_takes_a_handful_back(edit rewound, 409, controls, [1.0])
    expect rewound.machine.tally.load == world.machine.tally.load
  }

  expect topping_up_tips_nothing(world, stopped, [1.0])

  world.drop(409)
  var machine = copy world.machine
  a_cascade_ends(edit machine)
  expect machine.tally.tips.count(count => count > 0) == 158
  expect a_marble_rides_back_up(machine, machine.rack.queue[5].marble, List.filled(60, some(0)))
}
