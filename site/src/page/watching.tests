import ../patterns { Pattern }

test "a watch ends when its drop is forgotten, though another cascade then has its number" {
  var world = World(Pattern.rain.layout(), 1)
  watched = Watch { marble: world.drop(30)[0], drops: 1 }
  expect watched.goes_on(world, 30) and not watched.goes_on(world, each(some(31), none))

  match each("rewind", "open", "start over") {
    "rewind" => world.rewind()
    "open" => world.open(world.arrangement())
    else => world = World(Pattern.rain.layout(), 1)
  }

  world.top_up()
  expect world.machine.trips.any(trip => trip.cascade == watched.marble.cascade)
  expect not watched.goes_on(world, 30)
}
