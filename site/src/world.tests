import ./patterns { Pattern }

fn marbles_given(world: World) -> Int { world.machine.tally.given.sum() }

test "the screw brings marbles at its rate, and none while it's stopped" {
  var world = World(Pattern.rain.layout(), 1)
  before = marbles_given(world)
  world.advance(2.0, Controls { screw_rate: 3.0, speed: 2.0 })
  expect marbles_given(world) == before + 12
  world.advance(2.0, Controls { is_screw_running: false })
  expect marbles_given(world) == before + 12 and world.machine.now == 360
}

test "the marbles that reach the floor in the first half minute all ride back to the top row" {
  set_time_limit(5m)
  var world = World(each(Pattern.rain, Pattern.terraces).layout(), 3), fallen = Set<Size>()
  while world.machine.now < 1800 or not fallen.is_empty() {
    // No trip is as short as these ten ticks, so none is missed.
    world.advance(1.0 / 6.0, Controls { screw_rate: 8.0 })
    for trip in world.machine.trips {
      if trip.to >= 2048 and trip.start < 1800 { fallen.add(trip.marble) }
      if trip.from == :screw and trip.to < 64 { fallen.swap_remove(trip.marble) }
    }

    expect world.machine.now < 36_000
  }

  // Some did fall, and took over two minutes to roll down the rack.
  expect world.machine.now > 8000
}

// The screw is stopped in mid-run, so some of these begin with other cascades still going.
test "with the screw stopped, exactly the previewed cups tip" {
  set_time_limit(2m)
  var world = World(each(Pattern.all).layout(), 2)
  world.advance(each(0.0, 6.0), Controls {})
  stopped = Controls { is_screw_running: false }
  tally = copy world.machine.tally
  cup = List
      .filled_by(200, k => 400 + k)
      .first_where(k => tally.load[k] + 1 == tally.layout.outlets[k].size)
    else panic("some cup is nearly full")
  while world.hover.outlook?.is_complete != true { world.preview(cup, stopped) }
  fates = copy (world.hover.outlook?.fates else panic("there is a preview"))

  dropped_at = world.machine.now
  world.drop(cup)
  while not world.machine.is_at_rest() { world.advance(1.0, stopped) }
  expect world.tipped_at.map(tick => (tick else 0) > dropped_at)
    == fates.map(fate => fate != :stays)
  expect fates[cup] != :stays
}

test "a stopped screw's preview counts a marble that's still falling, and a running one's doesn't" {
  var world = World(Pattern.rain.layout(), 1)
  cup = 1 + (world.machine.tally.load[1..].find(0) else panic("some cup is empty"))
  world.drop(cup)
  for is_screw_running in [true, false, true] {
    world.preview(cup, Controls { is_screw_running })
    expect world.hover.outlook is some(shown) and (shown.fates[cup] == :stays) == is_screw_running
  }
}

test "a preview is of as much of the handful as the rack has, or of one marble if it has none" {
  set_time_limit(2m)
  (spares, previewed, tipped) = each((0, 1, 0), (1, 1, 0), (3, 3, 1), (5, 5, 4), (6, 5, 4))

  // All the other marbles are in a cup on the bottom row, where they tip no other.
  var counts = List.filled(2048, Size(0)), world = World(Pattern.rain.layout(), 1)
  counts[2000] = 4000 - spares
  world.open(Arrangement.checked(counts, none) else panic("there are marbles enough"))
  world.preview(30, Controls { is_screw_running: each(true, false), handful: 5 })
  shown = world.hover.outlook else panic("there is a preview")
  expect shown.marbles == previewed and shown.fates.count(fate => fate == :tips) == tipped
}

test "topping up tips nothing, and then one marble tips the whole triangle below it" {
  set_time_limit(2m)
  var world = World(Pattern.rain.layout(), 1)
  stopped = Controls { is_screw_running: false }
  world.top_up()
  world.advance(1.0, stopped)
  expect world.machine.is_at_rest() and world.cascades.largest == 0
  world.drop(30)
  world.advance(10.0, stopped)
  expect world.cascades.largest == 32 * 33 / 2
}

test "topping up leaves some marbles for the screw" {
  set_time_limit(2m)
  var world = World(Pattern.ocean.layout(), 1)
  expect world.top_up() == 156 and world.machine.rack.queue.size == 100
}

test "with fewer marbles in the rack than it keeps, topping up counts only the cups that have room" {
  set_time_limit(2m)
  var world = World(Pattern.ocean.layout(), 1)
  world.top_up()
  world.drop(0)
  expect world.top_up() == 156 and world.machine.rack.queue.size == 99
}

test "topping up counts the marbles that are still falling, so a second press adds none" {
  var world = World(Pattern.rain.layout(), 1)
  world.top_up()
  falling = world.machine.trips.size
  world.top_up()
  expect falling > 0 and world.machine.trips.size == falling
}

test "filling goes by the order of the cups that it's given, and names those that it leaves short" {
  set_time_limit(2m)
  var world = World(Pattern.ocean.layout(), 1)
  world.top_up()

  // Each of these cups has three outlets, and the first three hold two marbles each.
  world.advance(1.0, Controls { is_screw_running: false })
  world.empty([70, 71, 72])
  world.drop(70)
  expect world.fill([72, 72, 71]).is_empty()
  world.empty([73])
  expect world.fill([73, 70]).is_empty() and world.machine.rack.queue.size == 100
  world.empty([74])
  world.drop(70)
  expect world.fill([71, 74]) == [74]
  expect world.machine.tally.load[70..76] == [3, 2, 2, 2, 1, 2]
}
