// A rewind has to put back just what the drop spent.
import ./arrangement { Arrangement }
import ./drawing { Drawing }
import ./motion
import ./patterns { Pattern }
import ./report { Report }
import ./rules/grid { place_at }
import ./rules/layout { Place }
import ./tests/helpers/walls { every_outlet }
import ./world { Controls, World }

const stopped = Controls { is_screw_running: false }

// Lets the wall come to rest, and returns how often each cup tipped.
fn settle(edit world: World) -> List<Int> {
  var tips = List.filled(2048, 0)
  while not world.machine.is_at_rest() {
    for tip in world.advance(1.0, stopped) { tips[tip.cup] += 1 }
  }

  tips
}

fn tipped(tips: [Int]) -> Int { tips.count(count => count > 0) }

// The marbles in the cups, rolling, in the rack and on the screw.
fn counts(world: World) -> (Int, Int, Int, Int) {
  report = Report.of(world)
  (report.in_cups, report.rolling, report.in_rack, report.on_screw)
}

const lake_cup = place_at(30, 8)

fn topped_up_lakes() -> World {
  var world = World(Pattern.lakes.layout(), 1)
  world.top_up()
  _ = settle(edit world)
  world
}

test "a rewind in mid-cascade puts the marbles back, and the same drop tips each cup as often" {
  set_time_limit(5m)
  var world = topped_up_lakes(), first_try = topped_up_lakes()
  first_try.drop(lake_cup)
  expect counts(world) == (3666, 0, 286, 48) and world.start is none

  world.drop(lake_cup)
  world.advance(3.0, Controls {})
  largest = world.cascades.largest
  world.rewind()
  expect counts(world) == (3666, 0, 286, 48) and world.start == lake_cup
  expect world.cascades.visible.is_empty() and world.cascades.largest == largest
  expect world.tipped_at.all(tick => tick is none) and not world.can_rewind()

  world.drop(lake_cup)
  tips = settle(edit world)
  expect tips == settle(edit first_try) and tipped(tips) == 698 and counts(world).0 == 3309
}

test "a handful has one wash, and one rewind takes all of it back, even while it's falling" {
  set_time_limit(5m)
  var world = topped_up_lakes()
  world.drop(lake_cup, handful: 20)
  expect counts(world) == (3666, 20, 266, 48)
  world.advance(each(0.0, 3.0), stopped)
  world.rewind()
  expect counts(world) == (3666, 0, 286, 48) and world.start == lake_cup and not world.can_rewind()

  world.drop(lake_cup, handful: 20)
  expect tipped(settle(edit world)) == 698 and counts(world) == (3256, 0, 696, 48)
  expect world.cascades.visible.map(wash => wash.size) == [698]
}

test "a rewind refills the rack from the screw, so a handful that was cut short may then be whole" {
  set_time_limit(2m)
  var world = World(Drawing.read(every_outlet)?.layout else panic("that's a layout"), 1)

  // These cups have six outlets, so five marbles each tip nothing.
  world.empty(grid.all_cups())
  var cups = grid.all_cups().filter(cup => world.machine.tally.layout.outlets[cup].size == 6)
  while world.machine.rack.queue.size > 5 and cups.pop() is some(cup) {
    world.drop(cup, handful: 5)
  }

  _ = settle(edit world)
  expect counts(world) == (3950, 0, 2, 48) and world.drop(lake_cup, handful: 5).size == 2
  world.rewind()
  expect counts(world) == (3950, 0, 50, 0) and world.drop(lake_cup, handful: 5).size == 5
}

fn cut(edit world: World, cup: Place, chutes: Int) {
  var layout = copy world.machine.tally.layout
  layout.outlets[cup] = layout.outlets[cup][chutes..]
  world.redraw(layout)
}

test "a rewind keeps the layout as it's now drawn, whether a cup is then full or red" {
  set_time_limit(5m)
  var world = topped_up_lakes()
  world.drop(lake_cup)
  _ = settle(edit world)
  chutes = each(1, 2)
  cut(edit world, place_at(30, 2), chutes)
  world.rewind()
  expect counts(world) == (3666, 0, 286, 48) and world.machine.is_flagged() == (chutes == 2)
  if chutes == 1 {
    expect tipped(settle(edit world)) == 705 and counts(world).0 == 3308
    expect world.cascades.largest == 705
  } else {
    // Nothing moves on a flagged wall, so the marbles have to be seen in their places at once.
    expect world.marbles == motion.positions(world.machine, world.time(), F32(world.screw_phase))
  }
}

test "each rewind goes back one drop, up to 20, and nothing else counts as a drop" {
  set_time_limit(2m)
  var world = World(Pattern.rain.layout(), 1)
  world.empty(grid.all_cups())
  for column in 10..=30 { world.drop(place_at(column, 5)) }
  world.top_up()
  world.fill([0])
  cut(edit world, 5, 2)
  expect world.drop(7).is_empty() and world.start == place_at(30, 5)

  for column in reverse 11..=30 {
    expect world.can_rewind()
    world.rewind()
    expect counts(world).0 == column - 10 and world.start == place_at(column, 5)
  }

  world.rewind()
  expect not world.can_rewind() and counts(world).0 == 1 and world.start == place_at(11, 5)
}

test "of the marbles that no cup gets, 100 go to the rack, 48 to the screw, and the rest to the rack" {
  set_time_limit(2m)
  (in_rack, on_screw) = each((0, 0), (1, 0), (100, 0), (100, 1), (100, 47), (100, 48), (101, 48))
  in_cups = 4000 - in_rack - on_screw
  var wanted = List.filled(2048, Size(1))
  wanted[9] += in_cups - 2048

  // Opening also forgets the drops, and the largest cascade of the wall that it replaces.
  var world = World(Pattern.rain.layout(), 1)
  world.drop(5)
  world.advance(5.0, Controls {})
  world.open(Arrangement.checked(wanted, none) else panic("there are marbles enough"))
  expect counts(world) == (in_cups, 0, in_rack, on_screw)
  expect world.machine.cups.map(cup => cup.marbles.size) == wanted
  expect world.start is none and not world.can_rewind() and world.cascades.largest == 0
}
