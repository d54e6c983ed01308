// However many marbles a layout has room for, it has to start at rest with some to spare.
import random
import test_tabs { wait }
import ../drawing { Drawing }
import ../patterns { Pattern }
import ../rules/grid
import ../scene { center_of }
import ../world { World }
import ./helpers/controls { count, store_layout }
import ./helpers/opening { open_page }
import ./helpers/pointer { cup_at, drag }
import ./helpers/walls { every_outlet, wall_where }

test "Ocean with lifts along its top ten rows starts at rest, with marbles in the rack" {
  var drawn = Drawing.of(:ocean)
  for row in 0..10 {
    drawn.stroke(:link, center_of(grid.place_at(0, row)), center_of(grid.place_at(63, row)))
  }

  machine = World(drawn.layout, 1).machine
  expect machine.is_at_rest() and machine.rack.queue.size >= 100
}

test "a wall with every outlet starts at rest, with marbles in the rack and in every row" {
  machine = World(wall_where((_, _) => true), 1).machine
  expect machine.rack.queue.size >= 100 and machine.is_at_rest()
  for row in machine.cups.chunks(64) { expect row.any(cup => not cup.marbles.is_empty()) }
}

test "on any wall, each row gets the same share of the marbles that it would like" (seed: u32) {
  set_time_limit(5m)
  var rng = random.new(seed)
  odds = List.filled_by(6, _ => 0.5 + rng.float())
  layout = wall_where((_, way) => rng.float() < odds[Int(way)])
  machine = World(layout, seed).machine
  expect machine.is_at_rest() and machine.rack.queue.size >= 100

  // The screw holds 48, which leaves 3,852 for the cups.
  wanted = patterns.fresh_load(layout)
  share = min(3852.0 / F64(wanted.sum()), 1.0)
  for row in 0..32 {
    held = machine.cups.chunk(row, 64).sum(cup => cup.marbles.size)
    expect (F64(held) - F64(wanted.chunk(row, 64).sum()) * share).abs() < 1.0
  }
}

// A number that changes if any cup holds more or fewer.
fn fingerprint(world: World) -> Int {
  var hash = 0
  for cup in world.machine.cups { hash = (hash * 7 + cup.marbles.size) % 1_000_003 }
  hash
}

test "the ready-made layouts start as they always have" {
  expect Pattern.all.map(pattern => fingerprint(World(pattern.layout(), 1)))
    == [703733, 141572, 175404, 454097, 454975, 144437]
}

test "the page opens with cascades under way" with test_tabs {
  set_time_limit(12m)
  expect (count(open_page(), "largest cascade") else 0) > 0
}

test "a wall with every outlet comes back from a reload with marbles to drop" with test_tabs {
  set_time_limit(12m)
  tab = open_page()
  store_layout(tab, every_outlet)
  tab.reload()
  tab.click("Stop the screw")
  wait(500ms)
  spares = count(tab, "in the rack") else panic("the rack is counted")
  drag(tab, [cup_at(30, 30)])
  wait(200ms)
  expect count(tab, "marbles") == 4000 and count(tab, "in the rack") == spares - 1
}
