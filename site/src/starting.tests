// However many marbles a layout has room for, it has to start at rest with some to spare.
import ./drawing { Drawing }
import ./rules/grid
import ./scene { center_of }
import ./wandering { wall_where }
import ./world { World }

test "Ocean with lifts along its top ten rows starts at rest, with marbles in the rack" {
  var drawn = Drawing.of(:ocean)
  for row in 0..10 {
    drawn.stroke(:link, center_of(grid.place_at(0, row)), center_of(grid.place_at(63, row)))
  }

  machine = World(drawn.layout, 1).machine
  expect machine.is_at_rest() and machine.rack.queue.size >= 100
}

test "a wall with every outlet starts at rest, with marbles in the rack and in every row" {
  machine = World(wall_where((_, _) => true), 1).machine
  expect machine.rack.queue.size >= 100 and machine.is_at_rest()
  for row in machine.cups.chunks(64) { expect row.any(cup => not cup.marbles.is_empty()) }
}
