import ./rules/machine { Machine }

test "every pattern has a way down, and starts at rest with marbles to spare" {
  layout = each(Pattern.all).layout()
  machine = Machine(layout, fresh_load(layout))
  expect not machine.is_flagged() and machine.is_at_rest()
  expect 800 < machine.rack.queue.size < 3100
}

test "every outlet leads to a neighbor" {
  for cup, outlets in each(Pattern.all).layout().outlets {
    expect outlets.all(next => grid.neighbors(cup).has(next))
  }
}

test "a layout with no way down is filled without being run" {
  expect fresh_load(Layout { outlets: [[1, 2], [0], []] }) == [1, 0, 0]
}
