import ./rules/machine { Machine }

test "every pattern has a way down, and starts at rest with marbles to spare" {
  layout = each(Pattern.all).layout()
  var rng = random.new(5)
  machine = Machine(layout, primed_load(layout, edit rng))
  expect not machine.is_flagged() and machine.is_at_rest()
  expect 800 < machine.rack.queue.size < 3100
}

test "every outlet leads to a neighbor" {
  for cup, outlets in each(Pattern.all).layout().outlets {
    expect outlets.all(next => grid.neighbors(cup).has(next))
  }
}
