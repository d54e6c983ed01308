import ./rules/layout { Layout }

fn marked(hover: Hover) -> Int? { (try hover.outlook).fates.count(fate => fate != :stays) }

test "the outlook follows the pointer, and the wall" {
  var now = Tally(Layout { outlets: [[1], [3, 4], [3]] }, [0, 0, 0]), hover = Hover()
  hover.follow_exactly(now, Request { cup: 1 }, 1)
  expect marked(hover) == 0
  hover.follow_exactly(now, Request { cup: 0 }, 1)
  expect marked(hover) == 1
  now.add(1)
  hover.follow_exactly(now, Request { cup: 0 }, 1)
  expect marked(hover) == 2
}

test "the outlook follows the handful at once, whether or not the screw is running" {
  machine = Machine(Layout { outlets: [[1, 2], [3, 4], [3, 4, 5]] }, [0, 0, 0])
  var exact = Hover(), rough = Hover()
  for (marbles, cups) in [(1, 0), (2, 1), (6, 3), (4, 2), (1, 0)] {
    exact.follow_exactly(machine.tally, Request { cup: 0 }, marbles)
    rough.follow_roughly(machine, Request { cup: 0 }, marbles)
    expect marked(exact) == cups and marked(rough) == cups
  }
}

test "while the screw runs, a marble only counts once it has landed" {
  var machine = Machine(Layout { outlets: [[1], [2, 3]] }, [0, 0]), hover = Hover()
  machine.drop(1)
  hover.follow_roughly(machine, Request { cup: 0 }, 1)
  expect marked(hover) == 1
  for _ in 0..30 {
    machine.step()
    hover.follow_roughly(machine, Request { cup: 0 }, 1)
  }

  expect marked(hover) == 2
}

test "a long preview grows until it's complete, and then doesn't flicker" {
  // Each cup feeds the one before it, so a sweep only gets one cup farther.
  ladder = Layout { outlets: List.filled_by(200, cup => [if cup == 0 { 200 } else { cup - 1 }]) }
  machine = Machine(ladder, List.filled(200, 0))
  var hover = Hover()
  hover.follow_roughly(machine, Request { cup: 199 }, 1)
  expect marked(hover) == 120 and hover.outlook?.is_complete == false
  for _ in 0..30 {
    hover.follow_roughly(machine, Request { cup: 199 }, 1)
    expect marked(hover) == 200 and hover.outlook?.is_complete == true
  }
}
