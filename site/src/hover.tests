import ./rules/layout { Layout }

fn marked(hover: Hover) -> Int? { (try hover.outlook).fates.count(fate => fate != :stays) }

test "the outlook follows the pointer, and the wall" {
  var now = Tally(Layout { outlets: [[1], [3, 4], [3]] }, [0, 0, 0]), hover = Hover()
  hover.follow_exactly(now, 1)
  expect marked(hover) == 0
  hover.follow_exactly(now, 0)
  expect marked(hover) == 1
  now.add(1)
  hover.follow_exactly(now, 0)
  expect marked(hover) == 2
}

test "while the screw runs, a marble only counts once it has landed" {
  var machine = Machine(Layout { outlets: [[1], [2, 3]] }, [0, 0]), hover = Hover()
  machine.drop(1)
  hover.follow_roughly(machine, 0)
  expect marked(hover) == 1
  for _ in 0..30 {
    machine.step()
    hover.follow_roughly(machine, 0)
  }

  expect marked(hover) == 2
}

test "a long preview grows until it's complete, and then doesn't flicker" {
  // Each cup feeds the one before it, so a sweep only gets one cup farther.
  ladder = Layout { outlets: List.filled_by(200, cup => [if cup == 0 { 200 } else { cup - 1 }]) }
  machine = Machine(ladder, List.filled(200, 0))
  var hover = Hover()
  hover.follow_roughly(machine, 199)
  expect marked(hover) == 120 and hover.outlook?.is_complete == false
  for _ in 0..30 {
    hover.follow_roughly(machine, 199)
    expect marked(hover) == 200 and hover.outlook?.is_complete == true
  }
}
