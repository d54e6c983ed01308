const still_rolling = Trip { marble: 0, from: :hand, to: 0, cascade: 1, start: 0, end: 99 }

test "overlapping cascades are kept apart, and a cup that tips twice counts once" {
  var cascades = Cascades {}
  for now, (cup, cascade) in [(3, 1), (67, 1), (67, 2), (3, 1)] {
    cascades.record(Tip { cup, cascade }, now)
  }

  expect cascades.visible.map(cascade => cascade.size) == [2, 1] and cascades.largest == 2

  first = cascades.visible[0]
  expect [3, 67, 4].map(cup => first.reached_after[cup]) == [0, 1, not_reached]
  expect first.bounds == Area { top_left: center_of(3), bottom_right: center_of(67) }
}

test "a cascade that tips again after it was over, as when an outlet is cut, gets a new wash" {
  var cascades = Cascades {}
  cascades.record(Tip { cup: 3, cascade: 1 }, 0)
  cascades.age([], 1)
  cascades.record(Tip { cup: 67, cascade: 1 }, 60)
  expect cascades.visible.map(wash => (wash.size, wash.is_over)) == [(1, true), (1, false)]
}

test "a wash stays while its marbles roll, and then fades away" {
  var cascades = Cascades {}
  cascades.record(Tip { cup: 3, cascade: 1 }, 0)
  cascades.age([still_rolling], 100)
  expect cascades.visible[0].strength == 1
  cascades.age([], 7)
  expect cascades.visible[0].strength == 0.5
  cascades.age([], 7)
  expect cascades.visible.is_empty() and cascades.largest == 1
}
