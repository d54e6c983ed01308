import random
import ./patterns { Pattern }
import ./tests/helpers/walls { combed_at_random, combed_up, snake, wall_where }

fn longest(layout: Layout) -> F64 {
  Journeys(layout).lengths().max() else panic("there are cups")
}

fn is_near(value: F64, expected: F64, share: F64) -> Bool {
  (value - expected).abs() <= expected * share
}

test "the ready-made layouts' longest journeys" {
  expect Pattern.all.map(pattern => longest(pattern.layout()).round())
    == [368.0, 32.0, 341.0, 218.0, 274.0, 1349.0]
}

test "the longest journeys after a stroke of the comb" {
  expect is_near(longest(combed_up(:switchbacks, 26, 18).layout), 460_600.0, 0.0002)
  expect is_near(longest(combed_up(:switchbacks, 24, 18).layout), 11_600.0, 0.005)
  expect longest(combed_up(:whirlpools, 24, 8).layout).round() == 707.0
}

test "with no chutes down to the right, the longest journey is five million million" {
  expect is_near(longest(wall_where((_, way) => way != :down_right)), 5e12, 0.03)
}

test "a journey that's too long for an F64 comes out as 1e30" {
  expect not snake().find_stranded().has(true)
  expect is_near(longest(snake()), 1e30, 1e-6)
}

// Only the true journeys and visits fit these equations, if every cup has a way down.
test "a journey is one hop more than its outlets' mean, and a cup is left as often as it's reached" (
  seed: u32,
  is_combed: Bool,
) {
  set_time_limit(2m)
  var rng = random.new(seed)
  layout = if is_combed {
    combed_at_random(seed).layout
  } else {
    wall_where((_, way) => way.down > 0 or rng.chance(0.8))
  }

  journeys = Journeys(layout)
  lengths = journeys.lengths() + List.filled(64, 0.0)
  start = rng.below(2048)
  visits = journeys.visits_from(start)
  var arrivals = List.filled(2048 + 64, 0.0)
  arrivals[start] = 1.0
  for cup, outlets in layout.outlets {
    expect is_near(
      lengths[cup],
      1.0 + outlets.sum(next => lengths[next]) / F64(outlets.size),
      1e-12,
    )
    for next in outlets { arrivals[next] += visits[cup] / F64(outlets.size) }
  }

  for cup, count in visits { expect is_near(count, arrivals[cup], 1e-9) }
  expect is_near(visits.sum(), lengths[start], 1e-9)
}
