// Layouts and set-ups for the tests to run on.
import random
import shading { direction }
import ../../arrangement { Arrangement }
import ../../drawing { Drawing }
import ../../patterns { Pattern }
import ../../rules/grid { Direction }
import ../../rules/layout { Layout }
import ../../scene { center_of }
import ../../set_up { SetUp }

// Every cup has both chutes and a lift to its left, which is like none of the ready-made layouts.
pub const own_layout = "7".repeat(2048)

// The cups hold 0, 1 and 2 marbles in turn, which makes 2,047.
pub fn sample(outlets: Str) -> SetUp {
  SetUp {
    drawing: Drawing.read(outlets) else panic("that's a layout"),
    arrangement: Arrangement.checked(List.filled_by(2048, cup => Size(cup % 3)), 77)
      else panic("there are marbles enough"),
  }
}

// A ready-made layout that the comb has gone round a circle on, once or twice. Stray strokes seldom
// make an eddy. This leaves out each part of the circle that would strand a cup.
pub fn combed_at_random(seed: Int) -> Drawing {
  var rng = random.new(seed)
  var drawn = Drawing.of(Pattern.all[rng.below(Pattern.all.size)])
  for _ in 0..=rng.below(2) {
    (center, radius) = (center_of(rng.below(2048)), F32(2 + rng.below(6)))
    for part in 0..6 {
      var combed = drawn
      (from, to) = (direction(F32(part) * 1.05), direction(F32(part) * 1.05 + 1.5))
      combed.stroke(:comb, center + from * radius, center + to * radius * F32(rng.float()))
      if not combed.layout.find_stranded().has(true) { drawn = combed }
    }
  }

  drawn
}

// A ready-made layout after one stroke of the comb up column 30.
pub fn combed_up(pattern: Pattern, from_row: Int, to_row: Int) -> Drawing {
  var drawn = Drawing.of(pattern)
  drawn.stroke(:comb, center_of(from_row * 64 + 30), center_of(to_row * 64 + 30))
  drawn
}

// Each cup has the outlets that it can in the directions that are chosen for it.
pub fn wall_where(has_outlet: fn(Int, Direction) -> Bool) -> Layout {
  Layout {
    outlets: List.filled_by(
      2048,
      cup => grid.neighbors_toward(cup, Direction.all.filter(way => has_outlet(cup, way))),
    ),
  }
}

// The only way down snakes along every row, and each cup on it has lifts that undo all the headway.
// Its journeys are far too long for an F64.
pub fn snake() -> Layout {
  wall_where((cup, way) => way.down <= 0 or cup % 128 is 63 | 64)
}
