// Layouts and set-ups for the tests to run on.
import random
import shading { direction }
import ../../arrangement { Arrangement }
import ../../drawing { Drawing }
import ../../patterns { Pattern }
import ../../rules/grid { Direction }
import ../../rules/layout { Layout }
import ../../scene { center_of }
import ../../set_up { SetUp }

pub fn cup_number(column: Int, row: Int) -> Size { row * 64 + column }

// These are layouts as they're saved, in which every cup has the same outlets, as far as the wall's
// edges allow. layout_text.stet says what the characters mean.
pub const no_outlets = "0".repeat(2048)
pub const both_chutes = "3".repeat(2048)
pub const every_outlet = "o".repeat(2048)

// Every outlet but the chute down to the right. That drives marbles up to the left, into an eddy.
pub const with_eddy = "m".repeat(2048)

// These two are like none of the ready-made layouts. The first has both chutes and a lift to the
// left, and the second has a lift to the right as well.
pub const own_layout = "7".repeat(2048)
pub const other_layout = "?".repeat(2048)

// The same layout, but with no outlets in the first cups of the top row.
pub fn stranding(cups: Int, layout: Str) -> Text { no_outlets[..cups] + layout[cups..] }

// The cups hold 0, 1 and 2 marbles in turn, which makes 2,047.
pub fn sample(outlets: Str) -> SetUp {
  SetUp {
    drawing: Drawing.read(outlets) else panic("that's a layout"),
    arrangement: Arrangement.checked(List.filled_by(2048, cup => Size(cup % 3)), 77)
      else panic("there are marbles enough"),
  }
}

// A ready-made layout that the comb has gone round a circle on, once or twice. Stray strokes seldom
// make an eddy. This leaves out each part of the circle that would strand a cup.
pub fn combed_at_random(seed: Int) -> Drawing {
  var rng = random.new(seed)
  var drawn = Drawing.of(Pattern.all[rng.below(Pattern.all.size)])
  for _ in 0..=rng.below(2) {
    (center, radius) = (center_of(rng.below(2048)), F32(2 + rng.below(6)))
    for part in 0..6 {
      var combed = drawn
      (from, to) = (direction(F32(part) * 1.05), direction(F32(part) * 1.05 + 1.5))
      combed.stroke(:comb, center + from * radius, center + to * radius * F32(rng.float()))
      if not combed.layout.find_stranded().has(true) { drawn = combed }
    }
  }

  drawn
}

// A ready-made layout after one stroke of the comb up column 30.
pub fn combed_up(pattern: Pattern, from_row: Int, to_row: Int) -> Drawing {
  var drawn = Drawing.of(pattern)
  drawn.stroke(:comb, center_of(cup_number(30, from_row)), center_of(cup_number(30, to_row)))
  drawn
}

// Each cup has the outlets that it can in the directions that are chosen for it.
pub fn wall_where(has_outlet: fn(Int, Direction) -> Bool) -> Layout {
  Layout {
    outlets: List.filled_by(
      2048,
      cup => grid.neighbors_toward(cup, Direction.all.filter(way => has_outlet(cup, way))),
    ),
  }
}

// The only way down snakes along every row, and each cup on it has lifts that undo all the headway.
// Its journeys are far too long for an F64.
pub fn snake() -> Layout {
  wall_where((cup, way) => way.down <= 0 or cup % 128 is 63 | 64)
}
