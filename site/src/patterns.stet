// The ready-made layouts, and the way that a new wall is filled.
import random { Rng }
import ./rules/grid { Direction, columns, cup_count, rows }
import ./rules/layout { Layout, Place }
import ./rules/tally { Tally }

pub table Pattern | title: Str {
  terraces        | "Terraces"
  rain            | "Rain"
  switchbacks     | "Switchbacks"
  whirlpools      | "Whirlpools"
  lakes           | "Lakes"
  ocean           | "Ocean"
}

const both_chutes: List<Direction> = [:down_left, :down_right]
const both_lifts: List<Direction> = [:up_left, :up_right]

// These three cancel out, so marbles wander with no drift, and a cascade can take the whole wall.
const pinwheel: List<Direction> = [:down_right, :left, :up_right]
const mirrored_pinwheel: List<Direction> = [:down_left, :right, :up_left]

pub fn Pattern.layout(self) -> Layout {
  claim grid.fits_wall(result)

  var rng = random.new(1)
  outlets = List.filled_by(cup_count, cup => {
    (column, row) = (grid.column_of(cup), grid.row_of(cup))
    directions = match self {
      :terraces => terraces(column, row)
      :rain => both_chutes
      :switchbacks => switchbacks(column, row)
      :whirlpools => whirlpools(column, row, edit rng)
      :lakes => lakes(column, row)
      :ocean => pinwheel
    }

    outlets_toward(cup, directions)
  })

  Layout { outlets }
}

// A cup at the wall's edge gets chutes in place of any outlet that would lead off it.
fn outlets_toward(cup: Place, directions: [Direction]) -> List<Place> {
  claim grid.fit_cup(cup, result)

  is_cut_off = directions.any(direction => grid.neighbor(cup, direction) is none)
  grid.neighbors_toward(cup, if is_cut_off { directions + both_chutes } else { directions })
}

// Two wide pools of lifts spread a cascade sideways, and it falls out of each like a curtain.
fn terraces(column: Int, row: Int) -> List<Direction> {
  depth = F64(row) + (F64(column) * 0.2).sin() * 1.5
  if depth < 11.0 { return pinwheel }
  if 16.0 < depth < 26.0 { mirrored_pinwheel } else { both_chutes }
}

// Four bands carry the marbles right and left in turn. Each only spills at its far end.
fn switchbacks(column: Int, row: Int) -> List<Direction> {
  goes_right = row / 8 % 2 == 0
  columns_left = if goes_right { columns - 1 - column } else { column }
  if columns_left < 6 { return both_chutes }

  Direction.all.filter(direction => {
    (direction.across > 0) == goes_right and 0 <= row % 8 + direction.down < 8
  })
}

// Two currents turn in opposite directions, rising at the sides and falling down the middle.
fn whirlpools(column: Int, row: Int, edit rng: Rng) -> List<Direction> {
  spin = if column < columns / 2 { 1.0 } else { -1.0 }
  (x, y) = (F64(column % (columns / 2)) - 15.5, F64(row) - 15.5)
  heading = (x * spin + y * 0.1).atan2(-y * spin + x * 0.1) + (rng.float() - 0.5) * 0.8
  Direction.all.filter(direction => {
    angle = (F64(direction.down) * 1.73).atan2(F64(direction.across))
    (angle - heading).cos() > 0.15
  })
}

// In a lake, every chute has a lift beside it, so a cascade sloshes about before it drains.
fn lakes(column: Int, row: Int) -> List<Direction> {
  is_in_lake = [(11, 9, 7), (32, 17, 10), (53, 9, 7), (9, 25, 4), (55, 25, 4)].any(
    ((x, y, radius)) => (column - x).pow(2) + (row - y).pow(2) < radius * radius + radius
  )
  if is_in_lake { both_chutes + both_lifts } else { both_chutes }
}

// A wall that began empty would take thousands of marbles before much happened. This overfills it
// and lets it drain, which leaves it as close to tipping as it would be after a long run.
pub fn fresh_load(layout: Layout) -> List<Size> {
  claim result.size == layout.cup_count()
  claim every cup, load in result { not layout.tips_with(cup, load) }

  // A stranded cup would swallow everything that drained into it.
  if layout.find_stranded().has(true) { return layout.outlets.map(outlets => outlets.size / 2) }

  var rng = random.new(1)
  var tally = Tally(layout, layout.outlets.map(outlets => max(outlets.size - rng.below(2), 0)))
  for _ in 0..2000 {
    if not tally.sweep() { break }
  }

  // Lifts can keep a wall tipping for far longer than that, so any cup that's still full is
  // trimmed.
  List.filled_by(
    layout.cup_count(),
    cup => Size(min(tally.load[cup], max(layout.outlets[cup].size - 1, 0))),
  )
}
