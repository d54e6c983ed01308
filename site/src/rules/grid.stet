// How the cups hang on the wall: in staggered rows, so that each has up to six neighbors.
import ./layout { Layout, Place }

pub const columns = 64
pub const rows = 32
pub const cup_count = columns * rows

// The floor is one more row of places, below the cups.
pub const place_count = cup_count + columns

// `across` is in half columns, because each odd row is shifted half a column to the right.
pub table Direction | across: Int | down: Int {
  down_left         | -1          | 1
  down_right        | 1           | 1
  left              | -2          | 0
  right             | 2           | 0
  up_left           | -1          | -1
  up_right          | 1           | -1
}

pub fn all_cups() -> List<Place> { List.filled_by(cup_count, cup => Place(cup)) }

pub fn place_at(column: Int, row: Int) -> Place { row * columns + column }
pub fn column_of(place: Place) -> Int { place % columns }
pub fn row_of(place: Place) -> Int { place / columns }

// Returns none past the top or the sides of the wall, or below the floor.
pub fn neighbor(place: Place, direction: Direction) -> Place? {
  row = row_of(place) + direction.down
  half_column = 2 * column_of(place) + row_of(place) % 2 + direction.across
  if 0 <= row <= rows and 0 <= half_column < 2 * columns {
    place_at(half_column / 2, row)
  } else {
    none
  }
}

pub fn neighbors(place: Place) -> List<Place> {
  claim are_distinct_neighbors(place, result)

  Direction.all.filter_map(direction => neighbor(place, direction))
}

pub fn neighbors_toward(place: Place, directions: [Direction]) -> List<Place> {
  claim fit_cup(place, result)

  neighbors(place).filter(next => directions.any(direction => neighbor(place, direction) == next))
}

// Whether two places are side by side in a row, or half a column apart in rows that touch.
spec fn are_adjacent(a: Place, b: Place) -> Bool {
  half_columns = (2 * (column_of(a) - column_of(b)) + row_of(a) % 2 - row_of(b) % 2).abs()
  rows_apart = (row_of(a) - row_of(b)).abs()
  (rows_apart == 0 and half_columns == 2) or (rows_apart == 1 and half_columns == 1)
}

pub spec fn are_distinct_neighbors(cup: Place, outlets: [Place]) -> Bool {
  every next in outlets {
    next < place_count and are_adjacent(cup, next) and outlets.count_of(next) == 1
  }
}

// Whether these are some of a cup's neighbors, in the order of their directions.
pub spec fn fit_cup(cup: Place, outlets: [Place]) -> Bool {
  claim if result { are_distinct_neighbors(cup, outlets) }

  outlets == neighbors(cup).filter(next => outlets.has(next))
}

pub spec fn fits_wall(layout: Layout) -> Bool {
  layout.cup_count() == cup_count and every cup, outlets in layout.outlets { fit_cup(cup, outlets) }
}

// A marble can only roll downhill, so any other outlet is a lift.
pub fn needs_lift(from: Place, to: Place) -> Bool { row_of(to) <= row_of(from) }

expect neighbors(0) == [64, 1]
expect neighbors(65) == [129, 130, 64, 66, 1, 2]
expect neighbors(127) == [191, 126, 63]
expect neighbor(place_at(5, rows - 1), :down_left) == cup_count + 5
