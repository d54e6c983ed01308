// Where a marble goes, on average, if it's equally likely to take each outlet of each cup.
//
// Following it hop by hop would take as long as the journey does. So the cups are taken out one at
// a time, and whatever led to each is joined to wherever it led. That's Gaussian elimination, in
// the form of Grassmann, Taksar and Heyman, which never subtracts and so stays accurate.
import ./rules/grid { cup_count }
import ./rules/layout { Layout, Place }

// The cups are taken out column by column. Two that are joined are then at most this many turns
// apart, which is half as many as row by row, and makes for a quarter of the work.
const reach = grid.rows + 1

// A cup's place in that order. With its range known, the browser's sums are several times as fast.
type Turn = Int where 0 <= it < cup_count

// A journey can be too long for an F64. With this chance of ending at each hop, none is over 1e30,
// and one of under 1e20 is as good as unchanged.
const leak = 1e-30

// Both lists go by the cups' turns, and hold what was so when the first of a pair was taken out.
pub type Journeys {
  // The chance that a marble in one cup comes to another before any other that's left.
  chances: List<F64>,
  // The chance that a marble in a cup gets to a later one or the floor, without coming back first.
  leaving: List<F64>,
}

fn turn_of(cup: Place) -> Turn { grid.column_of(cup) * grid.rows + grid.row_of(cup) }

fn pair(from: Turn, to: Turn) -> Int { from * 2 * reach + to + reach }

pub fn Journeys.new(layout: Layout) -> Journeys {
  proved require grid.fits_wall(layout)

  var chances = List.filled(cup_count * (2 * reach + 1), 0.0)
  var leaving = List.filled(cup_count, leak)
  for cup, outlets in layout.outlets {
    for next in outlets {
      if layout.is_floor(next) {
        leaving[turn_of(cup)] += 1.0 / F64(outlets.size)
      } else {
        chances[pair(turn_of(cup), turn_of(next))] = 1.0 / F64(outlets.size)
      }
    }
  }

  // Until a cup's turn comes, `leaving` only has its chance of getting to the floor.
  for turn in 0..cup_count {
    end = min(turn + reach + 1, cup_count)
    falling = leaving[turn]
    for to in turn + 1..end { leaving[turn] += chances[pair(turn, to)] }
    for from in turn + 1..end {
      share = chances[pair(from, turn)] / leaving[turn]
      if share == 0.0 { continue }
      leaving[from] += share * falling
      (source, target) = (pair(turn, turn), pair(from, turn))
      for ahead in 1..end - turn { chances[target + ahead] += share * chances[source + ahead] }
    }
  }

  Journeys { chances, leaving }
}

// Each cup's journey: the number of chutes and lifts that a marble takes from there to the floor.
pub fn Journeys.lengths(self) -> List<F64> {
  @solve(List.filled(cup_count, 1.0), (from, to) => @chances[pair(from, to)])
}

// How often a marble that starts in this cup is in each cup. They add up to its journey.
pub fn Journeys.visits_from(self, start: Place) -> List<F64> {
  var marbles = List.filled(cup_count, 0.0)
  marbles[turn_of(start)] = 1.0
  @solve(marbles, (to, from) => @chances[pair(from, to)])
}

// Passes the amounts on as the cups were taken out, and then puts the cups back, last first.
fn Journeys.solve(self, take amounts: List<F64>, chance: fn(Turn, Turn) -> F64) -> List<F64> {
  for turn in 0..cup_count {
    for other in max(turn - reach, 0)..turn {
      amounts[turn] += chance(turn, other) * amounts[other]
    }

    amounts[turn] /= @leaving[turn]
  }

  for turn in reverse 0..cup_count {
    for other in turn + 1..min(turn + reach + 1, cup_count) {
      amounts[turn] += chance(turn, other) * amounts[other] / @leaving[turn]
    }
  }

  List.filled_by(cup_count, cup => amounts[turn_of(cup)])
}
