// An eddy is where a marble may circle for a very long time, though there is a way down. This only
// reads the layout, and the world knows nothing of it.
import ./journeys { Journeys }
import ./rules/grid { cup_count }
import ./rules/layout { Layout }

const longest_calm_journey = 5000.0

// Whether each cup is part of it.
pub data Eddy { cups: List<Bool> }

// The worst eddy's cups are those that the longest journey passes through more than the average
// cup.
pub fn find(layout: Layout) -> Eddy? {
  proved require grid.fits_wall(layout)
  claim if result is some(eddy) { layout.drains() and eddy.cups.size == cup_count }

  if layout.find_stranded().has(true) { return none }
  journeys = Journeys(layout)
  lengths = journeys.lengths()
  longest = lengths.max() else panic("the wall has cups")
  if longest <= longest_calm_journey { return none }

  start = lengths.find(longest) else panic("some cup has the longest journey")
  Eddy { cups: journeys.visits_from(start).map(visits => visits > longest / F64(cup_count)) }
}
