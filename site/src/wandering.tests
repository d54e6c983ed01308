// A plain model of a marble that takes any outlet by chance, and some walls to try it on. It shares
// no code with the page's search for eddies.
import random
import shading { direction }
import ./drawing { Drawing }
import ./patterns { Pattern }
import ./rules/grid { Direction }
import ./rules/layout { Layout }
import ./scene { center_of }

// Whether any journey is over 5,000. It follows the marble hop by hop until the answer is clear to
// within 1%, and returns none if either answer might do.
pub fn has_eddy(layout: Layout) -> Bool? {
  // For a marble from each cup: the chance that it's still on the wall, and its mean hops so far.
  var staying = List.filled(2048, 1.0) + List.filled(64, 0.0), hops = List.filled(2048, 0.0)
  loop {
    before = copy staying
    var most_hops = 0.0, most_staying = 0.0
    for cup, outlets in layout.outlets {
      hops[cup] += before[cup]
      staying[cup] = outlets.sum(next => before[next]) / F64(outlets.size)
      most_hops = max(most_hops, hops[cup])
      most_staying = max(most_staying, staying[cup])
    }

    // A marble that's still on the wall has no more than the longest journey ahead of it.
    if most_hops > 5050.0 { return true }
    if most_hops < 4950.0 * (1.0 - most_staying) { return false }
    if most_staying < 0.001 { return none }
  }
}

// A ready-made layout that the comb has gone round a circle on, once or twice. Stray strokes seldom
// make an eddy. This leaves out each part of the circle that would strand a cup.
pub fn combed_at_random(seed: Int) -> Drawing {
  var rng = random.new(seed)
  var drawn = Drawing.of(Pattern.all[rng.below(Pattern.all.size)])
  for _ in 0..=rng.below(2) {
    (center, radius) = (center_of(rng.below(2048)), F32(2 + rng.below(6)))
    for part in 0..6 {
      var combed = drawn
      (from, to) = (direction(F32(part) * 1.05), direction(F32(part) * 1.05 + 1.5))
      combed.stroke(:comb, center + from * radius, center + to * radius * F32(rng.float()))
      if not combed.layout.find_stranded().has(true) { drawn = combed }
    }
  }

  drawn
}

// A ready-made layout after one stroke of the comb up column 30.
pub fn combed_up(pattern: Pattern, from_row: Int, to_row: Int) -> Drawing {
  var drawn = Drawing.of(pattern)
  drawn.stroke(:comb, center_of(from_row * 64 + 30), center_of(to_row * 64 + 30))
  drawn
}

// Each cup has the outlets that it can in the directions that are chosen for it.
pub fn wall_where(has_outlet: fn(Int, Direction) -> Bool) -> Layout {
  Layout {
    outlets: List.filled_by(
      2048,
      cup => grid.neighbors_toward(cup, Direction.all.filter(way => has_outlet(cup, way))),
    ),
  }
}

// The only way down snakes along every row, and each cup on it has lifts that undo all the headway.
// Its journeys are far too long for an F64.
pub fn snake() -> Layout {
  wall_where((cup, way) => way.down <= 0 or cup % 128 is 63 | 64)
}
