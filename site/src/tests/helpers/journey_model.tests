// A plain model of a marble that takes any outlet by chance. It shares no code with the page's
// search for eddies.
import ../../rules/layout { Layout }

// Whether any journey is over 5,000. It follows the marble hop by hop until the answer is clear to
// within 1%, and returns none if either answer might do.
pub fn has_eddy(layout: Layout) -> Bool? {
  // For a marble from each cup: the chance that it's still on the wall, and its mean hops so far.
  var staying = List.filled(2048, 1.0) + List.filled(64, 0.0), hops = List.filled(2048, 0.0)
  loop {
    before = copy staying
    var most_hops = 0.0, most_staying = 0.0
    for cup, outlets in layout.outlets {
      hops[cup] += before[cup]
      staying[cup] = outlets.sum(next => before[next]) / F64(outlets.size)
      most_hops = max(most_hops, hops[cup])
      most_staying = max(most_staying, staying[cup])
    }

    // A marble that's still on the wall has no more than the longest journey ahead of it.
    if most_hops > 5050.0 { return true }
    if most_hops < 4950.0 * (1.0 - most_staying) { return false }
    if most_staying < 0.001 { return none }
  }
}
