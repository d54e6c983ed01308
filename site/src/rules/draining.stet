// Why a cascade ends if every cup has a way down. Nothing in this file runs.
//
// Each place gets a *height*, which is 0 on the floor and rises with each hop that it takes to get
// there. Each hop adds far less than the one before, so a marble that gets one hop nearer the floor
// loses more height than all of its cup's other marbles could gain, wherever lifts take them. The
// marbles' total height is the wall's *energy*, and so every tip uses some of that up.
import ./layout { Layout, Place }

const most_hops = Int.max_value()

// The length of the shortest way down from a place, of those that have at least `from` hops.
spec fn hops_down(layout: Layout, place: Place, from: Int) -> Int {
  require 0 <= from <= most_hops
  claim from <= result <= most_hops
  claim every hops in from..=most_hops {
    if layout.leads_down(place, hops) { result <= hops and layout.leads_down(place, result) }
  }

  decreases most_hops - from

  if from == most_hops or layout.leads_down(place, from) { return from }
  hops_down(layout, place, from + 1)
}

// This is more than the number of any cup's outlets.
spec fn base(layout: Layout) -> Int {
  opaque

  claim result >= 1 and every outlets in layout.outlets { outlets.size < result }

  layout.outlets.sum(outlets => outlets.size) + 1
}

spec fn ceiling(layout: Layout) -> Int { headroom(layout, 0) }

// How far a place is below the ceiling, if it's this many hops from the floor.
spec fn headroom(layout: Layout, hops: Int) -> Int {
  claim result >= 1
  decreases max(most_hops - hops, 0)

  if hops >= most_hops { 1 } else { base(layout) * headroom(layout, hops + 1) }
}

spec fn height(layout: Layout, place: Place) -> Int {
  opaque

  claim 0 <= result < ceiling(layout) by {
    headroom_shrinks(layout, 0, hops_down(layout, place, 0))
  }

  claim if layout.is_floor(place) { result == 0 }

  ceiling(layout) - headroom(layout, hops_down(layout, place, 0))
}

// The total height of the marbles in the first `cups` cups.
pub spec fn energy(layout: Layout, load: [Int], cups: Size) -> Int {
  require cups <= load.size
  claim if every marbles in load { marbles >= 0 } { result >= 0 }

  if cups == 0 { return 0 }
  energy(layout, load, cups - 1) + load[cups - 1] * height(layout, cups - 1)
}

// Whether the second load is the first, after a cup has sent a marble down each of these outlets.
pub spec fn is_poured(before: [Int], after: [Int], cup: Place, outlets: [Place]) -> Bool {
  after.size == before.size and every other in 0..after.size {
    after[other]
      == before[other] + outlets.count_of(other) - (if other == cup { outlets.size } else { 0 })
  }
}

pub proof fn tip_uses_energy(layout: Layout, before: [Int], after: [Int], cup: Place) {
  require layout.drains() and cup < before.size and before.size == layout.cup_count()
  require is_poured(before, after, cup, layout.outlets[cup])
  claim energy(layout, after, after.size) < energy(layout, before, before.size)

  pouring_moves_energy(layout, before, after, cup, layout.outlets[cup], before.size)
  outlets_are_lower(layout, cup)
}

spec fn height_among(layout: Layout, place: Place, cups: Size) -> Int {
  if place < cups { height(layout, place) } else { 0 }
}

proof fn pouring_moves_energy(
  layout: Layout,
  before: [Int],
  after: [Int],
  cup: Place,
  outlets: [Place],
  cups: Size,
) {
  require cups <= before.size and is_poured(before, after, cup, outlets)
  claim energy(layout, after, cups)
    == energy(layout, before, cups)
      + outlets.sum(next => height_among(layout, next, cups))
      - outlets.size * height_among(layout, cup, cups)

  if cups > 0 {
    pouring_moves_energy(layout, before, after, cup, outlets, cups - 1)
    one_more_cup(layout, outlets, cups)
  }
}

proof fn one_more_cup(layout: Layout, outlets: [Place], cups: Size) {
  require cups > 0
  claim outlets.sum(next => height_among(layout, next, cups))
    == outlets.sum(next => height_among(layout, next, cups - 1))
      + outlets.count_of(cups - 1) * height(layout, cups - 1)

  if outlets.size > 0 { one_more_cup(layout, outlets[..outlets.size - 1], cups) }
}

// On average, a cup's outlets lead to places that are lower than it is.
proof fn outlets_are_lower(layout: Layout, cup: Place) {
  require layout.drains() and cup < layout.cup_count()
  claim layout.outlets[cup].sum(next => height(layout, next))
    < layout.outlets[cup].size * height(layout, cup)

  outlets = layout.outlets[cup]
  hops = hops_down(layout, cup, 0)
  if outlets.find_where(next => layout.leads_down(next, hops - 1)) is some(nearer) {
    headroom_shrinks(layout, hops_down(layout, outlets[nearer], 0), hops - 1)
    sum_without(outlets, nearer, next => height(layout, next))
    sum_bounds(outlets.without(nearer), next => height(layout, next), 0, ceiling(layout))

    // The nearer outlet alone has more headroom than all of the cup's marbles had.
    prove headroom(layout, hops - 1) > outlets.size * headroom(layout, hops)
  }
}

proof fn headroom_shrinks(layout: Layout, near: Int, far: Int) {
  require near <= far
  claim headroom(layout, far) <= headroom(layout, near)
  decreases far - near

  if near < far { headroom_shrinks(layout, near + 1, far) }
}
