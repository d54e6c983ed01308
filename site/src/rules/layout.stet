// Where each cup's outlets lead, and which cups have no way down to the floor.

// The cups are numbered from 0, and every number past the last cup is a spot on the floor.
pub type Place = Size

// The rules don't tell a chute from a lift. Each is an outlet, which leads to some place.
pub data Layout { outlets: List<List<Place>> }

pub fn Layout.cup_count(self) -> Size { @outlets.size }

pub fn Layout.is_floor(self, place: Place) -> Bool { place >= @outlets.size }

// A cup tips once it holds a marble for each of its outlets. One that has no outlets never tips.
pub fn Layout.tips_with(self, cup: Place, marbles: Int) -> Bool {
  require cup < @cup_count()

  0 < @outlets[cup].size <= marbles
}

// Whether a marble could get from this place to the floor by no more than `hops` outlets.
pub spec fn Layout.leads_down(self, place: Place, hops: Int) -> Bool {
  decreases max(hops, 0)

  if place >= @outlets.size { return true }
  hops > 0 and any next in @outlets[place] { @leads_down(next, hops - 1) }
}

// Whether every cup has a way down to the floor.
pub spec fn Layout.drains(self) -> Bool {
  every cup in 0..@cup_count() {
    any hops: Int { @leads_down(cup, hops) }
  }
}

// A cup's flag is set exactly when it's stranded, with no way down to the floor.
pub spec fn Layout.has_flags(self, flags: [Bool]) -> Bool {
  flags.size == @cup_count() and every cup in 0..@cup_count() {
    flags[cup] == every hops: Int { not @leads_down(cup, hops) }
  }
}

pub fn Layout.find_stranded(self) -> List<Bool> {
  claim @has_flags(result)

  var ways_down: List<Size?> = List.filled(@cup_count(), none)
  loop {
    if not @extend_ways_down(edit ways_down) { break }
  }

  prove every cup in 0..@cup_count() {
    every hops: Int {
      if ways_down[cup] is none { not @leads_down(cup, hops) }
    }
  } by {
    no_way_out(self, ways_down, cup, hops)
  }

  ways_down.map(hops => hops is none)
}

// Gives a way down to each cup that has an outlet to a place with one, and says if any was new.
// Most outlets lead to later cups, so going backward finds nearly all of them in one sweep.
fn Layout.extend_ways_down(self, edit ways_down: List<Size?>) -> Bool {
  proved require @are_ways_down(ways_down)
  claim @are_ways_down(ways_down)
  claim result or @is_sealed_from(ways_down, 0)

  var found_any = false
  for cup in reverse 0..@cup_count() {
    if ways_down[cup] is none and @way_down_from(cup, ways_down) is some(hops) {
      ways_down[cup] = hops
      found_any = true
    }
  }

  found_any
}

fn Layout.way_down_from(self, cup: Place, ways_down: [Size?]) -> Size? {
  proved require cup < @cup_count() and @are_ways_down(ways_down)
  claim if result is some(hops) { @leads_down(cup, hops) } else { @is_shut_in(cup, ways_down) }

  for next in @outlets[cup] {
    if @is_floor(next) { return 1 }
    if ways_down[next] is some(hops) { return hops + 1 }
  }

  none
}

// Each number in the list is the length of a real way down from its cup.
spec fn Layout.are_ways_down(self, ways_down: [Size?]) -> Bool {
  ways_down.size == @cup_count() and every cup in 0..@cup_count() {
    if ways_down[cup] is some(hops) { @leads_down(cup, hops) }
  }
}

// All of this cup's outlets lead to cups for which no way down is known.
spec fn Layout.is_shut_in(self, cup: Place, ways_down: [Size?]) -> Bool {
  every next in @outlets[cup] { next < @cup_count() and ways_down[next] is none }
}

spec fn Layout.is_sealed_from(self, ways_down: [Size?], first: Int) -> Bool {
  every cup in first..@cup_count() {
    if ways_down[cup] is none { @is_shut_in(cup, ways_down) }
  }
}

// If some cups lead only to each other, no number of hops gets a marble out of them.
proof fn no_way_out(layout: Layout, ways_down: [Size?], cup: Place, hops: Int) {
  require ways_down.size == layout.cup_count() and layout.is_sealed_from(ways_down, 0)
  require cup < layout.cup_count() and ways_down[cup] is none
  claim not layout.leads_down(cup, hops)
  decreases max(hops, 0)

  if hops > 0 {
    prove every next in layout.outlets[cup] { not layout.leads_down(next, hops - 1) } by {
      no_way_out(layout, ways_down, next, hops - 1)
    }
  }
}
