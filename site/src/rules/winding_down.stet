// Why a machine that's left alone comes to rest. Nothing in this file runs.
//
// In each tick, either a cup tips and uses some energy, or the wait for the last marble to land
// gets shorter. A tip may lengthen that wait, but only to the length of one trip.
part of machine

// With nothing added, a machine that isn't flagged is at rest after this many ticks at the most.
// The number is vast, so it only shows that the machine does stop.
pub spec fn Machine.ticks_to_rest(self) -> Int {
  opaque

  claim result >= 0 and (result == 0) == @is_at_rest()

  if @is_at_rest() { return 0 }
  @tally.energy() * (longest_trip + 1) + (last_landing(@trips, @now) - @now) + 1
}

spec fn last_landing(trips: [Trip], now: Int) -> Int {
  claim result >= now and every trip in trips { trip.end <= result }
  claim result == now or any trip in trips { trip.end == result }

  last = trips.last() else return now
  max(last_landing(trips[..trips.size - 1], now), last.end)
}

// Whether each tick since then has brought the machine a tick nearer to rest.
pub spec fn Machine.has_wound_down(self, before: Machine) -> Bool {
  @now >= before.now and @ticks_to_rest() <= max(before.ticks_to_rest() - (@now - before.now), 0)
}

proof fn tick_winds_down(before: Machine, after: Machine, has_tipped: Bool) {
  require after.now == before.now + 1 and if before.is_at_rest() { after.is_at_rest() }
  require after.tally.energy() <= before.tally.energy() - Int(has_tipped)
  require has_tipped or every trip in after.trips { before.trips.has(trip) }
  require has_tipped or before.is_at_rest() or not before.trips.is_empty()
  claim after.has_wound_down(before)
}
