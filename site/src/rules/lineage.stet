// Which cascade a tip belongs to, in the words that the machine's claims use. Nothing here runs.
part of machine

pub spec fn is_rolling(trips: [Trip], cascade: CascadeId) -> Bool {
  any trip in trips { trip.cascade == cascade }
}

// Whether one of this cascade's marbles gets to a place by the given tick.
spec fn Machine.lands(self, cascade: CascadeId, place: Place, tick: Int) -> Bool {
  any trip in @trips {
    trip.to == place and trip.end <= tick and trip.cascade == cascade
  }
}

// Whether each cup has the cascade of a marble that has just landed in it, or else the one it had.
pub spec fn Machine.has_inherited(self, before: Machine) -> Bool {
  @cups.size == before.cups.size and every place, cup in @cups {
    if any trip in before.trips { trip.to == place and trip.end <= @now } {
      before.lands(cup.cascade, place, @now)
    } else {
      cup.cascade == before.cups[place].cascade
    }
  }
}

// Whether these tips belong to their cups' cascades, and so do all the marbles that have set off.
pub spec fn Machine.has_passed_on(self, tips: [Tip], before: Machine) -> Bool {
  (every tip in tips {
    @cups.get(tip.cup)?.cascade == tip.cascade and is_rolling(@trips, tip.cascade)
  })
    and every trip in @trips {
      before.trips.has(trip)
        or (trip.from is :cup(cup) and tips.has(Tip { cup, cascade: trip.cascade }))
    }
}

spec fn keep_cascades(cups: [Cup], before: [Cup]) -> Bool {
  cups.size == before.size and every place, cup in cups { cup.cascade == before[place].cascade }
}
