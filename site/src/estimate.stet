// While the screw runs no preview can be exact, so the hover shows an estimate. That's a count from
// a snapshot of what the cups hold, and `next_step` has the whole rule for when it's retaken.
part of hover

const frames_per_snapshot = 10

data Snapshot {
  tally: Tally,
  // How many frames have counted from it.
  age: Int = 0,
  // If marbles were falling from the hand when it was taken, the tick at which they land.
  landing: Int?,
  // Whether Fill, Empty or Top up has been used since.
  is_interrupted: Bool = false,
}

fn Snapshot.of(machine: Machine) -> Snapshot {
  Snapshot {
    tally: Tally(machine.tally.layout, machine.cups.map(cup => Int(cup.marbles.size))),
    landing: machine.trips.filter(trip => trip.from == :hand).map(trip => trip.end).max(),
  }
}

type Step =
  // Takes a new snapshot, and throws the last answer away.
  | start_afresh
  // Takes a new snapshot. So that the picture doesn't flicker, the last answer stays up meanwhile.
  | count_again
  | count_on
  // The count is too long to wait for, so what it has found so far replaces the last answer.
  | show_progress

fn Hover.next_step(self, machine: Machine, request: Request) -> Step {
  // An estimate starts afresh for another cup or handful, after Fill, Empty or Top up, and again
  // when the marbles that were then falling have landed.
  if request != @request { return :start_afresh }
  snapshot = @snapshot else return :count_again
  if snapshot.is_interrupted { return :start_afresh }
  if snapshot.landing is some(tick) and tick <= machine.now { return :start_afresh }

  // Otherwise it keeps up with the wall, though only a new layout cuts a count short.
  if snapshot.tally.layout != machine.tally.layout { return :count_again }
  is_counting = @preview?.is_done() == false
  if snapshot.age >= frames_per_snapshot and not is_counting { return :count_again }
  if snapshot.age > frames_per_snapshot { :show_progress } else { :count_on }
}

// Call this on each frame while the screw runs.
pub fn Hover.follow_roughly(edit self, machine: Machine, request: Request, marbles: Size) {
  claim @request == request and @outlook is some(shown) and shown.is_of(request.cup, marbles)
  claim if (old self).owes_fresh_start(request) { @is_fresh(machine) }

  step = @next_step(machine, request)
  if step == :start_afresh { self = Hover { request } }
  if step == :count_again { @snapshot = none }
  var snapshot = @snapshot.take() else Snapshot.of(machine)
  snapshot.age += 1
  current = continue_preview(@preview.take(), snapshot.tally, request.cup, marbles)

  has_answer = @outlook is some(shown) and shown.is_of(request.cup, marbles) and shown.is_complete
  if current.is_done() or not has_answer or step == :show_progress {
    @outlook = outlook_from(current, snapshot.tally)
  }

  @preview = current
  @snapshot = snapshot
}

// Fill, Empty and Top up call this, and the estimate's count is dropped at once. An exact preview
// notices them for itself.
pub fn Hover.interrupt_estimate(edit self) {
  if edit @snapshot is some(snapshot) {
    snapshot.is_interrupted = true
    @preview = none
  }
}

pub fn Hover.is_estimating(self) -> Bool { @snapshot is not none }

pub spec fn Hover.is_interrupted(self) -> Bool {
  @snapshot is some(snapshot) and snapshot.is_interrupted
}

// Whether there's no earlier answer, or it was interrupted, or it was for another cup or handful.
pub spec fn Hover.owes_fresh_start(self, request: Request) -> Bool {
  (@outlook is none and @snapshot is none) or @is_interrupted() or @request != request
}

// Whether what's shown is exact for a wall that has just the marbles that are now in the cups.
pub spec fn Hover.is_fresh(self, machine: Machine) -> Bool {
  @snapshot?.tally is some(held)
    and held.layout == machine.tally.layout
    and held.load.size == machine.cups.size
    and (every place, cup in machine.cups { held.load[place] == cup.marbles.size })
    and @outlook is some(shown)
    and shown.is_exact_for(held)
}
