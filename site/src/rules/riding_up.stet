// Why a marble in the rack gets back to the wall. The page never calls anything in this file.
//
// While it rolls down the rack, others may land ahead of it. Once it has rolled all the way, none
// can, and each turn of the screw brings it one place nearer the top.
import ./layout { Place }
import ./machine { Machine, marble_count, screw_pockets }
import ./rack { Marble, longest_roll }

// Follow a marble from the rack. In each tick, the screw may or may not turn toward some cup.
pub fn a_marble_rides_back_up(take machine: Machine, marble: Marble, ticks: [Place?]) -> Bool {
  require not machine.is_flagged() and machine.rack.queue.any(spare => spare.marble == marble)

  // Once it has had time to roll down the rack, it leaves the screw's top within 4,048 turns.
  claim result

  rolled_by = machine.now + longest_roll
  var turns_left = marble_count + screw_pockets
  for turn in ticks {
    // The marble is never more turns from the top than are left.
    invariant not machine.is_flagged() and is_on_way_up(machine, marble, rolled_by, turns_left)

    // Those only start to count once it has rolled all the way.
    invariant machine.now >= rolled_by or turns_left == marble_count + screw_pockets

    if turn is some(cup) {
      machine.turn_screw(cup)
      if has_left_screw(machine, marble, cup) { return true }
      if machine.now >= rolled_by { turns_left -= 1 }
      if turns_left == 0 { return false }
    }

    spec turned = machine
    machine.step()
    proof step_keeps_place(turned, machine, marble, rolled_by, turns_left)
  }

  true
}

fn has_left_screw(machine: Machine, marble: Marble, cup: Place) -> Bool {
  machine.trips.last() is some(trip)
    and trip.marble == marble
    and trip.from == :screw
    and trip.to == cup
}

// Whether a marble is on the screw or in the rack, no more than this many turns from the top.
spec fn is_on_way_up(machine: Machine, marble: Marble, rolled_by: Int, turns: Int) -> Bool {
  (any height, pocket in machine.screw { pocket == marble and screw_pockets - height <= turns })
    or any place, spare in machine.rack.queue {
      spare.marble == marble and spare.due <= rolled_by and place + screw_pockets < turns
    }
}

proof fn step_keeps_place(
  before: Machine,
  after: Machine,
  marble: Marble,
  rolled_by: Int,
  turns: Int,
) {
  require after.screw == before.screw and after.rack.keeps_places(before.rack, before.now)
  require before.now >= rolled_by or turns == marble_count + screw_pockets
  require is_on_way_up(before, marble, rolled_by, turns)
  claim is_on_way_up(after, marble, rolled_by, turns)
}
