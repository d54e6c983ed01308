// The marbles' part of a set-up: how many each cup has, and the starting cup if there is one.
import ./rules/grid { cup_count }
import ./rules/layout { Place }
import ./rules/machine { Machine, marble_count }

pub type Arrangement { pub readonly counts: List<Size>, pub readonly start: Place? }
  // It fits the wall, and asks for no more marbles than there are.
  claim @counts.size == cup_count and @counts.sum() <= marble_count
  claim if @start is some(cup) { cup < cup_count }

// This is for numbers that come from outside.
pub fn Arrangement.checked(take counts: List<Size>, start: Place?) -> Arrangement? {
  if counts.size != cup_count or counts.sum() > marble_count { return none }
  if start is some(cup) and cup >= cup_count { return none }
  Arrangement { counts, start }
}

// A rolling marble counts in the cup that it's bound for.
pub fn Arrangement.of(machine: Machine, start: Place?) -> Arrangement {
  proved require machine.cups.size == cup_count and if start is some(cup) { cup < cup_count }
  claim result.matches(machine) and result.start == start
  claim result.counts.sum() <= marble_count - machine.rack.queue.size

  Arrangement { counts: machine.count_loads(), start }
}

// Whether each cup's number is that of the marbles in it, and on their way to it.
pub spec fn Arrangement.matches(self, machine: Machine) -> Bool {
  machine.cups.size == cup_count
    and every cup, count in @counts { count == machine.tally.load[cup] }
}
