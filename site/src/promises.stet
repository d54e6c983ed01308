// Rules that span several frames. Each function plays a story by the calls that the page makes, and
// its claim is proved for every world and every run of frames. The page never calls these.
import ./report { Report }
import ./rules/grid { cup_count }
import ./rules/layout { Place }
import ./rules/machine { Machine, Tip }
import ./rules/tally { history_does_not_matter, order_does_not_matter }
import ./world { Controls, World }

// Preview a cup with the screw stopped, drop the handful in it, and let the wall come to rest.
pub fn the_preview_comes_true(
  take world: World,
  cup: Place,
  controls: Controls,
  frames: [F64],
) -> ProofOnly<Bool> {
  require cup < cup_count and not controls.is_screw_running
  require not world.machine.is_flagged() and not world.machine.rack.queue.is_empty()

  // The cups that tip are just those that a complete preview marked.
  claim result

  world.preview(cup, controls)
  shown = copy (world.hover.outlook else return proof_only(false))
  world.drop(cup, handful: controls.handful)
  tips = play(edit world, controls, frames)
  if not shown.is_complete or not world.machine.is_at_rest() { return proof_only(true) }

  prove world.machine.tally.is_settled()
  proof_only(
    shown.fates.size == cup_count and every other in 0..cup_count {
      (shown.fates[other] != :stays) == (tips.count(tip => tip.cup == other) > 0)
    },
  )
}

// Point at a cup, whether or not the screw is running, and read what the page is given to say.
pub fn an_estimate_is_called_one(edit world: World, cup: Place, controls: Controls) -> Report {
  require cup < cup_count and not world.machine.is_flagged()
  claim result.outlook?.is_estimate == controls.is_screw_running

  // What isn't called an estimate has the numbers of an exact preview.
  claim if result.outlook is some(said) and not said.is_estimate {
    world.hover.outlook is some(shown)
      and shown.is_exact_for(world.machine.tally)
      and said.marbles == shown.marbles
      and said.is_complete == shown.is_complete
      and said.tips == shown.fates.count(fate => fate == :tips)
      and said.tips_anyway == shown.fates.count(fate => fate == :tips_anyway)
  }

  world.preview(cup, controls)
  Report.of(world)
}

// Keep pointing at a cup with the screw stopped.
pub fn a_preview_finishes(edit world: World, cup: Place, controls: Controls) {
  require cup < cup_count and not controls.is_screw_running and not world.machine.is_flagged()
  claim terminates
  claim world.hover.outlook?.is_complete == true

  world.preview(cup, controls)
  spec marbles = world.hover.outlook?.marbles else 0
  loop {
    invariant identical(world.machine, old world.machine)
      and world.hover.is_following(world.machine.tally, cup, marbles)
    decreases world.hover.sweeps_left()

    world.preview(cup, controls)
    if world.hover.outlook?.is_complete == true { return }
  }
}

// Leave the machine to itself.
pub fn a_cascade_ends(edit machine: Machine) {
  require not machine.is_flagged()
  claim terminates
  claim machine.is_at_rest()

  while not machine.is_at_rest() {
    decreases machine.ticks_to_rest()

    machine.step()
  }
}

// Top up a wall that's at rest, and leave it with the screw stopped.
pub fn topping_up_tips_nothing(take world: World, controls: Controls, frames: [F64]) -> Bool {
  require world.machine.is_at_rest() and not controls.is_screw_running
  claim result

  before = copy world.machine.tally
  world.top_up()
  spec topped_up = world.machine.tally
  _ = play(edit world, controls, frames)
  proof order_does_not_matter(topped_up, world.machine.tally)
  world.machine.tally.tips == before.tips
}

// Drop a handful, let the wall run for any time, with or without the screw, and rewind once.
pub fn one_rewind_takes_a_handful_back(
  edit world: World,
  cup: Place,
  controls: Controls,
  frames: [F64],
) {
  require cup < cup_count
  require not world.machine.is_flagged() and not world.machine.rack.queue.is_empty()

  // No marble of the handful is left on the wall, and no cup is short of one that it had.
  claim world.machine.trips.is_empty() and world.start == cup
  claim every place, held in world.machine.cups {
    held.marbles.size == old world.machine.tally.load[place]
  }

  world.drop(cup, handful: controls.handful)
  _ = play(edit world, controls, frames)
  world.rewind()
}

// With the screw stopped, drop a handful and let the wall come to rest. Rewind, and drop as many
// again. That's the same handful, unless the rack cut it short: a rewind may leave more in the
// rack.
pub fn a_rewound_run_repeats(
  take world: World,
  cup: Place,
  controls: Controls,
  frames: [F64],
  later_frames: [F64],
) -> ProofOnly<Bool> {
  require cup < cup_count and not controls.is_screw_running
  require not world.machine.is_flagged() and not world.machine.rack.queue.is_empty()

  // The second drop isn't refused or cut short, and tips every cup as often as the first did.
  claim result

  spec start = world.machine.tally
  dropped = world.drop(cup, handful: controls.handful).size
  first = play(edit world, controls, frames)
  if not world.machine.is_at_rest() { return proof_only(true) }
  spec end = world.machine.tally

  world.rewind()
  spec rewound = world.machine.tally
  if world.drop(cup, handful: dropped).size != dropped { return proof_only(false) }
  second = play(edit world, controls, later_frames)
  if not world.machine.is_at_rest() { return proof_only(true) }

  proof history_does_not_matter(start, end, rewound, world.machine.tally, cup, dropped)
  proof_only(
    every other in 0..cup_count {
      first.count(tip => tip.cup == other) == second.count(tip => tip.cup == other)
    }
  )
}

// Each frame is a number of seconds.
fn play(edit world: World, controls: Controls, frames: [F64]) -> List<Tip> {
  claim controls.is_screw_running or world.machine.tally.starts_like(old world.machine.tally)
  claim world.machine.has_made(result, old world.machine) and world.remembers_as(old world)

  var tips = List<Tip>()
  for seconds in frames { tips.append(world.advance(seconds, controls)) }
  tips
}
