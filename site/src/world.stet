// The machine, along with everything else that the picture of it needs.
import random { Rng }
import ./patterns
import ./rules/grid
import ./rules/layout { Layout }
import ./rules/machine { Machine }

pub const ticks_per_second = 60.0

// `screw_rate` is in marbles a second, and `speed` scales time for the whole machine.
pub data Controls { is_screw_running: Bool = true, screw_rate: F64 = 1.5, speed: F64 = 1.0 }

pub type World {
  pub readonly machine: Machine,
  // How far the screw is through its current turn, from 0 to 1.
  pub readonly screw_phase: F64 = 0.9,
  // The part of a tick that has passed since the machine's last one.
  spare_time: F64 = 0.0,
  rng: Rng,
}

pub fn World.new(layout: Layout, seed: Int) -> World {
  var rng = random.new(seed)
  World { machine: Machine(layout, patterns.primed_load(layout, edit rng)), rng }
}

// The time in ticks, with a fraction so that slow motion is smooth.
pub fn World.time(self) -> F64 { F64(@machine.now) + @spare_time }

pub fn World.advance(edit self, seconds: F64, controls: Controls) {
  if @machine.is_flagged() { return }
  @spare_time += seconds * controls.speed * ticks_per_second
  while @spare_time >= 1.0 {
    @spare_time -= 1.0
    if controls.is_screw_running { @turn_screw(controls.screw_rate / ticks_per_second) }
    @machine.step()
  }
}

fn World.turn_screw(edit self, turns: F64) {
  @screw_phase += turns
  if @screw_phase >= 1.0 {
    @screw_phase -= 1.0
    @machine.turn_screw(@rng.below(grid.columns))
  }
}
