// The machine, along with everything else that the picture of it needs.
import random { Rng }
import ./patterns
import ./rules/layout { Layout }
import ./rules/machine { Machine }

pub type World { pub readonly machine: Machine, rng: Rng }

pub fn World.new(layout: Layout, seed: Int) -> World {
  var rng = random.new(seed)
  World { machine: Machine(layout, patterns.primed_load(layout, edit rng)), rng }
}
