// What the page says about the world in words and numbers.
import ./world { World }

pub data Report {
  in_cups: Int = 0,
  rolling: Int = 0,
  in_rack: Int = 0,
  on_screw: Int = 0,
  largest_cascade: Int = 0,
}

pub fn Report.of(world: World) -> Report {
  machine = world.machine
  Report {
    in_cups: machine.cups.sum(cup => cup.marbles.size),
    rolling: machine.trips.size,
    in_rack: machine.rack.queue.size,
    on_screw: machine.screw.count(pocket => pocket is not none),
    largest_cascade: world.cascades.largest,
  }
}

pub fn Report.total(self) -> Int { @in_cups + @rolling + @in_rack + @on_screw }
