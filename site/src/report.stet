// What the page says about the world in words and numbers.
import ./rules/machine { marble_count }
import ./world { World }

// How many marbles the hover's outlook is of, and how many cups it has marked in each of its two
// ways.
pub data OutlookSummary {
  marbles: Int = 1,
  tips: Int,
  tips_anyway: Int,
  is_complete: Bool,
  is_estimate: Bool = false,
}

pub data Report {
  in_cups: Int = 0,
  rolling: Int = 0,
  in_rack: Int = 0,
  on_screw: Int = 0,
  largest_cascade: Int = 0,
  stranded_cups: Int = 0,
  outlook: OutlookSummary? = none,
  can_rewind: Bool = false,
}

pub fn Report.of(world: World) -> Report {
  claim result.total() == marble_count
  claim (result.stranded_cups > 0) == world.machine.is_flagged()

  machine = world.machine
  Report {
    in_cups: machine.cups.sum(cup => cup.marbles.size),
    rolling: machine.trips.size,
    in_rack: machine.rack.queue.size,
    on_screw: machine.screw.count(pocket => pocket is not none),
    largest_cascade: world.cascades.largest,
    stranded_cups: machine.stranded.count(is_stranded => is_stranded),
    outlook: world.hover.outlook.map(outlook => OutlookSummary {
      marbles: outlook.marbles,
      tips: outlook.fates.count(fate => fate == :tips),
      tips_anyway: outlook.fates.count(fate => fate == :tips_anyway),
      is_complete: outlook.is_complete,
      is_estimate: world.hover.is_estimating(),
    }),
    can_rewind: world.can_rewind(),
  }
}

pub fn Report.total(self) -> Int { @in_cups + @rolling + @in_rack + @on_screw }

// A layout with enough outlets can hold every marble without tipping, which leaves the screw empty.
pub fn Report.has_run_dry(self) -> Bool { @in_cups > 0 and @in_cups == @total() }
