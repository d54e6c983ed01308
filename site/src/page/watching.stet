// Holds the preview back after a drop, since it would cover the cascade that was just started.
import ../rules/layout { Place }
import ../rules/machine { Trip }
import ../world { World }
import ./stage

// One of a drop's marbles, and how many drops the world remembered just after it.
data Watch { marble: Trip, drops: Int }

// It lasts while the pointer stays on the cup and the cascade runs. Rewind, a set-up and a new wall
// each forget the drop, and then an unrelated cascade may be given its number.
fn Watch.goes_on(self, world: World, pointed_cup: Place?) -> Bool {
  @marble.to == pointed_cup
    and world.drops.size == @drops
    and world.machine.trips.any(trip => trip.cascade == @marble.cascade)
}

var watch: Watch? = none

// A drop that was refused has no trips, and so leaves nothing to watch.
pub fn follow_drop(trips: [Trip], world: World) {
  @watch = trips.last().map(marble => Watch { marble, drops: world.drops.size })
}

pub fn cup_to_preview(world: World) -> Place? {
  cup = stage.cup_to_drop_in()
  if @watch is some(current) and current.goes_on(world, cup) { return none }
  @watch = none
  cup
}
