// The world belongs to the task that plays it, so a handler leaves an order for the next frame.
import ../arrangement { Arrangement }
import ../rules/layout { Place }
import ../rules/machine { Handful }
import ../world { World }
import ./dials
import ./engine
import ./shortages
import ./stage
import ./watching

pub type Order =
  | drop(Place, Handful)
  | top_up
  | fill(List<Place>)
  | empty(List<Place>)
  | rewind
  | open(Arrangement)
  | start_over

var waiting: List<Order> = []

pub fn are_waiting() -> Bool { not @waiting.is_empty() }

pub fn ask(order: Order) {
  // These give each cup an exact number of marbles, which the screw would soon spoil.
  if order is :rewind | :open(_) { dials.stop_screw() }
  @waiting.push(order)
}

// With no drop to take back, this mustn't even stop the screw. The last frame's report doesn't know
// of a drop that's still waiting, as when J and W are pressed between two frames.
pub fn rewind() {
  if engine.latest.can_rewind or @waiting.any(order => order is :drop(_, _)) { ask(:rewind) }
}

pub fn take_all() -> List<Order> { replace(edit @waiting, []) }

pub fn carry_out(order: Order, edit world: World) {
  match order {
    :drop(cup, handful) => {
      if world.machine.rack.queue.is_empty() { shortages.tell_of_empty_rack() }
      dropped = world.drop(cup, handful: handful)
      if 0 < dropped.size < handful { shortages.tell_of_short_drop(dropped.size) }
      watching.follow_drop(dropped, world)
    }
    :top_up => {
      left_short = world.top_up()
      if left_short > 0 { shortages.tell_of_short_cups(left_short) }
    }
    :fill(cups) => shortages.note_unfilled(world.fill(cups))
    :empty(cups) => world.empty(cups)
    :rewind => {
      world.rewind()
      show_start(world)
    }
    :open(arrangement) => {
      world.open(arrangement)
      show_start(world)
    }
    :start_over => world = engine.new_world()
  }
}

fn show_start(world: World) {
  if world.start is some(cup) { stage.bring_into_view(cup) }
}
