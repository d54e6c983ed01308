// Where each marble is seen. The rules only say which part of the machine has it.
import shading { Vec2, direction, exp, mix, saturate, vec2 }
import ./rules/grid
import ./rules/machine { Machine, Trip, marble_count }
import ./rules/rack { Rack, ticks_per_marble }
import ./scene { center_of, floor_y }
import ./way_back { on_rack, on_rail, on_screw, screw_distance, screw_top }

const ticks_to_fall: F32 = 14

// A marble that's pushed along the rack still has this share of its own way to go, so it doesn't
// reach the screw before the screw can take it. With much more, 4,000 wouldn't fit on the track.
const way_left_when_pushed: F32 = 0.1

// Every marble's position, by its number. `time` is in ticks.
pub fn positions(machine: Machine, time: F64, screw_phase: F32) -> List<Vec2> {
  var found = List.filled(marble_count, Vec2.zero())
  for place, cup in machine.cups {
    for seat, marble in cup.marbles {
      found[marble] = center_of(place) + seat_offset(seat, cup.marbles.size)
    }
  }

  for trip in machine.trips { found[trip.marble] = along(trip, time) }
  for turns, pocket in machine.screw {
    if pocket is some(marble) { found[marble] = on_screw(F32(turns) + screw_phase) }
  }

  line_up(machine.rack, time, screw_phase, edit found)
  found
}

// Each marble rolls down the rack until it meets the queue, whose first creeps up to the screw.
// Marbles that land in a crowd push those ahead along, since there's no more track behind them.
fn line_up(rack: Rack, time: F64, screw_phase: F32, edit found: [Vec2]) {
  alone = rack.queue.map(spare => F32((F64(spare.due) - time) / F64(ticks_per_marble)))
  var pushed = copy alone
  for place in reverse 1..pushed.size {
    pushed[place - 1] = min(pushed[place - 1], pushed[place] - 1)
  }

  var distance = screw_distance - screw_phase
  for place, spare in rack.queue {
    nearest = min(alone[place], alone[place] * way_left_when_pushed)
    distance = max(distance + 1, max(pushed[place], nearest))
    found[spare.marble] = on_rack(distance)
  }
}

// Marbles pile up in a cup in layers of two and three.
fn seat_offset(seat: Int, marbles: Int) -> Vec2 {
  if marbles == 1 { return vec2(0, 0.155) }
  (x, y): (F32, F32) = match seat % 5 {
    0 => (-0.125, 0.09)
    1 => (0.125, 0.09)
    2 => (0, -0.126)
    3 => (-0.25, -0.126)
    else => (0.25, -0.126)
  }

  vec2(x, y - F32(seat / 5) * 0.433)
}

// A handful's marbles lie round its first one, like the seeds of a sunflower.
fn in_hand(seat: Int) -> Vec2 { direction(F32(seat) * 2.4) * (F32(seat).sqrt() * 0.17) }

// Where a marble on this trip is at the given time.
pub fn along(trip: Trip, time: F64) -> Vec2 {
  (ticks, length) = (F32(time - F64(trip.start)), F32(trip.end - trip.start))
  progress = saturate(ticks / length)
  goal = center_of(trip.to)
  landing = vec2(goal.x, if trip.to >= grid.cup_count { floor_y } else { goal.y })
  match trip.from {
    :cup(cup) => {
      track = scene.track(cup, trip.to)
      track.at(saturate(progress * 1.4 - 0.15)).mix(landing, saturate(progress * 5 - 4))
    }
    :hand => landing + (in_hand(trip.seat) - vec2(0, 1.2)) * (1 - progress * progress)
    :screw => {
      rolled = saturate(ticks / (length - ticks_to_fall))
      fallen = saturate(1 - (length - ticks) / ticks_to_fall)
      on_rail(mix(screw_top.x, goal.x, rolled)).mix(landing, fallen * fallen)
    }
  }
}

// Moves each marble part of the way to where it belongs. That rounds off the corners of a trip, and
// lets marbles shift smoothly when a neighbor comes or goes.
pub fn ease(edit seen: [Vec2], goals: [Vec2], ticks: F32) {
  share = 1 - exp(-ticks * 0.7)
  for marble, goal in goals { seen[marble] = seen[marble].mix(goal, share) }
}

// A marble that has just joined the rack eases to its place from the floor, and not from the wall,
// where it would pass over the cups.
pub fn bring_down(rack: Rack, edit seen: [Vec2]) {
  for spare in rack.queue { seen[spare.marble].y = max(seen[spare.marble].y, floor_y) }
}
