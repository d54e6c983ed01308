import random
import ./patterns { Pattern }
import ./rules/machine { Source }

fn is_near(a: Vec2, b: Vec2) -> Bool { (a - b).length() < 0.01 }

fn trip(from: Source, to: Size) -> Trip {
  Trip { marble: 0, from, to, cascade: 1, start: 100, end: 160 }
}

test "a trip starts where its marble was, and ends in its cup or on the floor" {
  expect is_near(along(trip(:cup(3), 67), 100.0), vec2(3.31, 0))
  expect is_near(along(trip(:screw, 67), 100.0), screw_top)
  expect is_near(
    along(trip(each(Source.cup(3), Source.screw, Source.hand), 67), 160.0),
    vec2(3.5, 0.9),
  )
  expect is_near(along(trip(:cup(1990), 2054), 160.0), vec2(6, floor_y))
}

test "each marble of a handful can be seen above its cup, and they all end in it" {
  var machine = Machine(Pattern.rain.layout(), List.filled(grid.cup_count, 0))
  trips = machine.drop(3, handful: 20)
  starts = trips.map(dropped => along(dropped, 0.0))
  expect is_near(starts[0], vec2(3, -1.2))
  for seat, start in starts {
    expect (start - starts[0]).length() < 0.8 and is_near(along(trips[seat], 14.0), vec2(3, 0))
    expect starts[..seat].all(other => (start - other).length() > scene.marble_radius)
  }
}

test "a marble joins the rack at the spot where it landed" {
  var rack = Rack(0, 0), found = [Vec2.zero()]
  rack.catch_marble(0, 6, 160)
  line_up(rack, 160.0, 0, edit found)
  expect is_near(found[0], vec2(6, floor_y))
}

test "no two marbles at rest are in the same place" {
  machine = Machine(Pattern.lakes.layout(), List.filled_by(grid.cup_count, cup => cup % 4))
  places = positions(machine, 100.0, 0.5)
    .map(at => ((at.x * 10).round().to_int_clamped(), (at.y * 10).round().to_int_clamped()))
  expect Set.of(places).size == 4000
}

// How many columns a point of the rack's track is from the lowest shelf's left end, give or take
// the turns.
fn way_to_go(seen: Vec2) -> F32 {
  shelf = ((34 - seen.y) / 0.3).round()
  across = seen.x + 1
  shelf * 66 + if shelf.to_int_clamped() % 2 == 0 { across } else { 65.5 - across }
}

test "however they arrive, the rack's marbles keep apart, and roll on until they join the queue" {
  set_time_limit(5m)

  // So many marbles are waiting for the screw, and so many more land within so many ticks.
  (waiting, landing, ticks) = each((0, 4000, 1), (100, 3800, 480), (2000, 2000, 60), (0, 300, 900))
  var rng = random.new(1), rack = Rack(0, waiting)
  var found = List.filled(4000, Vec2.zero()), last = List.filled(4000, F32(9999))
  for now in 0..10_500 by 60 {
    while rack.queue.size < waiting + min(landing * now / ticks, landing) {
      rack.catch_marble(rack.queue.size, rng.below(64), now - rng.below(min(ticks, 60)))
    }

    line_up(rack, F64(now), 0, edit found)
    var is_queuing = true
    for place, spare in rack.queue {
      seen = found[spare.marble]
      gap = (
        seen - if place == 0 { way_back.screw_foot } else { found[rack.queue[place - 1].marble] }
      ).length()
      expect (now, seen.y > 29.199, gap > 0.2) == (now, true, true)

      // A marble only stands still behind one that the screw could take.
      is_queuing = is_queuing and gap < 0.26 and rack.queue[0].due <= now
      expect is_queuing or way_to_go(seen) < last[spare.marble]
      last[spare.marble] = way_to_go(seen)
    }

    expect is_queuing or now < 10_000
  }
}
