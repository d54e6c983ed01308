// Plays the full wall against a plain model, which has only counts and shares no code with the
// rules. The proofs are about calls that return, so this is also where a panic would show.
import random { Rng }
import shading { Vec2, vec2 }
import ../drawing { Drawing }
import ../patterns { Pattern }
import ../rules/layout { Layout, Place }
import ../rules/machine { Handful, Tip }
import ../rules/preview { Fate }
import ../scene { center_of }
import ../tools { Tool }
import ../world { Controls, World }

const stopped = Controls { is_screw_running: false }

// Lifts can make a cascade last for ages, so the model gives up here. It's more tips than a preview
// can work out in one frame.
const most_tips = 250_000

// What each cup and each spot on the floor would hold, if the rolling marbles landed.
fn held_on_landing(world: World) -> List<Int> {
  var held = world.machine.cups.map(cup => Int(cup.marbles.size)) + List.filled(64, 0)
  for trip in world.machine.trips { held[trip.to] += 1 }
  held
}

// How often each cup would tip, if the rolling marbles landed and these cups got one more.
fn tips_to_come(world: World, layout: Layout, fed: [Place]) -> List<Int>? {
  var held = held_on_landing(world)
  for place in fed { held[place] += 1 }
  var tips = List.filled(2048, 0), pending = List.filled_by(2048, cup => Size(cup))
  var count = 0
  while pending.pop() is some(cup) {
    outlets = layout.outlets.get(cup) else continue
    while held[cup] >= outlets.size {
      count += 1
      if count > most_tips { return none }
      held[cup] -= outlets.size
      tips[cup] += 1
      for next in outlets { held[next] += 1 }
      pending.extend(outlets)
    }
  }

  tips
}

fn some_point(edit rng: Rng) -> Vec2 {
  vec2(F32(rng.float() * 68.0 - 2.0), F32(rng.float() * 32.0 - 2.0))
}

// A stroke of Drop leaves the layout alone. Fill and Empty are tried in `rearrange`.
const stroking_tools: List<Tool> = [:drop, :link, :route, :comb, :cut]

// Does what a builder might, without waiting for the wall to settle, and undoes any flagged stroke.
fn meddle(edit world: World, edit drawn: Drawing, edit rng: Rng) {
  match rng.below(8) {
    0 => world.top_up()
    1 | 2 => world.drop(rng.below(2048))
    else => {
      (before, from) = (copy drawn, some_point(edit rng))
      drawn.stroke(
        stroking_tools[rng.below(stroking_tools.size)],
        from,
        from.mix(some_point(edit rng), 0.2),
      )
      world.redraw(drawn.layout)
      expect Drawing.read(drawn.to_text()) == drawn
      if world.machine.is_flagged() { drawn = before }
    }
  }

  controls = Controls { is_screw_running: rng.chance(0.5), screw_rate: 8.0 }
  world.redraw(drawn.layout)
  world.advance(rng.float() * 0.3, controls)
  world.preview(rng.below(2048), controls)
}

// Returns the world, the layout that it should be running, and a cup to try.
fn meddled(pattern: Pattern, seed: u32) -> (World, Layout, Place) {
  var rng = random.new(seed), drawn = Drawing.of(pattern)
  var world = World(drawn.layout, seed)
  for _ in 0..8 { meddle(edit world, edit drawn, edit rng) }
  (world, drawn.layout, rng.below(2048))
}

fn fate_of(tips_if_fed: Int, tips_if_unfed: Int) -> Fate {
  if tips_if_fed > tips_if_unfed { return :tips }
  if tips_if_unfed > 0 { :tips_anyway } else { :stays }
}

// Returns false if the cascade was too long for the model.
fn compare_with_model(
  take world: World,
  layout: Layout,
  cup: Place,
  handful: Handful,
) -> ignorable Bool {
  controls = Controls { ..stopped, handful }
  dropped = List.filled(min(handful, world.machine.rack.queue.size), cup)
  fed = tips_to_come(world, layout, dropped) else {
    world.preview(none, controls)
    world.preview(cup, controls)
    expect world.hover.outlook?.is_complete == false
    return false
  }

  unfed = tips_to_come(world, layout, []) else panic("fewer marbles tip less")
  world.preview(cup, controls)
  while world.hover.outlook?.is_complete != true { world.preview(cup, controls) }
  expect world.hover.outlook?.fates == List.filled_by(2048, k => fate_of(fed[k], unfed[k]))

  // Most walls are at rest within a minute. On the others, the model says what's left to tip.
  world.drop(cup, handful: handful)
  var tips = List<Tip>()
  for _ in 0..60 {
    if not world.machine.is_at_rest() { tips.append(world.advance(1.0, stopped)) }
  }

  var total = tips_to_come(world, layout, []) else panic("the cascade has grown")
  for tip in tips { total[tip.cup] += 1 }
  expect total == fed
  true
}

test "after any meddling, the preview and the real cascade agree with the model" (
  pattern: Pattern,
  seed: u32,
  handful: Handful,
) {
  set_time_limit(5m)
  (world, layout, cup) = meddled(pattern, seed)
  compare_with_model(world, layout, cup, each(1, handful))
}

test "a cascade that lifts keep going for ages is said to be still counting" {
  (world, layout, cup) = meddled(:switchbacks, 14)
  expect not world.machine.is_flagged() and not compare_with_model(world, layout, cup, 1)
}

test "one drop on a resting wall leaves one wash, over just the cups that the model tips" {
  set_time_limit(2m)
  layout = each(Pattern.all).layout()
  var world = World(layout, 1)
  cups = List.filled_by(2048, cup => Size(cup))
  first = cups[600..].first_where(
    cup => world.machine.cups[cup].marbles.size + 1 == layout.outlets[cup].size
  ) else panic("some cup is nearly full")
  handful = each(1, 20)
  tips = tips_to_come(world, layout, List.filled(handful, first)) else panic("the cascade is short")
  tipped = cups.filter(cup => tips[cup] > 0)

  world.drop(first, handful: handful)
  while not world.machine.is_at_rest() { world.advance(0.1, stopped) }
  [wash] = world.cascades.visible else panic("there is one wash")
  expect cups.filter(cup => wash.reached_after[cup] >= 0) == tipped
  expect wash.is_over and wash.strength > 0.9 and world.cascades.largest == tipped.size

  // Nothing is drawn outside its bounds.
  expect tipped.all(cup => wash.bounds.including(center_of(cup)) == wash.bounds)
}

// Fills, empties, drops and rewinds on a running wall. `drops` is the model's memory.
fn rearrange(edit world: World, edit drops: List<(List<Int>, Place)>, edit rng: Rng) {
  var expected = held_on_landing(world)[..2048].map(count => count)
  from = some_point(edit rng)
  cups = tools.cups_crossed(from, from.mix(some_point(edit rng), 0.5))
  match rng.below(4) {
    0 => {
      var spares = world.machine.rack.queue.size - 100
      for cup in cups {
        while spares > 0 and expected[cup] + 1 < world.machine.tally.layout.outlets[cup].size {
          expected[cup] += 1
          spares -= 1
        }
      }

      world.fill(cups)
    }
    1 => {
      for cup in cups {
        expected[cup] = world.machine.trips.count(trip => trip.to == cup)
      }

      world.empty(cups)
    }
    2 => {
      (cup, handful) = (rng.below(2048), 1 + rng.below(20))
      spares = world.machine.rack.queue.size
      if spares > 0 { drops.push((expected, cup)) }
      expected[cup] += min(handful, spares)
      world.drop(cup, handful: handful)
    }
    else => {
      world.rewind()
      if drops.pop() is some((counts, cup)) {
        expect world.machine.trips.is_empty() and world.start == cup
        expected = counts
      }
    }
  }

  expect held_on_landing(world)[..2048] == expected
}

test "Fill, Empty and Rewind agree with the model, and so does a preview straight after them" (
  pattern: Pattern,
  seed: u32,
  handful: Handful,
) {
  set_time_limit(5m)
  var rng = random.new(seed), world = World(pattern.layout(), seed)
  var drops = List<(List<Int>, Place)>()
  cup = rng.below(2048)
  for _ in 0..10 {
    world.advance(rng.float() * 0.3, Controls { screw_rate: 8.0 })
    world.preview(cup, stopped)
    rearrange(edit world, edit drops, edit rng)
  }

  compare_with_model(world, pattern.layout(), cup, each(1, handful))
}
