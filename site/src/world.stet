// The machine, along with everything else that the picture of it needs.
import random { Rng }
import shading { Vec2 }
import ./arrangement { Arrangement }
import ./cascades { Cascades }
import ./hover { Hover, Request }
import ./motion
import ./patterns
import ./rules/grid
import ./rules/layout { Layout, Place }
import ./rules/machine { Handful, Machine, Tip, Trip, marble_count, screw_pockets }
import ./rules/rationing { ration }

pub const ticks_per_second = 60.0

// A marble takes a minute or two to roll down the rack, so the screw needs these in the meantime.
const kept_for_screw = 100

const most_rewinds = 20

// `screw_rate` is in marbles a second, and `speed` scales time for the whole machine.
pub data Controls {
  is_screw_running: Bool = true,
  screw_rate: F64 = 1.0,
  speed: F64 = 1.0,
  handful: Handful = 1,
}

pub type World {
  pub readonly machine: Machine,
  pub readonly cascades: Cascades = Cascades.new(),
  pub readonly hover: Hover = Hover.new(),
  // Where each marble is seen, by its number.
  pub readonly marbles: List<Vec2> = [],
  // The tick at which each cup last tipped.
  pub readonly tipped_at: List<Int?> = List.filled(grid.cup_count, none),
  // How far the screw is through its current turn, from 0 to 1.
  pub readonly screw_phase: F64 = 0.9,
  // The part of a tick that has passed since the machine's last one.
  spare_time: F64 = 0.0,
  rng: Rng,
  // The starting cup, which is where a marble was last dropped.
  pub readonly start: Place? = none,
  // The marbles as they were just before each recent drop, with its cup. The latest comes last.
  pub readonly drops: List<Arrangement> = [],
}
  claim @machine.cups.size == grid.cup_count
  claim if @start is some(cup) { cup < grid.cup_count }
  claim @drops.size <= 20

// The seed decides which cups the screw feeds.
pub fn World.new(layout: Layout, seed: Int) -> World {
  require layout.cup_count() == grid.cup_count
  claim result.machine.tally.layout == layout and result.cascades.visible.is_empty()

  // Nothing is about to tip by itself, and there are marbles to drop and to feed the screw.
  claim result.machine.is_at_rest() and result.machine.rack.queue.size >= 100
  claim result.start is none and result.drops.is_empty()

  load = ration(patterns.fresh_load(layout), marble_count - screw_pockets - kept_for_screw)
  var world = World { machine: Machine(layout, load), rng: random.new(seed) }
  world.marbles = world.true_positions()
  world
}

// The time in ticks, with a fraction so that slow motion is smooth.
pub fn World.time(self) -> F64 { F64(@machine.now) + @spare_time }

// Returns the trips of the marbles that could be dropped.
pub fn World.drop(edit self, cup: Place, handful: Handful = 1) -> ignorable List<Trip> {
  require cup < grid.cup_count
  spec before = old @machine
  spec count = min(handful, before.rack.queue.size)

  // The handful goes to the cup that was asked for, as far as the rack allows, unless the wall is
  // flagged.
  claim if before.is_flagged() or before.rack.queue.is_empty() {
    identical(@machine, before)
  } else {
    @machine.has_sent(before, :hand, cup, count)
      and @machine.tally.has_more(before.tally, cup, count)
      and @machine.has_dropped(before, cup, count)
  }

  claim identical(@cascades, old @cascades)
  claim result.size == if before.is_flagged() { 0 } else { count }

  // Only a drop that happens is remembered, and only the twenty-first latest is forgotten.
  claim if before.is_flagged() or before.rack.queue.is_empty() {
    @remembers_as(old self)
  } else {
    @start == cup
      and @drops.last() is some(latest)
      and latest.matches(before)
      and latest.start == cup
      and latest.counts.sum() <= marble_count - before.rack.queue.size
      and @drops == (old @drops)[Int(old @drops.size == 20)..] + [latest]
  }

  arranged = Arrangement.of(@machine, cup)
  trips = @let_fall(cup, handful)
  if trips.is_empty() { return [] }
  if @drops.size == most_rewinds { _ = @drops.remove(0) }
  @drops.push(arranged)
  @start = cup
  trips
}

// Whether it has the same starting cup, and the same drops to go back to.
pub spec fn World.remembers_as(self, other: World) -> Bool {
  @start == other.start and @drops == other.drops
}

fn World.let_fall(edit self, cup: Place, handful: Handful) -> ignorable List<Trip> {
  trips = @machine.drop(cup, handful: handful)

  // The marbles appear above their cup at once, rather than sliding there from the rack.
  for trip in trips { @marbles[trip.marble] = motion.along(trip, @time()) }
  trips
}

// Fills each cup to one marble short of tipping, from the top down, while the rack has spares.
// Returns how many cups it left short for want of them.
pub fn World.top_up(edit self) -> ignorable Int {
  spec before = old @machine

  // No cup is brought to tipping, and the rack keeps its last marbles for the screw.
  claim @machine.tally.is_topped_up_from(before.tally)
  claim @machine.rack.queue.size >= min(before.rack.queue.size, kept_for_screw)
  claim before.is_flagged() or @has_interrupted_estimate(old self)
  claim identical(@cascades, old @cascades) and @remembers_as(old self)

  // It owns up to any cup that's left short, and only blames the spares when they have run out.
  claim before.is_flagged() or (result == 0) == @machine.tally.is_fully_topped_up()
  claim result == 0 or (not before.is_flagged() and @machine.rack.queue.size <= kept_for_screw)

  @fill(grid.all_cups()).size
}

// Tops up these cups in turn, and returns the ones that it left short.
pub fn World.fill(edit self, cups: [Place]) -> ignorable List<Place> {
  require cups.all(cup => cup < grid.cup_count)
  spec before = old @machine

  // It keeps to Top up's rules, and leaves every other cup alone.
  claim @machine.tally.is_topped_up_from(before.tally)
  claim @machine.rack.queue.size >= min(before.rack.queue.size, kept_for_screw)
  claim every cup, load in @machine.tally.load { cups.has(cup) or load == before.tally.load[cup] }
  claim identical(@cascades, old @cascades) and @remembers_as(old self)
  claim if before.is_flagged() { identical(self, old self) and result.is_empty() }
  claim before.is_flagged() or @has_interrupted_estimate(old self)

  // It names just the cups that are still short, and there are only any if the spares ran out.
  claim before.is_flagged() or every cup: Place {
    result.has(cup) == (cups.has(cup) and @machine.tally.is_short(cup))
  }

  claim result.is_empty() or @machine.rack.queue.size <= kept_for_screw

  if @machine.is_flagged() { return [] }
  @hover.interrupt_estimate()
  var left_short = List<Place>()
  for cup in cups {
    room = @machine.tally.layout.outlets[cup].size - 1 - @machine.tally.load[cup]
    spares = max(@machine.rack.queue.size - kept_for_screw, 0)
    @drop_singly(cup, min(room, spares))
    if room > spares { left_short.push(cup) }
  }

  left_short
}

// Whether any estimate that was under way has been interrupted, so that the next one starts afresh.
pub spec fn World.has_interrupted_estimate(self, before: World) -> Bool {
  not before.hover.is_estimating() or @hover.is_interrupted()
}

fn World.drop_singly(edit self, cup: Place, count: Int) {
  require cup < grid.cup_count and count <= @machine.rack.queue.size
  proved require not @machine.is_flagged()
  spec before = old @machine
  claim @machine.has_dropped(before, cup, max(count, 0)) and identical(@cascades, old @cascades)
  claim @remembers_as(old self)

  for done in 0..count {
    invariant @machine.has_dropped(before, cup, done)

    @let_fall(cup, 1)
  }
}

pub fn World.empty(edit self, cups: [Place]) {
  require cups.all(cup => cup < grid.cup_count)
  spec before = old @machine
  claim if before.is_flagged() {
    identical(@machine, before)
  } else {
    @machine.has_emptied(before, cups)
  }

  claim identical(@cascades, old @cascades) and @remembers_as(old self)
  claim before.is_flagged() or @has_interrupted_estimate(old self)

  @machine.empty(cups)
  @hover.interrupt_estimate()
  motion.bring_down(@machine.rack, edit @marbles)
}

pub fn World.arrangement(self) -> Arrangement {
  claim result.matches(@machine) and result.start == @start

  Arrangement.of(@machine, @start)
}

pub fn World.can_rewind(self) -> Bool { not @drops.is_empty() }

// Puts the marbles back as they were just before the last drop, and forgets that drop.
pub fn World.rewind(edit self) {
  claim @machine.tally.layout == old @machine.tally.layout
  claim if (old @drops).last() is some(latest) {
    @is_set_to(latest) and @drops + [latest] == old @drops
  } else {
    identical(self, old self)
  }

  if @drops.pop() is some(latest) { @set_to(latest) }
}

// Gives the wall a set-up's marbles. Like a fresh wall, it then has no drops and no largest
// cascade.
pub fn World.open(edit self, arranged: Arrangement) {
  claim @machine.tally.layout == old @machine.tally.layout
  claim @is_set_to(arranged) and @drops.is_empty()

  @drops.clear()
  @cascades = Cascades()
  @set_to(arranged)
}

// Whether each cup holds exactly its number, with nothing tipped, rolling or washed. Of the other
// marbles the first 100 are in the rack, the next 48 on the screw, and the rest in the rack.
pub spec fn World.is_set_to(self, arranged: Arrangement) -> Bool {
  others = 4000 - arranged.counts.sum()
  @start == arranged.start
    and (every place, cup in @machine.cups { cup.marbles.size == arranged.counts[place] })
    and (every tips in @machine.tally.tips { tips == 0 })
    and @machine.trips.is_empty()
    and @cascades.visible.is_empty()
    and @machine.rack.queue.size == min(others, 100) + max(others - 148, 0)
}

fn World.set_to(edit self, arranged: Arrangement) {
  spares = marble_count - arranged.counts.sum() - kept_for_screw
  @machine =
    Machine(@machine.tally.layout, arranged.counts, on_screw: spares.clamp(0, screw_pockets))
  @start = arranged.start
  @cascades.clear_washes()
  @hover = Hover()
  @tipped_at.fill(none)
  @marbles = @true_positions()
}

pub fn World.redraw(edit self, layout: Layout) {
  // The machine runs the layout that was drawn, with every marble where it was.
  claim @machine.tally.layout == layout
  claim @machine.cups == old @machine.cups and @machine.trips == old @machine.trips
  claim @machine.rack == old @machine.rack and @machine.screw == old @machine.screw
  claim identical(@cascades, old @cascades) and @remembers_as(old self)

  if layout != @machine.tally.layout { @machine.redraw(layout) }
}

// Call this on each frame, with the cup to preview if there is one.
pub fn World.preview(edit self, cup: Place?, controls: Controls) {
  claim identical(@machine, old @machine) and identical(@cascades, old @cascades)
  claim @remembers_as(old self)

  // There's a preview just when one is asked for on a wall that can run, and it's of that cup.
  claim @hover.outlook?.cup == if @machine.is_flagged() { none } else { cup }

  // It's of as many marbles as a drop would have, or of one if the rack is empty.
  claim if @hover.outlook is some(shown) {
    spares = @machine.rack.queue.size
    shown.marbles == if spares == 0 { 1 } else { min(controls.handful, spares) }
  }

  // A stopped screw gets the exact one.
  claim if @hover.outlook is some(shown) and not controls.is_screw_running {
    shown.is_exact_for(@machine.tally)
      and @hover.is_following(@machine.tally, shown.cup, shown.marbles)
  }

  // While the cup and that number stay the same, each frame gets that preview nearer to its end.
  claim if @hover.outlook is some(shown)
      and not controls.is_screw_running
      and (old @hover).is_following(@machine.tally, shown.cup, shown.marbles) {
    shown.is_complete or @hover.sweeps_left() < old @hover.sweeps_left()
  }

  // A running screw's estimate is from what the cups now hold, if the last one was interrupted or
  // was for another cup or handful.
  claim if @hover.outlook is some(shown) {
    request = Request { cup: shown.cup, handful: controls.handful }
    @hover.request == request
      and if controls.is_screw_running and (old @hover).owes_fresh_start(request) {
        @hover.is_fresh(@machine)
      }
  } else {
    @hover.request is none
  }

  if cup is some(chosen) and not @machine.is_flagged() {
    request = Request { cup: chosen, handful: controls.handful }
    marbles = @machine.rack.queue.size.clamp(1, controls.handful)
    if controls.is_screw_running {
      @hover.follow_roughly(@machine, request, marbles)
    } else {
      @hover.follow_exactly(@machine.tally, request, marbles)
    }
  } else {
    @hover = Hover()
  }
}

// Returns the cups that tipped in that time.
pub fn World.advance(edit self, seconds: F64, controls: Controls) -> ignorable List<Tip> {
  // With the screw stopped, no marble gets onto the wall to spoil a preview.
  claim controls.is_screw_running or @machine.tally.starts_like(old @machine.tally)
  claim @machine.tally.layout == old @machine.tally.layout
  claim if old @machine.is_flagged() { identical(self, old self) and result.is_empty() }
  claim @machine.has_made(result, old @machine) and identical(@hover, old @hover)
  claim @remembers_as(old self)

  // Each wash covers every cup that its cascade has tipped, and no other.
  claim old @machine.is_flagged() or @cascades.has_followed(result, @machine.trips, old @cascades)

  // The screw only feeds the top row.
  claim is_fed_from_above(@machine, old @machine)

  // With the screw stopped, each tick brings the wall nearer to rest.
  claim controls.is_screw_running or @machine.has_wound_down(old @machine)

  if @machine.is_flagged() { return [] }
  ticks = seconds * controls.speed * ticks_per_second
  @spare_time += ticks
  var tips = List<Tip>()
  while @spare_time >= 1.0 {
    invariant @cascades.has_painted(tips, old @cascades)
    invariant is_fed_from_above(@machine, old @machine)
    invariant controls.is_screw_running
      or (@machine.tally.starts_like(old @machine.tally) and @machine.has_wound_down(old @machine))

    @spare_time -= 1.0
    if controls.is_screw_running { @turn_screw(controls.screw_rate / ticks_per_second) }
    tips.append(@step())
  }

  @cascades.age(@machine.trips, F32(seconds * controls.speed))
  motion.ease(edit @marbles, @true_positions(), F32(ticks))
  motion.bring_down(@machine.rack, edit @marbles)
  tips
}

spec fn is_fed_from_above(machine: Machine, before: Machine) -> Bool {
  every cup in grid.columns..grid.cup_count { machine.tally.given[cup] == before.tally.given[cup] }
}

fn World.step(edit self) -> List<Tip> {
  claim @cascades.has_painted(result, old @cascades) and @machine.has_made(result, old @machine)

  tips = @machine.step()
  for tip in tips {
    @tipped_at[tip.cup] = @machine.now
    @cascades.record(tip, @machine.now)
  }

  tips
}

fn World.true_positions(self) -> List<Vec2> {
  motion.positions(@machine, @time(), F32(@screw_phase))
}

fn World.turn_screw(edit self, turns: F64) {
  @screw_phase += turns
  if @screw_phase >= 1.0 {
    @screw_phase -= 1.0
    @machine.turn_screw(@rng.below(grid.columns))
  }
}
