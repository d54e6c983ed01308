// The whole machine as it runs, marble by marble. Other modules can't write its fields, so nothing
// that they do can lose a marble.
import ./grid
import ./layout { Layout, Place }
import ./rack { Marble, Rack, longest_roll, numbered }
import ./tally { Tally }

part lineage, winding_down

pub const marble_count = 4000
pub const screw_pockets = 48

pub const largest_handful = 20

// How many marbles are dropped at once.
pub type Handful = Int where 1 <= it <= largest_handful

// No trip takes more ticks than this, which is four seconds.
pub const longest_trip = 240

// Each marble from the screw, and each handful, begins a cascade, and passes its number on to all
// the marbles that it sets rolling.
pub type CascadeId = Int

// `cascade` is that of the last marble to land in the cup.
pub data Cup { marbles: List<Marble>, cascade: CascadeId = 0 }

pub type Source = cup(Place) | screw | hand

// A marble that's on its way to a cup or to the floor. Its times are in ticks.
pub data Trip {
  marble: Marble,
  from: Source,
  to: Place,
  cascade: CascadeId,
  start: Int,
  end: Int,
  // Its place in a handful, which only matters to the picture.
  seat: Size = 0,
}

spec fn Trip.is_under_way(self, now: Int) -> Bool { @start <= now < @end <= @start + longest_trip }

pub data Tip { cup: Place, cascade: CascadeId }

pub type Machine {
  pub readonly tally: Tally,
  pub readonly stranded: List<Bool>,
  pub readonly cups: List<Cup>,
  pub readonly trips: List<Trip> = [],
  pub readonly rack: Rack,
  // The pockets between the screw's turns, from the bottom to the top.
  pub readonly screw: List<Marble?>,
  pub readonly now: Int = 0,
  last_cascade: CascadeId = 0,
}
  // The number of marbles never changes.
  claim count_marbles(@cups, @trips, @rack, @screw) == marble_count
  claim @screw.size == screw_pockets
  // Each marble is in just one place.
  claim every marble: Marble {
    copies_of(marble, @cups, @trips, @rack, @screw) == Int(marble < marble_count)
  }
  // The tally, which the preview starts from, is true to the real marbles.
  claim accounts_for(@tally, @cups, @trips)
  // No marble is still rolling when its trip should have ended.
  claim every trip in @trips { trip.is_under_way(@now) }
  // No marble takes longer than `longest_roll` to roll down the rack.
  claim every spare in @rack.queue { spare.due <= @now + longest_roll }
  // The next cascade's number isn't in use.
  claim every trip in @trips { trip.cascade <= @last_cascade }
  claim every cup in @cups { cup.cascade <= @last_cascade }
  // The flags are never out of date.
  claim @tally.layout.has_flags(@stranded)

spec fn count_marbles(cups: [Cup], trips: [Trip], rack: Rack, screw: [Marble?]) -> Int {
  in_cups(cups) + trips.size + rack.queue.size + screw.count(pocket => pocket is not none)
}

spec fn in_cups(cups: [Cup]) -> Int { cups.sum(cup => cup.marbles.size) }

spec fn copies_of(marble: Marble, cups: [Cup], trips: [Trip], rack: Rack, screw: [Marble?]) -> Int {
  copies_in_cups(marble, cups)
    + copies_rolling(marble, trips)
    + rack.copies_of(marble)
    + screw.count(pocket => pocket == marble)
}

spec fn copies_in_cups(marble: Marble, cups: [Cup]) -> Int {
  cups.sum(cup => cup.marbles.count_of(marble))
}

spec fn copies_rolling(marble: Marble, trips: [Trip]) -> Int {
  trips.count(trip => trip.marble == marble)
}

spec fn bound_for(trips: [Trip], cup: Int) -> Int { trips.count(trip => trip.to == cup) }

spec fn accounts_for(tally: Tally, cups: [Cup], trips: [Trip]) -> Bool {
  cups.size == tally.load.size and every cup in 0..cups.size {
    tally.load[cup] == cups[cup].marbles.size + bound_for(trips, cup)
  }
}

// Fills the screw from its foot, and then each cup with its load for as long as the marbles last.
pub fn Machine.new(layout: Layout, load: [Size], on_screw: Size = screw_pockets) -> Machine {
  require load.size == layout.cup_count() and on_screw <= screw_pockets
  claim result.tally.layout == layout and result.trips.is_empty()
  claim every place, cup in result.cups { cup.marbles.size <= load[place] }
  claim if on_screw + load.sum() <= marble_count {
    every place, cup in result.cups { cup.marbles.size == load[place] }
  }

  claim result.rack.queue.size == max(marble_count - on_screw - load.sum(), 0)

  var screw: List<Marble?> = numbered(0, on_screw).map(marble => some(marble))
  screw.grow_by(screw_pockets - on_screw, none)
  var cups = List<Cup>(), used = on_screw
  for place, wanted in load {
    invariant used == min(on_screw + load[..place].sum(), marble_count)
    invariant used == on_screw + in_cups(cups) and used <= marble_count
    invariant every marble: Marble {
      copies_in_cups(marble, cups) == Int(on_screw <= marble < used)
    }

    count = min(wanted, marble_count - used)
    cups.push(Cup { marbles: numbered(used, count) })
    used += count
  }

  Machine {
    tally: Tally(layout, cups.map(cup => Int(cup.marbles.size))),
    stranded: layout.find_stranded(),
    cups,
    rack: Rack(used, marble_count - used),
    screw,
  }
}

// How many marbles are in each cup or on their way to it.
pub fn Machine.count_loads(self) -> List<Size> {
  claim result.size == @cups.size and result.sum() <= marble_count - @rack.queue.size
  claim every cup, count in result { count == @tally.load[cup] }

  var counts: List<Size> = @cups.map(cup => cup.marbles.size)
  for done, trip in @trips {
    invariant counts.size == @cups.size and every cup, count in counts {
      count == @cups[cup].marbles.size + bound_for(@trips[..done], cup)
    }

    if trip.to < counts.size { counts[trip.to] += 1 }
  }

  counts
}

// Nothing moves while any cup has no way down to the floor.
pub fn Machine.is_flagged(self) -> Bool {
  claim result == any cup in 0..@cups.size {
    every hops: Int { not @tally.layout.leads_down(cup, hops) }
  }

  claim result == not @tally.layout.drains()

  @stranded.has(true)
}

fn Machine.is_full(self, cup: Place) -> Bool {
  require cup < @cups.size
  claim result == (0 < @tally.layout.outlets[cup].size <= @cups[cup].marbles.size)

  @tally.layout.tips_with(cup, @cups[cup].marbles.size)
}

pub fn Machine.is_at_rest(self) -> Bool {
  claim result == (@trips.is_empty() and every cup in 0..@cups.size { not @is_full(cup) })

  if not @trips.is_empty() { return false }
  for cup in 0..@cups.size {
    if @is_full(cup) { return false }
  }

  true
}

// Moves on by one tick, and returns the cups that tipped in it.
pub fn Machine.step(edit self) -> ignorable List<Tip> {
  claim if old @is_flagged() { identical(self, old self) and result.is_empty() }
  claim @tally.starts_like(old @tally)

  claim old @is_flagged() or @now == old @now + 1
  claim @has_wound_down(old self)
  claim @screw == old @screw and @rack.keeps_places(old @rack, old @now)

  // A marble rolls on until its trip ends, and then it gets to where it was going.
  claim every trip in old @trips {
    if @now < trip.end {
      @trips.has(trip)
    } else {
      @holds(trip.marble, trip.to) or @has_poured(trip.marble, trip.to)
    }
  }

  // A cascade passes from a marble to its cup, and on to what that pours. Nothing else sets off.
  claim @has_inherited(old self) and @has_passed_on(result, old self)

  // No full cup is kept waiting.
  claim old @is_flagged() or every cup in 0..@cups.size {
    if (old self).is_full(cup) { @tally.tips[cup] > old @tally.tips[cup] }
  }

  claim @has_made(result, old self)

  if @is_flagged() { return [] }
  @land_due_marbles()
  tips = @tip_full_cups()
  proof tick_winds_down(old self, self, not tips.is_empty())
  tips
}

// Whether a marble is in this cup, or for a spot on the floor, in the rack.
pub spec fn Machine.holds(self, marble: Marble, place: Place) -> Bool {
  if place < @cups.size { @cups[place].marbles.has(marble) } else { @rack.copies_of(marble) > 0 }
}

pub spec fn Machine.has_poured(self, marble: Marble, cup: Place) -> Bool {
  any trip in @trips { trip.marble == marble and trip.from == :cup(cup) }
}

// Lands the marbles whose trips end with this tick, and moves the clock on.
fn Machine.land_due_marbles(edit self) {
  claim @now == old @now + 1 and @has_inherited(old self)
  claim @screw == old @screw and @rack.keeps_places(old @rack, old @now)
  claim if old @trips.is_empty() { @cups == old @cups }
  claim @tally == old @tally and have_only_gained(@cups, old @cups)
  claim every trip in @trips { (old @trips).has(trip) }
  claim every trip in old @trips {
    if @now < trip.end { @trips.has(trip) } else { @holds(trip.marble, trip.to) }
  }

  next = @now + 1
  for index in reverse 0..@trips.size {
    invariant index <= @trips.size
      and every later in index..@trips.size { next < @trips[later].end }
    invariant every trip in old @trips {
      @trips.has(trip) or (trip.end <= next and @holds(trip.marble, trip.to))
    }

    invariant every trip in @trips { (old @trips).has(trip) }
    invariant @cups.size == old @cups.size and every place, cup in @cups {
      (old self).lands(cup.cascade, place, next)
        or (cup.cascade == old @cups[place].cascade
          and every trip in old @trips { trip.to != place or @trips.has(trip) })
    }

    if @trips[index].end <= next { @land(index) }
  }

  @now = next
}

fn Machine.tip_full_cups(edit self) -> List<Tip> {
  claim @tally.starts_like(old @tally) and @has_made(result, old self)
  claim @has_only_poured(old self) and @has_passed_on(result, old self)
  claim if result.is_empty() { identical(self, old self) }
  claim every tip in result { tip.cup < @cups.size and (old self).is_full(tip.cup) }
  claim result.is_empty() or any cup in 0..@cups.size { (old self).is_full(cup) }
  claim if @tally.layout.drains() { @tally.energy() <= old @tally.energy() - result.size }
  claim every cup in 0..@cups.size {
    if (old self).is_full(cup) { @tally.tips[cup] > old @tally.tips[cup] }
  }

  var tips = List<Tip>()
  for cup in 0..@cups.size {
    invariant @has_only_poured(old self) and @has_passed_on(tips, old self)
    invariant every later in cup..@cups.size { @cups[later] == old @cups[later] }

    if @is_full(cup) {
      @tip(cup)
      tips.push(Tip { cup, cascade: @cups[cup].cascade })
    }
  }

  tips
}

// Whether the list has each cup as often as it has tipped since then.
pub spec fn Machine.has_made(self, tips: [Tip], before: Machine) -> Bool {
  @cups.size == before.cups.size and every cup in 0..@cups.size {
    @tally.tips[cup] == before.tally.tips[cup] + tips.count(tip => tip.cup == cup)
  }
}

// Whether each marble is where it was, or else has been poured out of the cup that it was in.
spec fn Machine.has_only_poured(self, before: Machine) -> Bool {
  @now == before.now
    and @rack == before.rack
    and @screw == before.screw
    and (every trip in before.trips { @trips.has(trip) })
    and keep_cascades(@cups, before.cups)
    and every place, cup in before.cups {
      every marble in cup.marbles {
        @cups[place].marbles.has(marble) or @has_poured(marble, place)
      }
    }
}

spec fn have_only_gained(cups: [Cup], before: [Cup]) -> Bool {
  cups.size == before.size
    and every cup in 0..cups.size { cups[cup].marbles.size >= before[cup].marbles.size }
}

fn Machine.land(edit self, index: Size) {
  proved require index < @trips.size and @trips[index].end == @now + 1
  claim @screw == old @screw and @rack.keeps_places(old @rack, @now)
  claim @tally == old @tally and have_only_gained(@cups, old @cups)
  claim @now == old @now and @trips == (old @trips).swap_removed(index)
  claim @holds(old @trips[index].marble, old @trips[index].to)
  claim every trip: Trip {
    if (old self).holds(trip.marble, trip.to) { @holds(trip.marble, trip.to) }
  }

  trip = @trips.swap_remove(index)
  if @tally.layout.is_floor(trip.to) {
    @rack.catch_marble(trip.marble, grid.column_of(trip.to), trip.end)
  } else {
    @cups[trip.to].marbles.push(trip.marble)
    @cups[trip.to].cascade = trip.cascade
  }
}

fn Machine.tip(edit self, cup: Place) {
  proved require cup < @cups.size and @is_full(cup)
  spec outlets = old @tally.layout.outlets[cup]

  // One marble goes down each outlet.
  claim every place: Place {
    bound_for(@trips, place) == bound_for(old @trips, place) + outlets.count_of(place)
  }

  claim @tally.starts_like(old @tally)
  claim @has_only_poured(old self)
  claim @has_passed_on([Tip { cup, cascade: @cups[cup].cascade }], old self)
  claim if @tally.layout.drains() { @tally.energy() < old @tally.energy() }
  claim @tally.tips == (old @tally.tips).with_item_at(cup, old @tally.tips[cup] + 1)
  claim every other in 0..@cups.size { other == cup or @cups[other] == old @cups[other] }

  @tally.tip(cup)
  @trips.append(@cups[cup].pour(cup, @tally.layout.outlets[cup], @now))
}

fn Cup.pour(edit self, from: Place, outlets: [Place], now: Int) -> List<Trip> {
  claim @cascade == old @cascade
  claim result.size == outlets.size and @marbles.size == old @marbles.size - outlets.size
  claim every trip in result {
    trip.from == :cup(from) and trip.cascade == @cascade and trip.is_under_way(now)
  }

  claim every place: Place { bound_for(result, place) == outlets.count_of(place) }
  claim every marble: Marble {
    @marbles.count_of(marble) + copies_rolling(marble, result) == (old @marbles).count_of(marble)
  }

  var trips = List<Trip>()
  for to in outlets {
    marble = @marbles.remove(0)
    trips.push(set_off(marble, :cup(from), to, @cascade, now))
  }

  trips
}

fn set_off(marble: Marble, from: Source, to: Place, cascade: CascadeId, now: Int) -> Trip {
  claim result == Trip { marble, from, to, cascade, start: now, end: result.end }
  claim result.is_under_way(now)

  // Some marbles roll a little faster than others, so the cups tip in no tidy order.
  ticks = match from {
    :cup(cup) => (if grid.needs_lift(cup, to) { 16 } else { 12 }) + marble % 4
    :screw => 30 + 3 * grid.column_of(to)
    :hand => 14
  }

  Trip { marble, from, to, cascade, start: now, end: now + ticks }
}

// Raises each marble on the screw by one turn. The top one rolls off toward the given cup.
pub fn Machine.turn_screw(edit self, cup: Place) {
  require cup < @cups.size
  claim if old @is_flagged() { identical(self, old self) } else { @has_turned(old self, cup) }

  if @is_flagged() { return }
  @screw.insert(0, @rack.take_first(@now))
  if @screw.remove(@screw.size - 1) is some(marble) {
    @last_cascade += 1
    @tally.add(cup)
    @trips.push(set_off(marble, :screw, cup, @last_cascade, @now))
  }
}

// Whether the screw has taken the marble that was waiting in the rack, raised the others by a
// pocket, and sent the top one toward this cup.
pub spec fn Machine.has_turned(self, before: Machine, cup: Place) -> Bool {
  boarded = before.rack.waiting(before.now)
  @now == before.now
    and @cups == before.cups
    and @tally.tips == before.tally.tips
    and @rack.queue == before.rack.queue[Int(boarded is not none)..]
    and @screw == [boarded] + before.screw[..screw_pockets - 1]
    and if before.screw[screw_pockets - 1] is some(marble) {
      @has_sent(before, :screw, cup, 1)
        and @trips.last()?.marble == marble
        and @tally.has_more(before.tally, cup, 1)
    } else {
      @trips == before.trips and @tally == before.tally
    }
}

// Takes a handful from the rack, or all that it has, and drops them in a cup. Returns their trips.
pub fn Machine.drop(edit self, cup: Place, handful: Handful = 1) -> ignorable List<Trip> {
  require cup < @cups.size
  claim result.size == if old @is_flagged() { 0 } else { min(handful, old @rack.queue.size) }
  claim if result.is_empty() {
    identical(self, old self)
  } else {
    @has_sent(old self, :hand, cup, result.size)
      and @tally.has_more(old @tally, cup, result.size)
      and @has_dropped(old self, cup, result.size)
  }

  if @is_flagged() or @rack.queue.is_empty() { return [] }
  @last_cascade += 1
  var trips = List<Trip>()
  for seat in 0..handful {
    marble = @rack.take_last() else break
    trips.push(Trip { ..set_off(marble, :hand, cup, @last_cascade, @now), seat })
  }

  @tally.add(cup, count: trips.size)
  @trips.extend(trips)
  trips
}

// Whether just this many marbles have set off since then, from this source to this cup. They're all
// of one new cascade, and will land together.
pub spec fn Machine.has_sent(self, before: Machine, from: Source, cup: Place, count: Int) -> Bool {
  @trips.size == before.trips.size + count
    and @trips[..before.trips.size] == before.trips
    and @trips.last() is some(last)
    and last.cascade > before.last_cascade
    and every trip in @trips[before.trips.size..] {
      trip.from == from and trip.to == cup and trip.cascade == last.cascade and trip.end == last.end
    }
}

// Whether this many marbles have left the rack for a cup since then, and nothing has tipped.
pub spec fn Machine.has_dropped(self, before: Machine, cup: Place, count: Int) -> Bool {
  @tally.layout == before.tally.layout
    and @tally.tips == before.tally.tips
    and @stranded == before.stranded
    and @cups == before.cups
    and @rack.queue.size == before.rack.queue.size - count
    and every other, load in @tally.load {
      load == before.tally.load[other] + (if other == cup { count } else { 0 })
    }
}

// Sends the marbles that are in these cups to the rack. Any that are on their way still land.
pub fn Machine.empty(edit self, chosen: [Place]) {
  require chosen.all(cup => cup < @cups.size)
  claim if old @is_flagged() { identical(self, old self) } else { @has_emptied(old self, chosen) }

  if @is_flagged() { return }
  var load = @tally.load
  for cup in chosen {
    load[cup] -= @cups[cup].marbles.size
    @rack.add_emptied(replace(edit @cups[cup].marbles, []), @now)
  }

  @tally = Tally(@tally.layout, load)
}

// Whether just these cups have lost their marbles since then, and only the rack has gained any.
pub spec fn Machine.has_emptied(self, before: Machine, chosen: [Place]) -> Bool {
  @tally.layout == before.tally.layout
    and @trips == before.trips
    and @screw == before.screw
    and @cups.size == before.cups.size
    and every place, cup in @cups {
      if chosen.has(place) { cup.marbles.is_empty() } else { cup == before.cups[place] }
    }
}

// Changes the chutes and lifts. A marble that's already on one still gets to where it was going.
pub fn Machine.redraw(edit self, layout: Layout) {
  require layout.cup_count() == @cups.size
  claim @tally.layout == layout and @cups == old @cups and @trips == old @trips

  @tally = Tally(layout, @tally.load)
  @stranded = layout.find_stranded()
}
