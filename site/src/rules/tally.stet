// The wall as plain counts, with no time or motion in it. The real machine and the preview each
// keep a Tally, and tip its cups in orders of their own. The last lemma shows that they agree.
import ./draining { energy, is_poured, tip_uses_energy }
import ./layout { Layout, Place }
import ./least_action {
  are_forced, left_in, one_more_tip, same_tips_send_the_same, settles, tip_is_forced,
}

pub type Tally {
  pub readonly layout: Layout,
  // The marbles that each cup began with, or has had since from the screw or by hand.
  pub readonly given: List<Int>,
  // How many times each cup has tipped.
  pub readonly tips: List<Int>,
  // The marbles that are in each cup or on their way to it.
  pub readonly load: List<Int>,
}
  claim @given.size == @load.size and @tips.size == @load.size
  claim @load.size == @layout.cup_count()
  claim every cup in 0..@load.size { @load[cup] == left_in(@layout, @given, @tips, cup) }
  claim every count in @tips { count >= 0 }
  claim every marbles in @load { marbles >= 0 }
  // No cup has tipped more often than it had to.
  claim are_forced(@layout, @given, @tips)

pub fn Tally.new(take layout: Layout, load: [Int]) -> Tally {
  require load.size == layout.cup_count()
  proved require every marbles in load { marbles >= 0 }
  claim result.layout == layout and result.given == load and result.load == load

  Tally { layout, given: load, tips: List.filled(load.size, 0), load }
}

pub fn Tally.can_tip(self, cup: Place) -> Bool {
  require cup < @load.size

  @layout.tips_with(cup, @load[cup])
}

pub spec fn Tally.is_settled(self) -> Bool {
  every cup in 0..@load.size { not @can_tip(cup) }
}

// On a wall that drains, no more tips than this are still to come.
pub spec fn Tally.energy(self) -> Int {
  claim result >= 0

  energy(@layout, @load, @load.size)
}

// Whether two walls have the same outlets, and were given the same marbles.
pub fn Tally.starts_like(self, other: Tally) -> Bool {
  @given == other.given and @layout == other.layout
}

// Whether this wall has the other's outlets, and was given its marbles and `count` more in this
// cup.
pub spec fn Tally.has_more(self, other: Tally, cup: Place, count: Int) -> Bool {
  cup < other.given.size
    and @layout == other.layout
    and @given == other.given.with_item_at(cup, other.given[cup] + count)
}

// Whether the only change from the other wall is some more marbles, in cups that still can't tip.
pub spec fn Tally.is_topped_up_from(self, other: Tally) -> Bool {
  @layout == other.layout and @tips == other.tips and every cup, load in @load {
    load == other.load[cup] or other.load[cup] < load < @layout.outlets[cup].size
  }
}

// Whether every cup is at most one marble short of tipping.
pub spec fn Tally.is_fully_topped_up(self) -> Bool {
  every cup, load in @load { load >= @layout.outlets[cup].size - 1 }
}

// Whether a cup could take another marble, and still not tip.
pub spec fn Tally.is_short(self, cup: Place) -> Bool {
  cup < @load.size and @load[cup] < @layout.outlets[cup].size - 1
}

pub fn Tally.add(edit self, cup: Place, count: Size = 1) {
  require cup < @load.size
  claim @has_more(old self, cup, count) and @tips == old @tips
  claim @load == (old @load).with_item_at(cup, old @load[cup] + count)

  @given[cup] += count
  @load[cup] += count
}

pub fn Tally.tip(edit self, cup: Place) {
  require cup < @load.size and @can_tip(cup)
  claim @layout == old @layout and @given == old @given
  claim @tips == (old @tips).with_item_at(cup, old @tips[cup] + 1)
  claim is_poured(old @load, @load, cup, @layout.outlets[cup])
  claim if @layout.drains() { @energy() < old @energy() } by {
    tip_uses_energy(@layout, old @load, @load, cup)
  }

  spec before = @tips
  proof tip_is_forced(@layout, @given, @tips, cup)
  pour(edit @load, cup, @layout.outlets[cup])
  @tips[cup] += 1
  prove every other in 0..@load.size { @load[other] == left_in(@layout, @given, @tips, other) } by {
    one_more_tip(@layout, before, @tips, cup, other, @load.size)
  }
}

// Tips each full cup once, from the first to the last. Returns false if there were none.
pub fn Tally.sweep(edit self) -> Bool {
  claim @starts_like(old self)
  claim result or @is_settled()
  claim if result and @layout.drains() { @energy() < old @energy() }

  var has_tipped = false
  for cup in 0..@load.size {
    invariant if @layout.drains() { @energy() <= old @energy() - Int(has_tipped) }

    if @can_tip(cup) {
      @tip(cup)
      has_tipped = true
    }
  }

  has_tipped
}

fn pour(edit load: List<Int>, cup: Place, outlets: [Place]) {
  require cup < load.size
  claim is_poured(old load, load, cup, outlets)

  load[cup] -= outlets.size
  for next in outlets {
    if next < load.size { load[next] += 1 }
  }
}

// A wall never tips a cup more often than a settled one that started like it, and once it has
// settled too, it has tipped every cup exactly as often.
pub proof fn order_does_not_matter(settled: Tally, other: Tally) {
  require settled.is_settled() and other.starts_like(settled)
  claim every cup in 0..other.tips.size { other.tips[cup] <= settled.tips[cup] }
  claim if other.is_settled() { other.tips == settled.tips and other.load == settled.load }

  // The settled wall's tips are a plan that settles it, so they include all that were forced.
  prove settles(settled.layout, settled.given, settled.tips)
}

// Whether this wall has come to rest since the other was given `count` more marbles in this cup.
pub spec fn Tally.has_run_from(self, before: Tally, cup: Place, count: Int) -> Bool {
  @has_more(before, cup, count)
    and @is_settled()
    and every other, tips in @tips { tips >= before.tips[other] }
}

// Give a fresh wall the marbles that another holds, however that came by them. After the same drop,
// the two tip each cup equally often.
pub proof fn history_does_not_matter(
  start: Tally,
  end: Tally,
  fresh: Tally,
  fresh_end: Tally,
  cup: Place,
  count: Int,
) {
  require start.layout == fresh.layout and start.load == fresh.load
  require every tips in fresh.tips { tips == 0 }
  require end.has_run_from(start, cup, count) and fresh_end.has_run_from(fresh, cup, count)
  claim every k, tips in fresh_end.tips { tips == end.tips[k] - start.tips[k] }

  since = List.filled_by(start.tips.size, k => end.tips[k] - start.tips[k])
  copying_settles(fresh, fresh_end, start, end, cup, count, since)
  in_all = List.filled_by(start.tips.size, k => start.tips[k] + fresh_end.tips[k])
  copying_settles(start, end, fresh, fresh_end, cup, count, in_all)
}

// Copying the tips of a twin that held the same marbles is a plan that settles a wall. So the wall
// never tips a cup more often than that.
proof fn copying_settles(
  start: Tally,
  end: Tally,
  twin: Tally,
  twin_end: Tally,
  cup: Place,
  count: Int,
  plan: List<Int>,
) {
  require start.layout == twin.layout and start.load == twin.load and plan.size == start.tips.size
  require end.has_run_from(start, cup, count) and twin_end.has_run_from(twin, cup, count)
  require every k in 0..plan.size { plan[k] - start.tips[k] == twin_end.tips[k] - twin.tips[k] }
  claim every k in 0..plan.size { end.tips[k] <= plan[k] }

  prove every k in 0..plan.size { left_in(end.layout, end.given, plan, k) == twin_end.load[k] } by {
    same_tips_send_the_same(end.layout, start.tips, plan, twin.tips, twin_end.tips, k, plan.size)
  }
}
