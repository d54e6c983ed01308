// A record of each real cascade: which cups it tipped and when, for as long as its wash lasts.
import ./rules/grid { cup_count }
import ./rules/layout { Place }
import ./rules/machine { CascadeId, Tip, Trip, is_rolling }
import ./scene { Area, center_of }

pub const not_reached: F32 = -1

pub data Cascade {
  id: CascadeId,
  started_at: Int,
  // For each cup, how many ticks after the start it first tipped, or else `not_reached`.
  reached_after: List<F32> = List.filled(cup_count, not_reached),
  // The number of cups that have tipped, and the rectangle that holds their centers.
  size: Int = 0,
  bounds: Area,
  is_over: Bool = false,
  // The wash's strength, which goes from 1 to 0 once the cascade is over.
  strength: F32 = 1,
}

pub spec fn Cascade.covers(self, cup: Int) -> Bool {
  @reached_after.get(cup) is some(ticks) and ticks >= 0
}

spec fn Cascade.is_sound(self) -> Bool {
  @reached_after.size == cup_count
    and (every ticks in @reached_after { ticks >= 0 or ticks == not_reached })
    and @size == @reached_after.count(ticks => ticks >= 0)
    and (@is_over or @strength == 1)
}

pub type Cascades {
  // These are in the order that they started.
  pub readonly visible: List<Cascade> = [],
  pub readonly largest: Int = 0,
}
  // A wash's size is the number of cups that it covers, and it doesn't fade while its cascade runs.
  claim every wash in @visible { wash.is_sound() and wash.size <= @largest }
  // A running cascade has only one wash.
  claim every i, a in @visible {
    every j, b in @visible { i == j or a.id != b.id or a.is_over or b.is_over }
  }

// Whether a cascade that's still running has a wash over this cup.
pub spec fn Cascades.is_painting(self, id: CascadeId, cup: Int) -> Bool {
  any wash in @visible { wash.id == id and not wash.is_over and wash.covers(cup) }
}

// Whether each running cascade's wash has gained just the cups that it has in these tips.
pub spec fn Cascades.has_painted(self, tips: [Tip], before: Cascades) -> Bool {
  (every tip: Tip {
    @is_painting(tip.cascade, tip.cup)
      == (before.is_painting(tip.cascade, tip.cup) or tips.has(tip))
  }) and every wash in @visible { not wash.is_over or before.has_finished(wash) }
}

// Whether each wash has just the cups that it had before and those that its cascade has in these
// tips, and no cascade that still has a marble rolling is without its wash.
pub spec fn Cascades.has_followed(self, tips: [Tip], rolling: [Trip], before: Cascades) -> Bool {
  (every wash in @visible {
    (wash.is_over and before.has_finished(wash)) or every cup: Place {
      wash.covers(cup)
        == (before.is_painting(wash.id, cup) or tips.has(Tip { cup, cascade: wash.id }))
    }
  })
    and every tip: Tip {
      @is_painting(tip.cascade, tip.cup)
        == (is_rolling(rolling, tip.cascade)
          and (before.is_painting(tip.cascade, tip.cup) or tips.has(tip)))
    }
}

// Whether this wash was already over, with the same cups.
pub spec fn Cascades.has_finished(self, wash: Cascade) -> Bool {
  any other in @visible {
    other.is_over and other.id == wash.id and identical(other.reached_after, wash.reached_after)
  }
}

pub fn Cascades.new() -> Cascades { Cascades {} }

pub fn Cascades.clear_washes(edit self) { @visible.clear() }

pub fn Cascades.record(edit self, tip: Tip, now: Int) {
  claim @has_painted([tip], old self)

  center = center_of(tip.cup)
  index = @visible.find_last_where(
    cascade => cascade.id == tip.cascade and not cascade.is_over
  ) else {
    bounds = Area { top_left: center, bottom_right: center }
    @visible.push(Cascade { id: tip.cascade, started_at: now, bounds })
    @visible.size - 1
  }

  @visible[index].reach(tip.cup, now)
  @largest = max(@largest, @visible[index].size)
}

fn Cascade.reach(edit self, cup: Place, now: Int) {
  proved require @is_sound()
  claim @is_sound()
  claim @id == old @id and @is_over == old @is_over
  claim every other: Int { @covers(other) == ((old self).covers(other) or other == cup) }

  if @reached_after[cup] != not_reached { return }
  @reached_after[cup] = as_time(now - @started_at)
  @bounds = @bounds.including(center_of(cup))
  @size += 1
}

// A real time is never mistaken for `not_reached`.
fn as_time(ticks: Size) -> F32 {
  claim result >= 0

  F32(ticks)
}

// Ends each cascade that has no marbles still rolling, and fades those that have ended.
pub fn Cascades.age(edit self, rolling: [Trip], seconds: F32) {
  // No wash changes its cups, and one ends just when its cascade has no marble rolling.
  claim every wash in @visible {
    any earlier in old @visible { wash.is_aged(earlier, rolling) }
  }

  claim every earlier in old @visible {
    if not earlier.ends_with(rolling) {
      any wash in @visible { wash.is_aged(earlier, rolling) }
    }
  }

  running = Set.of(rolling.map(trip => trip.cascade))

  // Washes fade faster when they lie many deep, so that a busy wall doesn't turn to mud.
  depth = F32(@visible.sum(cascade => cascade.size)) / F32(cup_count)
  for edit cascade in @visible {
    if not running.has(cascade.id) { cascade.is_over = true }
    if cascade.is_over {
      cascade.strength -= seconds * max(depth * 2.5, 1) / cascade.seconds_to_fade()
    }
  }

  @visible.retain(cascade => cascade.strength > 0)
}

spec fn Cascade.ends_with(self, rolling: [Trip]) -> Bool {
  @is_over or not is_rolling(rolling, @id)
}

spec fn Cascade.is_aged(self, earlier: Cascade, rolling: [Trip]) -> Bool {
  identical(self, Cascade { ..earlier, is_over: earlier.ends_with(rolling), strength: @strength })
}

fn Cascade.seconds_to_fade(self) -> F32 { min(10 + 4 * F32(@size).sqrt(), 90) }
