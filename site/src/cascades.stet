// A record of each real cascade: which cups it tipped and when, for as long as its wash lasts.
import ./rules/grid { cup_count }
import ./rules/machine { CascadeId, Tip, Trip }
import ./scene { Area, center_of }

pub const not_reached: F32 = -1

pub data Cascade {
  id: CascadeId,
  started_at: Int,
  // For each cup, how many ticks after the start it first tipped, or else `not_reached`.
  reached_after: List<F32> = List.filled(cup_count, not_reached),
  // The number of cups that have tipped, and the rectangle that holds their centers.
  size: Int = 0,
  bounds: Area,
  is_over: Bool = false,
  // The wash's strength, which goes from 1 to 0 once the cascade is over.
  strength: F32 = 1,
}

pub type Cascades {
  // These are in the order that they started.
  pub readonly visible: List<Cascade> = [],
  pub readonly largest: Int = 0,
}

pub fn Cascades.new() -> Cascades { Cascades {} }

pub fn Cascades.record(edit self, tip: Tip, now: Int) {
  center = center_of(tip.cup)
  index = @visible.find_last_where(
    cascade => cascade.id == tip.cascade and not cascade.is_over
  ) else {
    bounds = Area { top_left: center, bottom_right: center }
    @visible.push(Cascade { id: tip.cascade, started_at: now, bounds })
    @visible.size - 1
  }

  edit cascade = @visible[index]
  if cascade.reached_after[tip.cup] != not_reached { return }
  cascade.reached_after[tip.cup] = F32(now - cascade.started_at)
  cascade.bounds = cascade.bounds.including(center)
  cascade.size += 1
  @largest = max(@largest, cascade.size)
}

// Ends each cascade that has no marbles still rolling, and fades those that have ended.
pub fn Cascades.age(edit self, rolling: [Trip], seconds: F32) {
  running = Set.of(rolling.map(trip => trip.cascade))

  // Washes fade faster when they lie many deep, so that a busy wall doesn't turn to mud.
  depth = F32(@visible.sum(cascade => cascade.size)) / F32(cup_count)
  for edit cascade in @visible {
    if not running.has(cascade.id) { cascade.is_over = true }
    if cascade.is_over {
      cascade.strength -= seconds * max(depth * 2.5, 1) / cascade.seconds_to_fade()
    }
  }

  @visible.retain(cascade => cascade.strength > 0)
}

fn Cascade.seconds_to_fade(self) -> F32 { min(10 + 4 * F32(@size).sqrt(), 90) }
