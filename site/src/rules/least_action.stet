// Why the order of tipping doesn't matter. Nothing in this file runs.
//
// A *plan* gives each cup a number of tips, and it *settles* the wall if no cup would be full after
// them. A cup that's full has to tip again in every such plan, since other cups' tips can only add
// to it. So a real run never gets ahead of any plan that settles the wall, and two runs that have
// both settled can't be ahead of each other. For sandpiles this is the principle of least action.
import ./layout { Layout, Place }

// The marbles that a cup gets from the first `senders` cups, if they tip as the plan says.
spec fn received(layout: Layout, plan: [Int], cup: Place, senders: Size) -> Int {
  require senders <= plan.size and plan.size == layout.outlets.size

  if senders == 0 { return 0 }
  last = senders - 1
  received(layout, plan, cup, last) + plan[last] * layout.outlets[last].count_of(cup)
}

pub spec fn left_in(layout: Layout, given: [Int], plan: [Int], cup: Place) -> Int {
  given[cup] + received(layout, plan, cup, plan.size) - plan[cup] * layout.outlets[cup].size
}

pub spec fn settles(layout: Layout, given: [Int], plan: [Int]) -> Bool {
  plan.size == layout.outlets.size and every cup in 0..plan.size {
    plan[cup] >= 0 and not (0 < layout.outlets[cup].size <= left_in(layout, given, plan, cup))
  }
}

spec fn is_within(tips: [Int], plan: [Int]) -> Bool {
  tips.size == plan.size and every cup in 0..tips.size { tips[cup] <= plan[cup] }
}

// Every plan that settles the wall has all of these tips in it.
pub spec fn are_forced(layout: Layout, given: [Int], tips: [Int]) -> Bool {
  every plan: List<Int> {
    if settles(layout, given, plan) { is_within(tips, plan) }
  }
}

// A full cup has at least one more tip to come, in every plan that settles the wall.
pub proof fn tip_is_forced(layout: Layout, given: [Int], tips: [Int], cup: Place) {
  require given.size == tips.size and cup < tips.size and tips.size == layout.outlets.size
  require are_forced(layout, given, tips)
  require 0 < layout.outlets[cup].size <= left_in(layout, given, tips, cup)
  claim every plan: List<Int> {
    if settles(layout, given, plan) { tips[cup] < plan[cup] }
  } by {
    // Otherwise the plan would leave the cup at least as full as it is now.
    more_tips_send_more(layout, tips, plan, cup, tips.size)
  }
}

proof fn more_tips_send_more(layout: Layout, tips: [Int], plan: [Int], cup: Place, senders: Size) {
  require is_within(tips, plan) and senders <= tips.size and tips.size == layout.outlets.size
  claim received(layout, tips, cup, senders) <= received(layout, plan, cup, senders)

  if senders > 0 { more_tips_send_more(layout, tips, plan, cup, senders - 1) }
}

pub proof fn one_more_tip(
  layout: Layout,
  before: [Int],
  after: [Int],
  tipped: Place,
  cup: Place,
  senders: Size,
) {
  require senders <= before.size and tipped < before.size and before.size == layout.outlets.size
  require after == before.with_item_at(tipped, before[tipped] + 1)
  claim received(layout, after, cup, senders)
    == received(layout, before, cup, senders)
      + (if tipped < senders { layout.outlets[tipped].count_of(cup) } else { 0 })

  if senders > 0 {
    one_more_tip(layout, before, after, tipped, cup, senders - 1)
  }
}

// If two pairs of plans differ by the same tips, then so do the marbles that a cup receives.
pub proof fn same_tips_send_the_same(
  layout: Layout,
  from: [Int],
  to: [Int],
  other_from: [Int],
  other_to: [Int],
  cup: Place,
  senders: Size,
) {
  require from.size == to.size == other_from.size == other_to.size == layout.outlets.size
  require senders <= from.size
  require every k in 0..from.size { to[k] - from[k] == other_to[k] - other_from[k] }
  claim received(layout, to, cup, senders) - received(layout, from, cup, senders)
    == received(layout, other_to, cup, senders) - received(layout, other_from, cup, senders)

  if senders > 0 {
    same_tips_send_the_same(layout, from, to, other_from, other_to, cup, senders - 1)
  }
}
