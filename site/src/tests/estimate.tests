// The estimate that's shown while the screw runs mustn't be of marbles that are gone.
import random
import test_tabs { BrowserTab, becomes_true, wait }
import ../arrangement { Arrangement }
import ../hover { Hover, Request }
import ../rules/grid { Direction }
import ../world { Controls, World }
import ./helpers/controls { hint }
import ./helpers/opening { open_wall }
import ./helpers/pointer { cup_at, drag, point, tap }
import ./helpers/walls { combed_up, cup_number, wall_where }

// Leaves the page in the middle of a count that would take minutes.
fn open_long_count() -> BrowserTab {
  tab = open_wall(is_screw_running: false, pattern: "Switchbacks")
  tab.click("Comb")
  drag(tab, [cup_at(30, 26), cup_at(30, 18)])
  for label in ["Top up", "Drop", "Start the screw"] { tab.click(label) }
  for _ in 1..20 { tab.press("]") }
  wait(300ms)
  tap(tab, cup_at(28, 17))
  wait(1s)
  expect hint(tab).starts_with("At least 1,") and hint(tab).ends_with("Still counting…")
  tab
}

fn soon_estimates(tab: BrowserTab, cups: Int) -> Bool {
  becomes_true(
    2s,
    () => hint(tab) == "20 more marbles here may tip {cups} cups. Stop the screw to be sure.",
  )
}

test "after Empty all, another cup's estimate is of the emptied wall" with test_tabs {
  set_time_limit(12m)
  tab = open_long_count()
  tab.tap("Empty all")
  tap(tab, cup_at(60, 30))
  expect soon_estimates(tab, 11)
}

test "Empty all starts the chosen cup's estimate afresh" with test_tabs {
  set_time_limit(12m)
  tab = open_long_count()
  tab.tap("Empty all")
  wait(5s)
  tab.tap("Empty all")
  expect soon_estimates(tab, 14)
}

test "under a still mouse, the estimate follows Top up and the handful" with test_tabs {
  set_time_limit(12m)
  tab = open_wall(is_screw_running: false, pattern: "Rain")
  tab.click("Empty all")
  point(tab, cup_at(30, 24))
  tab.press("s")
  wait(200ms)
  expect hint(tab) == "One more marble here may tip nothing. Stop the screw to be sure."
  tab.press("t")
  wait(1s)
  expect hint(tab) == "One more marble here may tip 36 cups. Stop the screw to be sure."
  for _ in 0..2 { tab.press("]") }
  expect becomes_true(
    500ms,
    () => hint(tab) == "3 more marbles here may tip 36 cups. Stop the screw to be sure.",
  )
}

type Change = other_cup | other_handful | fill | empty | empty_all | top_up

// Whether the estimate is the one that somebody would get who had only just pointed at the cup.
fn is_fresh(world: World) -> Bool {
  shown = world.hover.outlook else return false
  var newcomer = Hover()
  newcomer.follow_roughly(world.machine, Request { cup: shown.cup }, shown.marbles)
  newcomer.outlook == shown
}

test "whatever was being counted, each change starts the estimate from what the cups hold" {
  set_time_limit(5m)
  change = each(Change.all)
  var rng = random.new(each(1, 2, 3))
  var world = World(combed_up(:switchbacks, 26, 18).layout, 1)
  var cup = cup_number(28, 17), controls = Controls { handful: 20 }
  world.fill(grid.all_cups().filter(_ => rng.chance(0.9)))
  world.advance(0.5, controls)
  for _ in 0..1 + rng.below(20) {
    world.preview(cup, controls)
    world.advance(0.1, controls)
  }

  // Cascades change the wall meanwhile, and the long count goes on from it as it was.
  for _ in 0..4 { world.drop(rng.below(2048), handful: 20) }
  world.advance(5.0, controls)
  world.preview(cup, controls)
  expect world.hover.outlook?.is_complete == false and not is_fresh(world)

  some_cups = grid.all_cups().filter(_ => rng.chance(0.5))
  match change {
    :other_cup => cup = cup_number(rng.below(64), 30)
    :other_handful => controls.handful = 1 + rng.below(19)
    :fill => world.fill(some_cups)
    :empty => world.empty(some_cups)
    :empty_all => world.empty(grid.all_cups())
    :top_up => world.top_up()
  }

  world.preview(cup, controls)
  expect (change, is_fresh(world)) == (change, true)

  // The marbles of Fill and Top up take 14 ticks to fall, and count from then on.
  if change is :fill | :top_up {
    for _ in 0..14 {
      world.advance(1.0 / 60.0, controls)
      world.preview(cup, controls)
    }

    expect (change, is_fresh(world)) == (change, true)
  }
}

test "another handful starts the estimate afresh, even if the rack cuts both short" {
  set_time_limit(5m)

  // One path winds along every row, so the count takes several frames to get down it.
  winding = wall_where(
    (cup, way) => way == match cup % 128 {
      0..=62 => Direction.right
      63 => :down_right
      64 => :down_left
      else => :left
    }
  )

  var world = World(winding, 1), counts = List.filled(2048, Size(0))
  counts[cup_number(0, 31)] = 3990
  world.open(Arrangement.checked(counts, none) else panic("there are marbles enough"))
  for _ in 0..3 { world.preview(0, Controls { handful: 20 }) }
  expect world.hover.outlook?.marbles == 10 and not is_fresh(world)
  world.preview(0, Controls { handful: 19 })
  expect world.hover.outlook?.marbles == 10 and is_fresh(world)
}
