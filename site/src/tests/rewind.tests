// A rewind has to put back just what the drop spent. The tests of the world come first, and then
// those of the page.
import test_tabs { BrowserTab, css, wait }
import ../arrangement { Arrangement }
import ../drawing { Drawing }
import ../motion
import ../patterns { Pattern }
import ../report { Report }
import ../rules/grid { Direction, place_at }
import ../rules/layout { Place }
import ../world { Controls, World }
import ./helpers/controls { choose, count, counts_at_rest, preview_at, rewind, stored_layout }
import ./helpers/opening { open_phone, open_topped_up_lakes, open_wall }
import ./helpers/pixels { backdrop, color, is_lime, is_marked, is_paper, is_red, look }
import ./helpers/pointer { cut, drop_in, near_cup }
import ./helpers/walls { cup_number, every_outlet }

const stopped = Controls { is_screw_running: false }

// Lets the wall come to rest, and returns how often each cup tipped.
fn settle(edit world: World) -> List<Int> {
  var tips = List.filled(2048, 0)
  while not world.machine.is_at_rest() {
    for tip in world.advance(1.0, stopped) { tips[tip.cup] += 1 }
  }

  tips
}

fn tipped(tips: [Int]) -> Int { tips.count(count => count > 0) }

// The marbles in the cups, rolling, in the rack and on the screw.
fn counts(world: World) -> (Int, Int, Int, Int) {
  report = Report.of(world)
  (report.in_cups, report.rolling, report.in_rack, report.on_screw)
}

const lake_cup = place_at(30, 8)

fn topped_up_lakes() -> World {
  var world = World(Pattern.lakes.layout(), 1)
  world.top_up()
  _ = settle(edit world)
  world
}

test "a rewind in mid-cascade puts the marbles back, and the same drop tips each cup as often" {
  set_time_limit(5m)
  var world = topped_up_lakes(), first_try = topped_up_lakes()
  first_try.drop(lake_cup)
  expect counts(world) == (3666, 0, 286, 48) and world.start is none

  world.drop(lake_cup)
  world.advance(3.0, Controls {})
  largest = world.cascades.largest
  world.rewind()
  expect counts(world) == (3666, 0, 286, 48) and world.start == lake_cup
  expect world.cascades.visible.is_empty() and world.cascades.largest == largest
  expect world.tipped_at.all(tick => tick is none) and not world.can_rewind()

  world.drop(lake_cup)
  tips = settle(edit world)
  expect tips == settle(edit first_try) and tipped(tips) == 698 and counts(world).0 == 3309
}

test "a handful has one wash, and one rewind takes all of it back, even while it's falling" {
  set_time_limit(5m)
  var world = topped_up_lakes()
  world.drop(lake_cup, handful: 20)
  expect counts(world) == (3666, 20, 266, 48)
  world.advance(each(0.0, 3.0), stopped)
  world.rewind()
  expect counts(world) == (3666, 0, 286, 48) and world.start == lake_cup and not world.can_rewind()

  world.drop(lake_cup, handful: 20)
  expect tipped(settle(edit world)) == 698 and counts(world) == (3256, 0, 696, 48)
  expect world.cascades.visible.map(wash => wash.size) == [698]
}

test "a rewind refills the rack from the screw, so a handful that was cut short may then be whole" {
  set_time_limit(2m)
  var world = World(Drawing.read(every_outlet)?.layout else panic("that's a layout"), 1)

  // These cups have six outlets, so five marbles each tip nothing.
  world.empty(grid.all_cups())
  var cups = grid.all_cups().filter(cup => world.machine.tally.layout.outlets[cup].size == 6)
  while world.machine.rack.queue.size > 5 and cups.pop() is some(cup) {
    world.drop(cup, handful: 5)
  }

  _ = settle(edit world)
  expect counts(world) == (3950, 0, 2, 48) and world.drop(lake_cup, handful: 5).size == 2
  world.rewind()
  expect counts(world) == (3950, 0, 50, 0) and world.drop(lake_cup, handful: 5).size == 5
}

fn cut_chutes(edit world: World, cup: Place, chutes: Int) {
  var layout = copy world.machine.tally.layout
  layout.outlets[cup] = layout.outlets[cup][chutes..]
  world.redraw(layout)
}

test "a rewind keeps the layout as it's now drawn, whether a cup is then full or red" {
  set_time_limit(5m)
  var world = topped_up_lakes()
  world.drop(lake_cup)
  _ = settle(edit world)
  chutes = each(1, 2)
  cut_chutes(edit world, place_at(30, 2), chutes)
  world.rewind()
  expect counts(world) == (3666, 0, 286, 48) and world.machine.is_flagged() == (chutes == 2)
  if chutes == 1 {
    expect tipped(settle(edit world)) == 705 and counts(world).0 == 3308
    expect world.cascades.largest == 705
  } else {
    // Nothing moves on a flagged wall, so the marbles have to be seen in their places at once.
    expect world.marbles == motion.positions(world.machine, world.time(), F32(world.screw_phase))
  }
}

test "each rewind goes back one drop, up to 20, and nothing else counts as a drop" {
  set_time_limit(2m)
  var world = World(Pattern.rain.layout(), 1)
  world.empty(grid.all_cups())
  for column in 10..=30 { world.drop(place_at(column, 5)) }
  world.top_up()
  world.fill([0])
  cut_chutes(edit world, 5, 2)
  expect world.drop(7).is_empty() and world.start == place_at(30, 5)

  for column in reverse 11..=30 {
    expect world.can_rewind()
    world.rewind()
    expect counts(world).0 == column - 10 and world.start == place_at(column, 5)
  }

  world.rewind()
  expect not world.can_rewind() and counts(world).0 == 1 and world.start == place_at(11, 5)
}

test "of the marbles that no cup gets, 100 go to the rack, 48 to the screw, and the rest to the rack" {
  set_time_limit(2m)
  (in_rack, on_screw) = each((0, 0), (1, 0), (100, 0), (100, 1), (100, 47), (100, 48), (101, 48))
  in_cups = 4000 - in_rack - on_screw
  var wanted = List.filled(2048, Size(1))
  wanted[9] += in_cups - 2048

  // Opening also forgets the drops, and the largest cascade of the wall that it replaces.
  var world = World(Pattern.rain.layout(), 1)
  world.drop(5)
  world.advance(5.0, Controls {})
  world.open(Arrangement.checked(wanted, none) else panic("there are marbles enough"))
  expect counts(world) == (in_cups, 0, in_rack, on_screw)
  expect world.machine.cups.map(cup => cup.marbles.size) == wanted
  expect world.start is none and not world.can_rewind() and world.cascades.largest == 0
}

// This looks between the tracks, four rows below the starting cup.
fn shows_bare_board(tab: BrowserTab) -> Bool {
  List.filled_by(20, k => color(tab, near_cup(29, 12, F64(k) * 0.1, 0.4))).any(is_paper)
}

test "Rewind undoes a cascade that's under way, and the run can be tried again, or with a cut"
    with test_tabs {
  set_time_limit(12m)
  tab = open_topped_up_lakes()
  drop_in(tab, 30, 8)
  tab.click("Start the screw")
  wait(3s)
  look(tab)
  expect not shows_bare_board(tab)
  rewind(tab)
  expect tab.is_visible("Start the screw") and count(tab, "rolling") == 0
  expect counts_at_rest(tab) == (3666, 286, 48)
  look(tab)
  expect shows_bare_board(tab) and is_marked(tab, 30, 8)
  expect preview_at(tab, 30, 8) == "One more marble here tips 698 cups."

  tab.click("3×")
  drop_in(tab, 30, 8)
  expect counts_at_rest(tab).0 == 3309 and count(tab, "largest cascade") == 698
  cut(tab, 30, 2, :down_left)
  with_cut = stored_layout(tab)
  rewind(tab)
  expect counts_at_rest(tab).0 == 3308 and count(tab, "largest cascade") == 705
  expect stored_layout(tab) == with_cut
}

test "Rewind works while a cup is red, and then nothing moves" with test_tabs {
  set_time_limit(12m)
  tab = open_topped_up_lakes()
  drop_in(tab, 30, 8)
  wait(3s)
  for direction in [Direction.down_left, Direction.down_right] { cut(tab, 30, 2, direction) }
  rewind(tab)
  expect count(tab, "rolling") == 0 and count(tab, "in cups") == 3666
  look(tab)
  expect backdrop(tab, cup_number(30, 2)).any(is_red) and is_marked(tab, 30, 8)
  tab.click("Empty all")
  wait(1s)
  expect counts_at_rest(tab) == (3666, 286, 48)
}

test "the mark follows each drop and each of 20 rewinds, and a fresh wall has no mark and no drops"
    with test_tabs {
  set_time_limit(12m)
  tab = open_wall(is_screw_running: false, pattern: "Rain")
  tab.click("Empty all")
  for column in 10..=30 { drop_in(tab, column, 5) }
  expect counts_at_rest(tab).0 == 21
  look(tab)
  expect is_marked(tab, 30, 5)
  rewind(tab)
  look(tab)
  expect counts_at_rest(tab).0 == 20 and is_marked(tab, 30, 5)
  for _ in 0..19 { tab.press("w") }
  expect counts_at_rest(tab).0 == 1 and tab.is_disabled("Rewind")
  look(tab)
  expect is_marked(tab, 11, 5) and not is_marked(tab, 30, 5)

  // With no drop left, the key does nothing either.
  for key in ["s", "w"] { tab.press(key) }
  expect tab.is_visible("Stop the screw")

  drop_in(tab, 11, 5)
  wait(200ms)
  expect tab.is_enabled("Rewind")
  choose(tab, "Rain")
  wait(200ms)
  look(tab)
  expect tab.is_disabled("Rewind") and not is_marked(tab, 11, 5)
}

test "Rewind brings the starting cup into view, where the preview of it comes straight back"
    with test_tabs {
  set_time_limit(12m)
  tab = open_phone()
  for label in ["Stop the screw", "Layouts", "Rain", "Top up"] { tab.tap(label) }
  wait(1s)
  for _ in 0..2 {
    tab.tap(css("canvas"))
    wait(500ms)
  }

  expect tab.is_enabled("Rewind") and not tab.has_text(css(".hint"), "One more marble here")
  for _ in 0..12 { tab.press_in(css("canvas"), "right") }
  expect not shows_mark(tab)
  rewind(tab)
  expect shows_mark(tab) and tab.has_text(css(".hint"), "One more marble here tips 120 cups.")
}

// The view only moves sideways here, so this searches a line through the upper arrowheads.
fn shows_mark(tab: BrowserTab) -> Bool {
  look(tab)
  height = tab.bounding_box(css("canvas")).height
  y = height * (4.0 + 17 * 0.9) / 39.4 - 16.0
  List.filled_by(65, k => F64(k * 6)).any(x => is_lime(tab.color_at(css("canvas"), x, y)))
}

test "Rewind takes back a drop that was made in the same frame" with test_tabs {
  set_time_limit(12m)
  tab = open_wall(pattern: "Rain")
  for key in ["k", "j", "w"] { tab.press(key) }
  wait(200ms)
  expect tab.is_visible("Start the screw") and tab.is_disabled("Rewind")
  expect count(tab, "rolling") == 0
}
