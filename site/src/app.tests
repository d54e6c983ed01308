import test_tabs { becomes_true, css, open_tab, wait }
import ./patterns { Pattern }
import ./rules/grid
import ./tests/helpers/controls { count, store_layout }
import ./tests/helpers/opening { open_page, open_phone, open_wall }
import ./tests/helpers/pixels {
  backdrop, color, color_by_cup, is_blue_glass, is_brass, is_gold, is_ink, is_pale_gold, is_paper,
  is_red, is_walnut, is_white, look,
}
import ./tests/helpers/pointer { click, cup_at, drag, near_cup, off_the_wall, point }
import ./tests/helpers/walls { cup_number, every_outlet }
import ./world { World }

with test_tabs

test "the cabinet, the cups, the chutes and the lifts are drawn" {
  set_time_limit(12m)
  tab = open_wall()
  look(tab)
  expect is_walnut(color(tab, (-3.9, 10))) and is_paper(color(tab, (20.5, -1)))

  // The cup at (20, 30) has two chutes, and the one at (20, 4) has a lift to its left.
  expect is_brass(color(tab, near_cup(20, 30, 0, 0.31)))
    and is_paper(color(tab, near_cup(20, 30, 0, 0.55)))
  expect is_brass(color(tab, near_cup(20, 30, 0.5, 0.4)))
  lift = color(tab, near_cup(20, 4, -0.55, -0.21))
  expect lift.b > lift.r
}

test "the rack, the rail and the screw are drawn, and the screw turns" {
  set_time_limit(12m)
  tab = open_wall()
  look(tab)
  expect is_brass(color(tab, (20.5, -1.9))) and is_brass(color(tab, (20, 34.18)))

  heights = [10.0, 10.2, 10.4, 10.6]
  blade = heights.map(y => is_brass(color(tab, (-2.4, y))))
  expect blade.has(true) and blade.has(false)
  wait(300ms)
  look(tab)
  expect heights.map(y => is_brass(color(tab, (-2.4, y)))) != blade
}

test "marbles are drawn in the cups that have them, on the rack and on the screw" {
  set_time_limit(12m)
  tab = open_wall()
  look(tab)
  cups = World(Pattern.terraces.layout(), 1).machine.cups[30 * 64..31 * 64]
  seen = List
    .filled_by(64, column => column)
    .filter(column => is_blue_glass(color(tab, near_cup(column, 30, 0, 0.15))))
  expect seen.all(column => cups[column].marbles.size == 1)

  // A few marbles are red or amber.
  expect seen.size >= cups.count(cup => cup.marbles.size == 1) - 4
  expect [20.0, 20.1, 20.2].any(x => is_blue_glass(color(tab, (x, 34))))
  expect not [20.0, 20.1, 20.2].any(x => is_blue_glass(color(tab, (x, 29.8))))
  expect [10.0, 10.15, 10.3, 10.45, 10.6].any(y => is_blue_glass(color(tab, (-2.9, y))))
}

test "marbles from the screw start cascades, which paint the top of the wall first" {
  set_time_limit(12m)
  tab = open_wall()
  columns = List.filled_by(16, k => F64(k * 4))
  look(tab)
  expect columns.all(x => is_paper(color(tab, (x, -0.38))))
  wait(6s)
  look(tab)
  expect not columns.all(x => is_paper(color(tab, (x, -0.38))))
  expect is_paper(color(tab, near_cup(20, 30, 0, 0.55)))
}

test "zooming in fills the window with the wall, which survives the loss of the GPU" {
  set_time_limit(12m)
  tab = open_wall()
  look(tab)
  expect is_walnut(color(tab, (-3.9, 10)))
  tab.lose_gpu(missing_for: 1s)
  tab.click("Zoom in")
  wait(3s)
  look(tab)
  expect not is_walnut(color(tab, (-3.9, 10))) and color(tab, (-3.9, 10)).g > 60
}

test "the counts add up, and the wall comes to rest when the screw is stopped" {
  set_time_limit(12m)
  tab = open_wall()
  tab.type("Marbles a minute", "240")
  wait(1s)
  expect tab.is_visible("240 a minute") and count(tab, "rolling") != 0
  tab.click("Stop the screw")
  tab.click("3×")
  expect becomes_true(1m, () => count(tab, "rolling") == 0)
  counts = tab.texts(css(".counts dd")).filter_map(text => text.replace(",", "").to_int())
  [total, in_cups, rolling, in_rack, on_screw, _] = counts else panic("there are six counts")
  expect (total, rolling, on_screw, in_cups + in_rack) == (4000, 0, 48, 3952)
  tab.click("Start the screw")
  wait(500ms)
  expect count(tab, "rolling") != 0
}

test "a browser with no GPU is told so" {
  tab = open_tab("/")
  expect tab.is_visible("This page needs WebGPU.")
}

// The cups that really tip when a marble is dropped in the first wall.
fn tipped_from(cup: Size) -> Set<Size> {
  var machine = copy World(Pattern.terraces.layout(), 1).machine, tipped = Set<Size>()
  machine.drop(cup)
  while not machine.is_at_rest() {
    for tip in machine.step() { tipped.add(tip.cup) }
  }

  tipped
}

test "the preview inks the cups that will tip, and the real cascade washes the same ones" {
  set_time_limit(12m)
  tipped = tipped_from(cup_number(25, 6))

  // Two whole rows cross the cascade's edges, and the other cups are spread over the wall.
  sample = List.filled_by(128, k => Size(5 * 64 + k)) + List.filled_by(60, k => Size(k * 19))
  cups = World(Pattern.terraces.layout(), 1).machine.cups
  tab = open_wall(is_screw_running: false)
  point(tab, cup_at(25, 6))
  wait(500ms)
  look(tab)
  expect tipped.size == 158 and tab.is_visible("One more marble here tips 158 cups.")
  expect sample.filter(cup => backdrop(tab, cup).any(is_ink))
    == sample.filter(cup => tipped.has(cup))

  // A cup's lining shows beside a lone marble.
  lined = sample.filter(cup => cups[cup].marbles.size <= 1)
  expect lined.any(cup => tipped.has(cup))
  expect lined.filter(cup => is_gold(color_by_cup(tab, cup, -0.17, 0.04)))
    == lined.filter(cup => tipped.has(cup))
  expect is_white(color(tab, near_cup(25, 6, 0, -0.55)))

  click(tab)
  wait(200ms)
  expect not tab.has_text(css(".hint"), "One more marble here")
  tab.click("3×")
  wait(200ms)
  expect becomes_true(1m, () => count(tab, "rolling") == 0)
  point(tab, off_the_wall)
  look(tab)
  expect count(tab, "largest cascade") == 158

  // A wash bleeds a little, so this leaves out the cups along its edge.
  for cup in sample {
    if grid.neighbors(cup).all(next => tipped.has(next) == tipped.has(cup)) {
      colors = backdrop(tab, cup)
      expect colors.any(is_paper) != tipped.has(cup) and not colors.any(is_ink)
    }
  }
}

// On a topped-up wall of plain chutes, a marble in the top row tips the triangle below it.
test "while a marble rolls, the cups that it will tip are outlined, and only the others are inked" {
  set_time_limit(12m)
  tab = open_wall(is_screw_running: false, pattern: "Rain")
  tab.click("Top up")
  wait(1s)
  tab.click("¼×")
  drag(tab, [cup_at(16, 0)])
  point(tab, cup_at(50, 24))
  wait(300ms)
  look(tab)
  expect tab.is_visible("One more marble here tips 36 cups. Those now rolling will tip 528 more.")

  // Two rows from the floor, the triangles take in columns 1 to 31, and 47 to 53.
  row = List.filled_by(63, k => k + 1)
  expect row.filter(column => backdrop(tab, cup_number(column, 30)).any(is_ink)) == row[46..53]
  linings = List.filled_by(64, column => color(tab, near_cup(column, 30, -0.17, 0.04)))
  expect row.filter(column => is_gold(linings[column])) == row[46..53]
  expect row.filter(column => is_pale_gold(linings[column])) == row[..31]
  edges = row[1..45].filter(
    column => [0.45, 0.5, 0.55].any(dx => is_ink(color(tab, near_cup(column, 30, dx, -0.1))))
  )
  expect edges == [31]
}

test "a closed loop is flagged, and nothing runs until it's undone" {
  set_time_limit(12m)
  tab = open_wall()
  tab.click("Route")
  drag(tab, [cup_at(20, 30), cup_at(21, 30), cup_at(20, 30)])
  look(tab)

  // The cup above the two only leads into them.
  expect tab.is_visible("3 cups have no way down to the floor.")
  expect [(20, 29), (21, 29), (19, 30), (20, 30), (21, 30), (22, 30)].filter(
    ((column, row)) => backdrop(tab, cup_number(column, row)).any(is_red)
  ) == [(20, 29), (20, 30), (21, 30)]
  counts = tab.texts(css(".counts dd"))
  wait(3s)
  expect tab.texts(css(".counts dd")) == counts

  tab.click("Undo")
  wait(2s)
  expect tab.count(css(".notice")) == 0 and tab.texts(css(".counts dd")) != counts
  tab.click("Redo")
  wait(200ms)
  expect tab.count(css(".notice")) == 1
}

test "a chute that's cut goes from the picture" {
  set_time_limit(12m)
  tab = open_wall()
  tab.click("Cut")
  drag(tab, [near_cup(20, 30, 0.4, 0.3), near_cup(20, 30, 0.6, 0.3)])
  look(tab)
  expect is_paper(color(tab, near_cup(20, 30, 0.5, 0.5)))
    and is_brass(color(tab, near_cup(22, 30, 0.5, 0.4)))
}

test "the page opens with cascades under way" {
  set_time_limit(12m)
  expect (count(open_page(), "largest cascade") else 0) > 0
}

test "a chosen layout can be topped up" {
  set_time_limit(12m)
  tab = open_wall(is_screw_running: false, pattern: "Rain")
  tab.click("Top up")
  point(tab, cup_at(30, 0))
  wait(1s)

  // One cup in each row is at the edge and has a single chute, so it holds nothing.
  expect count(tab, "in cups") == 63 * 32 and count(tab, "marbles") == 4000
  expect tab.is_visible("One more marble here tips 528 cups.")
}

test "Top up says how many cups it has left short, and why" {
  set_time_limit(12m)
  tab = open_wall(is_screw_running: false, pattern: "Ocean")
  tab.click("Top up")
  wait(500ms)
  expect count(tab, "in the rack") == 100
  expect tab.has_text(css("main"), "156 cups are still short, because there are no more spares.")
}

test "a new lift is drawn in its direction's color" {
  set_time_limit(12m)
  tab = open_wall()
  tab.click("Link")
  drag(tab, [cup_at(20, 30), cup_at(21, 30)])
  look(tab)
  expect [20, 21]
      .map(column => color(tab, near_cup(column, 30, 0.55, -0.21)))
      .map(lift => lift.g > lift.r)
    == [true, false]
}

test "keys work the screw and the tools, and open the help" {
  tab = open_tab("/")
  tab.press("s")
  tab.press("x")
  expect tab.is_visible("Start the screw")
  expect tab.is_visible("Drag across chutes and lifts to take them out.")
  tab.press("?")
  expect tab.is_visible("Top up every cup")
  tab.click("Close")
  expect not tab.is_visible("Top up every cup")
}

test "on a phone, the first tap previews a cup and the second drops a marble in it" {
  set_time_limit(12m)
  tab = open_phone()
  expect not tab.overflows_horizontally(css("main")) and not tab.is_disabled("Zoom out")
  tab.tap("Stop the screw")
  tab.tap("Layouts")
  tab.tap("Rain")
  wait(200ms)
  spares = count(tab, "in the rack") else panic("the rack is counted")
  tab.tap(css("canvas"))
  wait(500ms)
  expect tab.has_text(css(".hint"), "One more marble here") and count(tab, "in the rack") == spares
  tab.tap(css("canvas"))
  wait(200ms)
  expect count(tab, "in the rack") == spares - 1
}

test "the wall keeps running with the sound on" {
  set_time_limit(12m)
  tab = open_page()
  expect tab.attribute("Sound", "aria-pressed") == "false"
  tab.click("Sound")
  wait(3s)
  spares = count(tab, "in the rack")
  wait(1s)
  expect tab.attribute("Sound", "aria-pressed") == "true" and count(tab, "in the rack") != spares
}

test "a wall that has room for every marble says why it has stopped" {
  set_time_limit(12m)
  tab = open_page()
  store_layout(tab, every_outlet)
  tab.reload()
  tab.type("Marbles a minute", "480")
  tab.click("3×")
  expect becomes_true(2m, () => tab.has_text(css("main"), "The cups hold every marble."))
  point(tab, cup_at(30, 30))
  click(tab)
  wait(500ms)
  expect tab.is_visible("The rack has no marbles to spare.")
}

test "a wall with every outlet comes back from a reload with marbles to drop" {
  set_time_limit(12m)
  tab = open_page()
  store_layout(tab, every_outlet)
  tab.reload()
  tab.click("Stop the screw")
  wait(500ms)
  spares = count(tab, "in the rack") else panic("the rack is counted")
  drag(tab, [cup_at(30, 30)])
  wait(200ms)
  expect count(tab, "marbles") == 4000 and count(tab, "in the rack") == spares - 1
}

test "a dropped marble is seen falling, and its cup swings and sends a marble down each chute" {
  set_time_limit(12m)
  tab = open_wall(is_screw_running: false, pattern: "Rain")
  tab.click("Top up")
  wait(1s)
  tab.click("¼×")
  drag(tab, [cup_at(30, 0)])
  wait(300ms)
  look(tab)
  heights = List.filled_by(12, k => -1.35 + F64(k) * 0.05)
  expect heights.any(y => is_blue_glass(color(tab, near_cup(30, 0, 0, y))))

  // Its halo reaches past it, on the side that has no shadow.
  expect not is_paper(color(tab, near_cup(30, 0, -0.23, -1.05)))
    and is_paper(color(tab, near_cup(30, 0, -0.4, -1.05)))
  expect is_brass(color(tab, near_cup(30, 0, -0.32, 0.02)))

  // Four ticks after the marble lands, the cup has tipped to the left and lifted its right lip.
  wait(700ms)
  look(tab)
  expect List.filled_by(8, k => color(tab, near_cup(30, 0, F64(k) * 0.05, -0.22))).any(is_brass)
  for dx in [-0.38, 0.38] {
    expect [0.05, 0.1, 0.15, 0.2, 0.25].any(y => is_blue_glass(color(tab, near_cup(30, 0, dx, y))))
  }
}
