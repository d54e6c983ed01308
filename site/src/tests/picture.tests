// Each part of the machine can be seen, where it should be.
import test_tabs { wait }
import ../patterns { Pattern }
import ../world { World }
import ./helpers/opening { open_wall }
import ./helpers/pixels { color, is_blue_glass, is_brass, is_paper, is_walnut, is_white, look }
import ./helpers/pointer { cup_at, drag, near_cup, point }

with test_tabs

test "the cabinet, the cups, the chutes and the lifts are drawn" {
  set_time_limit(12m)
  tab = open_wall()
  look(tab)
  expect is_walnut(color(tab, (-3.9, 10))) and is_paper(color(tab, (20.5, -1)))

  // The cup at (20, 30) has two chutes, and the one at (20, 4) has a lift to its left.
  expect is_brass(color(tab, near_cup(20, 30, 0, 0.31)))
    and is_paper(color(tab, near_cup(20, 30, 0, 0.55)))
  expect is_brass(color(tab, near_cup(20, 30, 0.5, 0.4)))
  lift = color(tab, near_cup(20, 4, -0.55, -0.21))
  expect lift.b > lift.r
}

test "the rack, the rail and the screw are drawn, and the screw turns" {
  set_time_limit(12m)
  tab = open_wall()
  look(tab)
  expect is_brass(color(tab, (20.5, -1.9))) and is_brass(color(tab, (20, 34.18)))

  heights = [10.0, 10.2, 10.4, 10.6]
  blade = heights.map(y => is_brass(color(tab, (-2.4, y))))
  expect blade.has(true) and blade.has(false)
  wait(300ms)
  look(tab)
  expect heights.map(y => is_brass(color(tab, (-2.4, y)))) != blade
}

test "marbles are drawn in the cups that have them, on the rack and on the screw" {
  set_time_limit(12m)
  tab = open_wall()
  look(tab)
  cups = World(Pattern.terraces.layout(), 1).machine.cups[30 * 64..31 * 64]
  seen = List
    .filled_by(64, column => column)
    .filter(column => is_blue_glass(color(tab, near_cup(column, 30, 0, 0.15))))
  expect seen.all(column => cups[column].marbles.size == 1)

  // A few marbles are red or amber.
  expect seen.size >= cups.count(cup => cup.marbles.size == 1) - 4
  expect [20.0, 20.1, 20.2].any(x => is_blue_glass(color(tab, (x, 34))))
  expect not [20.0, 20.1, 20.2].any(x => is_blue_glass(color(tab, (x, 29.8))))
  expect [10.0, 10.15, 10.3, 10.45, 10.6].any(y => is_blue_glass(color(tab, (-2.9, y))))
}

test "marbles from the screw start cascades, which paint the top of the wall first" {
  set_time_limit(12m)
  tab = open_wall()
  columns = List.filled_by(16, k => F64(k * 4))
  look(tab)
  expect columns.all(x => is_paper(color(tab, (x, -0.38))))
  wait(6s)
  look(tab)
  expect not columns.all(x => is_paper(color(tab, (x, -0.38))))
  expect is_paper(color(tab, near_cup(20, 30, 0, 0.55)))
}

test "zooming in fills the window with the wall, which survives the loss of the GPU" {
  set_time_limit(12m)
  tab = open_wall()
  look(tab)
  expect is_walnut(color(tab, (-3.9, 10)))
  tab.lose_gpu(missing_for: 1s)
  tab.click("Zoom in")
  wait(3s)
  look(tab)
  expect not is_walnut(color(tab, (-3.9, 10))) and color(tab, (-3.9, 10)).g > 60
}

test "a chute that's cut goes from the picture" {
  set_time_limit(12m)
  tab = open_wall()
  tab.click("Cut")
  drag(tab, [near_cup(20, 30, 0.4, 0.3), near_cup(20, 30, 0.6, 0.3)])
  look(tab)
  expect is_paper(color(tab, near_cup(20, 30, 0.5, 0.5)))
    and is_brass(color(tab, near_cup(22, 30, 0.5, 0.4)))
}

test "a dropped marble is seen falling, and its cup swings and sends a marble down each chute" {
  set_time_limit(12m)
  tab = open_wall(is_screw_running: false, pattern: "Rain")
  tab.click("Top up")
  wait(1s)
  tab.click("¼×")
  drag(tab, [cup_at(30, 0)])
  wait(300ms)
  look(tab)
  heights = List.filled_by(12, k => -1.35 + F64(k) * 0.05)
  expect heights.any(y => is_blue_glass(color(tab, near_cup(30, 0, 0, y))))

  // Its halo reaches past it, on the side that has no shadow.
  expect not is_paper(color(tab, near_cup(30, 0, -0.23, -1.05)))
    and is_paper(color(tab, near_cup(30, 0, -0.4, -1.05)))
  expect is_brass(color(tab, near_cup(30, 0, -0.32, 0.02)))

  // Four ticks after the marble lands, the cup has tipped to the left and lifted its right lip.
  wait(700ms)
  look(tab)
  expect List.filled_by(8, k => color(tab, near_cup(30, 0, F64(k) * 0.05, -0.22))).any(is_brass)
  for dx in [-0.38, 0.38] {
    expect [0.05, 0.1, 0.15, 0.2, 0.25].any(y => is_blue_glass(color(tab, near_cup(30, 0, dx, y))))
  }
}

test "on each side of the wall, a tool that can reach it has its ring" {
  set_time_limit(12m)
  tab = open_wall(is_screw_running: false)
  for (tool, radius, spots) in [
    ("Comb", 2.2, [(30.0, -1.0), (-1.2, 10.0), (64.5, 10.0), (30.0, 29.0)]),
    ("Cut", 0.12, [(3.5, -0.37), (-0.05, 0.6), (63.55, 0.4), (30.0, 28.55)]),
  ] {
    tab.click(tool)
    for (x, y) in spots {
      point(tab, (x, y))
      look(tab)
      expect [-0.025, 0.025].any(slack => is_white(color(tab, (x - radius + slack, y))))
    }
  }
}
