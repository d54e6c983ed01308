import test_tabs { becomes_true, css, open_tab, wait }
import ./patterns { Pattern }
import ./world { World }
import ./looking { color, is_blue_glass, is_brass, is_paper, is_walnut, look, open_wall }

with test_tabs

test "the cabinet, the cups, the chutes and the lifts are drawn" {
  set_time_limit(3m)
  tab = open_wall()
  look(tab)
  expect is_walnut(color(tab, -3.9, 10)) and is_paper(color(tab, 20.5, -1))

  // The cup at (20, 27) has two chutes, and the one at (20, 3.6) has a lift to its left.
  expect is_brass(color(tab, 20, 27.31)) and is_paper(color(tab, 20, 27.55))
  expect is_brass(color(tab, 20.5, 27.4))
  lift = color(tab, 19.45, 3.39)
  expect lift.b > lift.r
}

test "the rack, the rail and the screw are drawn, and the screw turns" {
  set_time_limit(3m)
  tab = open_wall()
  look(tab)
  expect is_brass(color(tab, 20.5, -1.9)) and is_brass(color(tab, 20, 34.18))

  heights = [10.0, 10.2, 10.4, 10.6]
  blade = heights.map(y => is_brass(color(tab, -2.4, y)))
  expect blade.has(true) and blade.has(false)
  wait(300ms)
  look(tab)
  expect heights.map(y => is_brass(color(tab, -2.4, y))) != blade
}

test "marbles are drawn in the cups that have them, on the rack and on the screw" {
  set_time_limit(3m)
  tab = open_wall()
  look(tab)
  cups = World(Pattern.terraces.layout(), 1).machine.cups[30 * 64..31 * 64]
  seen = List
    .filled_by(64, column => column)
    .filter(column => is_blue_glass(color(tab, F64(column), 27.15)))
  expect seen.all(column => cups[column].marbles.size == 1)

  // A few marbles are red or amber.
  expect seen.size >= cups.count(cup => cup.marbles.size == 1) - 4
  expect [20.0, 20.1, 20.2].any(x => is_blue_glass(color(tab, x, 34)))
  expect not [20.0, 20.1, 20.2].any(x => is_blue_glass(color(tab, x, 29.8)))
  expect [10.0, 10.15, 10.3, 10.45, 10.6].any(y => is_blue_glass(color(tab, -2.9, y)))
}

test "marbles from the screw start cascades, which paint the top of the wall first" {
  set_time_limit(3m)
  tab = open_wall()
  columns = List.filled_by(16, k => F64(k * 4))
  look(tab)
  expect columns.all(x => is_paper(color(tab, x, -0.38)))
  wait(6s)
  look(tab)
  expect not columns.all(x => is_paper(color(tab, x, -0.38)))
  expect is_paper(color(tab, 20, 27.55))
}

test "zooming in fills the window with the wall, which survives the loss of the GPU" {
  set_time_limit(3m)
  tab = open_wall()
  look(tab)
  expect is_walnut(color(tab, -3.9, 10))
  tab.lose_gpu(missing_for: 1s)
  tab.click("Zoom in")
  wait(3s)
  look(tab)
  expect not is_walnut(color(tab, -3.9, 10)) and color(tab, -3.9, 10).g > 60
}

test "the counts add up, and the wall comes to rest when the screw is stopped" {
  set_time_limit(3m)
  tab = open_wall()
  tab.type("Marbles a minute", "240")
  wait(1s)
  expect tab.is_visible("240 a minute") and tab.texts(css(".counts dd"))[2] != "0"
  tab.click("Stop the screw")
  tab.click("3×")
  expect becomes_true(1m, () => tab.texts(css(".counts dd"))[2] == "0")
  counts = tab.texts(css(".counts dd")).filter_map(text => text.replace(",", "").to_int())
  [total, in_cups, rolling, in_rack, on_screw, _] = counts else panic("there are six counts")
  expect (total, rolling, on_screw, in_cups + in_rack) == (4000, 0, 48, 3952)
  tab.click("Start the screw")
  wait(500ms)
  expect tab.texts(css(".counts dd"))[2] != "0"
}

test "a browser with no GPU is told so" {
  tab = open_tab("/")
  expect tab.is_visible("This page needs WebGPU.")
}
