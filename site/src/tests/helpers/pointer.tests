// Uses the mouse and fingers on the wall. This works out where things should be without asking the
// camera, so that the tests would notice its mistakes.
import test_tabs { BrowserTab, css }
import ../../rules/grid { Direction }
import ../../scene

// Zoomed out in this window, a column of cups is 20 pixels wide.
pub fn on_canvas(tab: BrowserTab, x: F64, y: F64) -> (F64, F64) {
  ((x + 4.8) * 20, tab.bounding_box(css("canvas")).height / 2 + (y - 15.7) * 20)
}

pub fn point(tab: BrowserTab, x: F64, y: F64) {
  (left, top) = on_canvas(tab, x, y)
  tab.point_at(css("canvas"), left, top)
}

pub fn touch(tab: BrowserTab, x: F64, y: F64, finger: Int = 1) {
  (left, top) = on_canvas(tab, x, y)
  tab.finger_down(css("canvas"), left, top, finger: finger)
}

pub fn slide(tab: BrowserTab, x: F64, y: F64, finger: Int = 1) {
  (left, top) = on_canvas(tab, x, y)
  tab.finger_move(css("canvas"), left, top, finger: finger)
}

pub fn tap(tab: BrowserTab, x: F64, y: F64) {
  touch(tab, x, y)
  tab.finger_up()
}

pub fn click(tab: BrowserTab) {
  tab.pointer_down()
  tab.pointer_up()
}

pub fn drag(tab: BrowserTab, path: [(F64, F64)]) {
  for step, (x, y) in path {
    point(tab, x, y)
    if step == 0 { tab.pointer_down() }
  }

  tab.pointer_up()
  point(tab, 30, 32)
}

// Where the cup in this column and row is, in the scene.
pub fn cup_at(column: Int, row: Int) -> (F64, F64) {
  (F64(column) + F64(row % 2) / 2, F64(row) * 0.9)
}

pub fn drop_in(tab: BrowserTab, column: Int, row: Int) { drag(tab, [cup_at(column, row)]) }

// Cuts one of the chutes that leave this cup.
pub fn cut(tab: BrowserTab, column: Int, row: Int, direction: Direction) {
  cup = grid.place_at(column, row)
  next = grid.neighbor(cup, direction) else panic("it has six neighbors")
  spot = scene.track(cup, next).at(0.275)
  tab.click("Cut")
  drag(tab, [(F64(spot.x), F64(spot.y))])
}
