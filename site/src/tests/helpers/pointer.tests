// Uses the mouse and fingers on the wall. This works out where things should be without asking the
// camera, so that the tests would notice its mistakes.
import random { Rng }
import test_tabs { BrowserTab, css }
import ../../rules/grid { Direction }
import ../../scene

// A point of the scene, as in scene.stet. Its unit is the width of a column.
pub type Spot = (F64, F64)

// The middle of the cup in this column and row, from 0 at the top left.
pub fn cup_at(column: Int, row: Int) -> Spot { (F64(column) + F64(row % 2) / 2, F64(row) * 0.9) }

// This far to the right of a cup's middle, and this far below it.
pub fn near_cup(column: Int, row: Int, dx: F64, dy: F64) -> Spot {
  (x, y) = cup_at(column, row)
  (x + dx, y + dy)
}

// Where the blade touches one of a cup's chutes, and no other track.
pub fn on_chute(column: Int, row: Int, direction: Direction) -> Spot {
  cup = grid.place_at(column, row)
  next = grid.neighbor(cup, direction) else panic("it has six neighbors")
  spot = scene.track(cup, next).at(0.275)
  (F64(spot.x), F64(spot.y))
}

// This is on the rack, where there's no cup to preview.
pub const off_the_wall: Spot = (30.0, 32.0)

// Zoomed out in this window, a column of cups is 20 pixels wide.
pub fn on_canvas(tab: BrowserTab, spot: Spot) -> (F64, F64) {
  (x, y) = spot
  ((x + 4.8) * 20, tab.bounding_box(css("canvas")).height / 2 + (y - 15.7) * 20)
}

pub fn point(tab: BrowserTab, spot: Spot) {
  (left, top) = on_canvas(tab, spot)
  tab.point_at(css("canvas"), left, top)
}

pub fn touch(tab: BrowserTab, spot: Spot, finger: Int = 1) {
  (left, top) = on_canvas(tab, spot)
  tab.finger_down(css("canvas"), left, top, finger: finger)
}

pub fn slide(tab: BrowserTab, spot: Spot, finger: Int = 1) {
  (left, top) = on_canvas(tab, spot)
  tab.finger_move(css("canvas"), left, top, finger: finger)
}

pub fn tap(tab: BrowserTab, spot: Spot) {
  touch(tab, spot)
  tab.finger_up()
}

pub fn click(tab: BrowserTab) {
  tab.pointer_down()
  tab.pointer_up()
}

pub fn drag(tab: BrowserTab, path: [Spot]) {
  for step, spot in path {
    point(tab, spot)
    if step == 0 { tab.pointer_down() }
  }

  tab.pointer_up()
  point(tab, off_the_wall)
}

pub fn drop_in(tab: BrowserTab, column: Int, row: Int) { drag(tab, [cup_at(column, row)]) }

pub fn cut(tab: BrowserTab, column: Int, row: Int, direction: Direction) {
  tab.click("Cut")
  drag(tab, [on_chute(column, row, direction)])
}

// A point among the cups, well inside the view.
pub fn any_spot(edit rng: Rng) -> Spot { (5.0 + rng.float() * 50.0, 2.0 + rng.float() * 22.0) }
