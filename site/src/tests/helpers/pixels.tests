// Looks at the picture's pixels, and tells its colors apart.
import test_tabs { BrowserTab, TestColor, css, wait }
import ./pointer { Spot, near_cup, on_canvas }

pub fn look(tab: BrowserTab) {
  tab.set_gpu_drawing(true)
  wait(100ms)
  tab.set_gpu_drawing(false)
}

pub fn color(tab: BrowserTab, spot: Spot) -> TestColor {
  (left, top) = on_canvas(tab, spot)
  tab.color_at(css("canvas"), left, top)
}

pub fn color_by_cup(tab: BrowserTab, cup: Int, dx: F64, dy: F64) -> TestColor {
  color(tab, near_cup(cup % 64, cup / 64, dx, dy))
}

// Some colors from just above a cup. Tracks may cover a few, but the board shows in at least one.
pub fn backdrop(tab: BrowserTab, cup: Int) -> List<TestColor> {
  [(-0.2, -0.12), (0.2, -0.12), (0.0, -0.2)].map(((dx, dy)) => color_by_cup(tab, cup, dx, dy))
}

// Whether all four of the starting cup's arrowheads point at this one. Call `look` first.
pub fn is_marked(tab: BrowserTab, column: Int, row: Int) -> Bool {
  [(-0.8, -0.8), (0.8, -0.8), (-0.8, 0.8), (0.8, 0.8)].all(
    ((dx, dy)) => is_lime(color(tab, near_cup(column, row, dx, dy)))
  )
}

pub fn is_paper(color: TestColor) -> Bool {
  color.r > 235 and color.g > 228 and 205 < color.b < 235
}

pub fn is_walnut(color: TestColor) -> Bool { color.b < color.g < color.r < 80 }
pub fn is_brass(color: TestColor) -> Bool { color.r > 110 and color.r > color.g > color.b + 25 }

pub fn is_blue_glass(color: TestColor) -> Bool {
  color.b > 100 and Int(color.b) > Int(color.r) + 40
}

pub fn is_gold(color: TestColor) -> Bool { color.r > 200 and color.g > 165 and color.b < 90 }

pub fn is_pale_gold(color: TestColor) -> Bool {
  color.r > 200 and color.g > 190 and 110 < color.b < 170
}

pub fn is_amber(color: TestColor) -> Bool { color.r > 225 and 145 < color.g < 180 and color.b < 30 }
pub fn is_lime(color: TestColor) -> Bool { 110 < color.r < 140 and color.g > 240 and color.b < 60 }
pub fn is_ink(color: TestColor) -> Bool { color.r < 90 and color.b > color.r }
pub fn is_red(color: TestColor) -> Bool { color.r > 140 and color.g < 90 and color.b < 90 }
pub fn is_white(color: TestColor) -> Bool { color.r > 245 and color.g > 245 and color.b > 242 }
