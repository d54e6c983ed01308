// Helpers for the tests that look at the picture. They work out where things should be without
// asking the camera, so that they'd notice its mistakes.
import test_tabs { BrowserTab, TestColor, becomes_true, css, open_blank_tab, wait }
import ./rules/grid { Direction }
import ./scene

pub fn open_page(address: Str = "/", browser: Str = "tab") -> BrowserTab {
  tab = open_blank_tab(browser: browser)
  tab.resize(1420, 960)
  visit_with_gpu(tab, address)
  tab
}

pub fn open_phone() -> BrowserTab {
  tab = open_blank_tab()
  tab.resize(390, 800)
  tab.add_touch_screen()
  visit_with_gpu(tab, "/")
  tab
}

// The software GPU is slow, so nothing is drawn except in `look`.
fn visit_with_gpu(tab: BrowserTab, address: Str) {
  tab.add_gpu()
  tab.set_frame_rate(10)
  tab.set_gpu_drawing(false)
  tab.visit(address)
  wait(300ms)
}

// Opens the page, and changes to a fresh wall on which nothing has tipped yet.
pub fn open_wall(is_screw_running: Bool = true, pattern: Str = "Terraces") -> BrowserTab {
  tab = open_page()
  tab.click("Stop the screw")
  tab.click("Layouts")
  tab.click(pattern)
  wait(200ms)
  if is_screw_running { tab.click("Start the screw") }
  tab
}

// The number that the page shows with this label.
pub fn count(tab: BrowserTab, label: Str) -> Int? {
  index = try tab.texts(css(".counts dt")).find(label)
  tab.texts(css(".counts dd"))[index].replace(",", "").to_int()
}

// The marbles in the cups, in the rack and on the screw, once none is rolling.
pub fn counts_at_rest(tab: BrowserTab) -> (Int?, Int?, Int?) {
  wait(200ms)
  expect becomes_true(5m, () => count(tab, "rolling") == 0)
  (count(tab, "in cups"), count(tab, "in the rack"), count(tab, "on the screw"))
}

pub fn look(tab: BrowserTab) {
  tab.set_gpu_drawing(true)
  wait(100ms)
  tab.set_gpu_drawing(false)
}

// Zoomed out in this window, a column of cups is 20 pixels wide.
fn on_canvas(tab: BrowserTab, x: F64, y: F64) -> (F64, F64) {
  ((x + 4.8) * 20, tab.bounding_box(css("canvas")).height / 2 + (y - 15.7) * 20)
}

pub fn point(tab: BrowserTab, x: F64, y: F64) {
  (left, top) = on_canvas(tab, x, y)
  tab.point_at(css("canvas"), left, top)
}

pub fn touch(tab: BrowserTab, x: F64, y: F64, finger: Int = 1) {
  (left, top) = on_canvas(tab, x, y)
  tab.finger_down(css("canvas"), left, top, finger: finger)
}

pub fn slide(tab: BrowserTab, x: F64, y: F64, finger: Int = 1) {
  (left, top) = on_canvas(tab, x, y)
  tab.finger_move(css("canvas"), left, top, finger: finger)
}

pub fn drag(tab: BrowserTab, path: [(F64, F64)]) {
  for step, (x, y) in path {
    point(tab, x, y)
    if step == 0 { tab.pointer_down() }
  }

  tab.pointer_up()
  point(tab, 30, 32)
}

// Where the cup in this column and row is, in the scene.
pub fn cup_at(column: Int, row: Int) -> (F64, F64) {
  (F64(column) + F64(row % 2) / 2, F64(row) * 0.9)
}

pub fn drop_in(tab: BrowserTab, column: Int, row: Int) { drag(tab, [cup_at(column, row)]) }

// Cuts one of the chutes that leave this cup.
pub fn cut(tab: BrowserTab, column: Int, row: Int, direction: Direction) {
  cup = grid.place_at(column, row)
  next = grid.neighbor(cup, direction) else panic("it has six neighbors")
  spot = scene.track(cup, next).at(0.275)
  tab.click("Cut")
  drag(tab, [(F64(spot.x), F64(spot.y))])
}

// What the page says, with Drop in hand and the mouse on this cup.
pub fn preview_at(tab: BrowserTab, column: Int, row: Int) -> Text {
  tab.click("Drop")
  (x, y) = cup_at(column, row)
  point(tab, x, y)
  wait(300ms)
  tab.texts(css(".hint")).join(" ")
}

// Presses Share, and returns what follows the # in the address that's copied.
pub fn shared_text(tab: BrowserTab) -> Text {
  tab.click("Share")
  wait(200ms)
  address = tab.copied() else panic("an address is copied")
  expect address.starts_with("http") and address.size < 8000
  address.cut('#').1 else panic("it holds a set-up")
}

pub fn keep_as(tab: BrowserTab, name: Str) {
  tab.click("Keep")
  wait(200ms)
  tab.type("Name", name)
  tab.click("Keep it")
}

pub fn open_topped_up_lakes() -> BrowserTab {
  tab = open_wall(is_screw_running: false, pattern: "Lakes")
  tab.click("Top up")
  expect counts_at_rest(tab) == (3666, 286, 48) and tab.is_disabled("Rewind")
  tab
}

pub fn rewind(tab: BrowserTab) {
  tab.click("Rewind")
  wait(200ms)
}

// Rain, topped up, with rows 4 to 7 emptied.
pub fn open_firebreak() -> BrowserTab {
  tab = open_wall(is_screw_running: false, pattern: "Rain")
  tab.click("Top up")
  expect counts_at_rest(tab).0 == 2016
  expect preview_at(tab, 30, 0) == "One more marble here tips 528 cups."
  tab.click("Empty")
  for row in 4..=7 { drag(tab, [cup_at(0, row), cup_at(63, row)]) }
  tab
}

// The color at a point of the scene.
pub fn color(tab: BrowserTab, x: F64, y: F64) -> TestColor {
  (left, top) = on_canvas(tab, x, y)
  tab.color_at(css("canvas"), left, top)
}

pub fn color_by_cup(tab: BrowserTab, cup: Int, dx: F64, dy: F64) -> TestColor {
  color(tab, F64(cup % 64) + F64(cup / 64 % 2) / 2 + dx, F64(cup / 64) * 0.9 + dy)
}

// Some colors from just above a cup. Tracks may cover a few, but the board shows in at least one.
pub fn backdrop(tab: BrowserTab, cup: Int) -> List<TestColor> {
  [(-0.2, -0.12), (0.2, -0.12), (0.0, -0.2)].map(((dx, dy)) => color_by_cup(tab, cup, dx, dy))
}

// Whether all four of the starting cup's arrowheads point at this one. Call `look` first.
pub fn is_marked(tab: BrowserTab, column: Int, row: Int) -> Bool {
  [(-0.8, -0.8), (0.8, -0.8), (-0.8, 0.8), (0.8, 0.8)].all(
    ((dx, dy)) => is_lime(color_by_cup(tab, row * 64 + column, dx, dy))
  )
}

pub fn is_paper(color: TestColor) -> Bool {
  color.r > 235 and color.g > 228 and 205 < color.b < 235
}

pub fn is_walnut(color: TestColor) -> Bool { color.b < color.g < color.r < 80 }
pub fn is_brass(color: TestColor) -> Bool { color.r > 110 and color.r > color.g > color.b + 25 }

pub fn is_blue_glass(color: TestColor) -> Bool {
  color.b > 100 and Int(color.b) > Int(color.r) + 40
}

pub fn is_gold(color: TestColor) -> Bool { color.r > 200 and color.g > 165 and color.b < 90 }

pub fn is_pale_gold(color: TestColor) -> Bool {
  color.r > 200 and color.g > 190 and 110 < color.b < 170
}

pub fn is_amber(color: TestColor) -> Bool { color.r > 225 and 145 < color.g < 180 and color.b < 30 }
pub fn is_lime(color: TestColor) -> Bool { 110 < color.r < 140 and color.g > 240 and color.b < 60 }
pub fn is_ink(color: TestColor) -> Bool { color.r < 90 and color.b > color.r }
pub fn is_red(color: TestColor) -> Bool { color.r > 140 and color.g < 90 and color.b < 90 }
pub fn is_white(color: TestColor) -> Bool { color.r > 245 and color.g > 245 and color.b > 242 }
