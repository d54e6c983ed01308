// Opens the page, on the walls that many tests begin with.
import test_tabs { BrowserTab, open_blank_tab, wait }
import ./controls { choose, counts_at_rest, preview_at }
import ./pointer { cup_at, drag }

pub fn open_page(address: Str = "/", browser: Str = "tab") -> BrowserTab {
  tab = open_blank_tab(browser: browser)
  tab.resize(1420, 960)
  visit_with_gpu(tab, address)
  tab
}

pub fn open_phone() -> BrowserTab {
  tab = open_blank_tab()
  tab.resize(390, 800)
  tab.add_touch_screen()
  visit_with_gpu(tab, "/")
  tab
}

// The software GPU is slow, so nothing is drawn except in `look`.
fn visit_with_gpu(tab: BrowserTab, address: Str) {
  tab.add_gpu()
  tab.set_frame_rate(10)
  tab.set_gpu_drawing(false)
  tab.visit(address)
  wait(300ms)
}

// Opens the page, and changes to a fresh wall on which nothing has tipped yet.
pub fn open_wall(is_screw_running: Bool = true, pattern: Str = "Terraces") -> BrowserTab {
  tab = open_page()
  tab.click("Stop the screw")
  choose(tab, pattern)
  wait(200ms)
  if is_screw_running { tab.click("Start the screw") }
  tab
}

// On a topped-up wall of plain chutes, a marble tips the triangle below it.
pub fn open_topped_up_rain() -> BrowserTab {
  tab = open_wall(is_screw_running: false, pattern: "Rain")
  tab.click("Top up")
  expect counts_at_rest(tab).0 == 2016
  tab
}

pub fn open_topped_up_lakes() -> BrowserTab {
  tab = open_wall(is_screw_running: false, pattern: "Lakes")
  tab.click("Top up")
  expect counts_at_rest(tab) == (3666, 286, 48) and tab.is_disabled("Rewind")
  tab
}

// Rain, topped up, with rows 4 to 7 emptied.
pub fn open_firebreak() -> BrowserTab {
  tab = open_topped_up_rain()
  expect preview_at(tab, 30, 0) == "One more marble here tips 528 cups."
  tab.click("Empty")
  for row in 4..=7 { drag(tab, [cup_at(0, row), cup_at(63, row)]) }
  tab
}
