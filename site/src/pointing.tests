// The preview has to be of the cup that was chosen, whichever way that was done.
import test_tabs { BrowserTab, css, wait }
import ./looking { open_wall, slide, touch }

with test_tabs

// On a topped-up wall of plain chutes, a marble tips the triangle below it.
fn open_primed_wall() -> BrowserTab {
  tab = open_wall(is_screw_running: false, pattern: "Rain")
  tab.click("Top up")
  wait(500ms)
  tab
}

fn hint(tab: BrowserTab) -> Text {
  wait(200ms)
  tab.texts(css(".hint")).join(" ")
}

fn tap(tab: BrowserTab, x: F64, y: F64) {
  touch(tab, x, y)
  tab.finger_up()
}

test "a tapped cup is still the one previewed after zooming in" {
  set_time_limit(12m)
  tab = open_primed_wall()
  tap(tab, 30, 0)
  expect hint(tab) == "One more marble here tips 528 cups."
  tab.tap("Zoom in")
  expect hint(tab) == "One more marble here tips 528 cups."
}
