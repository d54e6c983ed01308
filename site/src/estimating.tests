// The estimate that's shown while the screw runs mustn't be of marbles that are gone.
import test_tabs { BrowserTab, becomes_true, css, wait }
import ./looking { cup_at, drag, open_wall, touch }

fn hint(tab: BrowserTab) -> Text { tab.texts(css(".hint")).join(" ") }

fn tap_cup(tab: BrowserTab, column: Int, row: Int) {
  (x, y) = cup_at(column, row)
  touch(tab, x, y)
  tab.finger_up()
}

// Leaves the page in the middle of a count that would take minutes.
fn open_long_count() -> BrowserTab {
  tab = open_wall(is_screw_running: false, pattern: "Switchbacks")
  tab.click("Comb")
  drag(tab, [cup_at(30, 26), cup_at(30, 18)])
  for label in ["Top up", "Drop", "Start the screw"] { tab.click(label) }
  for _ in 1..20 { tab.press("]") }
  wait(300ms)
  tap_cup(tab, 28, 17)
  wait(1s)
  expect hint(tab).starts_with("At least 1,") and hint(tab).ends_with("Still counting…")
  tab
}

fn soon_estimates(tab: BrowserTab, cups: Int) -> Bool {
  becomes_true(
    2s,
    () => hint(tab) == "20 more marbles here may tip {cups} cups. Stop the screw to be sure.",
  )
}

test "after Empty all, another cup's estimate is of the emptied wall" with test_tabs {
  set_time_limit(12m)
  tab = open_long_count()
  tab.tap("Empty all")
  tap_cup(tab, 60, 30)
  expect soon_estimates(tab, 11)
}

test "Empty all starts the chosen cup's estimate afresh" with test_tabs {
  set_time_limit(12m)
  tab = open_long_count()
  tab.tap("Empty all")
  wait(5s)
  tab.tap("Empty all")
  expect soon_estimates(tab, 14)
}
