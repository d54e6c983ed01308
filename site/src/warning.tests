// The page has to warn of an eddy, whichever way the layout came to have one.
import test_tabs { BrowserTab, css, wait }
import ./looking { drag, open_wall }

with test_tabs

fn warns(tab: BrowserTab) -> Bool {
  wait(200ms)
  tab.has_text(css("main"), "Marbles will circle for a very long time.")
}

// Combs up column 30, from row 26 to row 18.
fn comb_eddy(tab: BrowserTab) {
  tab.click("Comb")
  drag(tab, [(30, 23.4), (30, 16.2)])
}

test "a stroke that makes an eddy brings a warning, with no marble dropped" {
  set_time_limit(12m)
  tab = open_wall(is_screw_running: false, pattern: "Switchbacks")
  expect not warns(tab)
  comb_eddy(tab)
  expect warns(tab)
}
