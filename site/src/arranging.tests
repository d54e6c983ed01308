// Fill, Empty and Empty all, as a builder uses them.
import test_tabs
import ./looking { counts_at_rest, open_wall }

with test_tabs

test "Empty all sends every cup's marbles to the rack, except while a cup is red" {
  set_time_limit(12m)
  tab = open_wall(is_screw_running: false, pattern: "Rain")
  tab.click("Empty all")
  expect counts_at_rest(tab) == (0, 3952, 48)

  tab.click("Top up")
  expect counts_at_rest(tab) == (2016, 1936, 48)
  tab.store(:local, "layout", "0" + "3".repeat(2047))
  tab.click("Empty all")
  expect counts_at_rest(tab) == (2016, 1936, 48)
}
