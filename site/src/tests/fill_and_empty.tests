// Fill, Empty and Empty all, as a builder uses them.
import test_tabs { BrowserTab, css, wait }
import ../drawing { Drawing }
import ../patterns { Pattern }
import ./helpers/controls { count, counts_at_rest, preview_at, store_layout, stored_layout }
import ./helpers/opening { open_firebreak, open_topped_up_rain, open_wall }
import ./helpers/pointer { cup_at, drag, drop_in, point }
import ./helpers/walls { both_chutes, stranding }

with test_tabs

test "Empty all sends every cup's marbles to the rack, and no marble is moved while a cup is red" {
  set_time_limit(12m)
  tab = open_wall(is_screw_running: false, pattern: "Rain")
  tab.click("Empty all")
  expect counts_at_rest(tab) == (0, 3952, 48)

  tab.click("Fill")
  drag(tab, [cup_at(20, 10), cup_at(29, 10)])
  expect counts_at_rest(tab) == (10, 3942, 48)
  store_layout(tab, stranding(1, both_chutes))
  for label in ["Empty all", "Empty", "Fill"] {
    tab.click(label)
    drag(tab, [cup_at(10, 10), cup_at(39, 10)])
    expect counts_at_rest(tab) == (10, 3942, 48) and tab.count(css(".toast")) == 0
  }
}

fn open_empty_wall() -> BrowserTab {
  tab = open_wall(is_screw_running: false, pattern: "Rain")
  tab.click("Empty all")
  tab
}

test "Fill tops up just the cups that a stroke crosses, and a second stroke adds none" {
  set_time_limit(12m)
  tab = open_empty_wall()
  tab.click("Fill")
  for _ in 0..2 {
    for row in 10..=12 { drag(tab, [cup_at(20, row), cup_at(29, row)]) }
    expect counts_at_rest(tab) == (30, 3922, 48)
  }

  expect count(tab, "largest cascade") == 0 and tab.count(css(".toast, .key")) == 0
  expect preview_at(tab, 25, 10) == "One more marble here tips 9 cups."
  drop_in(tab, 25, 10)
  expect counts_at_rest(tab).0 == 31 and count(tab, "largest cascade") == 9
}

test "Empty clears a firebreak, changes no outlet, and isn't a step of Undo" {
  set_time_limit(12m)
  tab = open_firebreak()
  expect counts_at_rest(tab) == (1764, 2188, 48)
  expect preview_at(tab, 30, 0) == "One more marble here tips 16 cups."
  expect tab.is_disabled("Rewind")
  expect stored_layout(tab) == Drawing.of(:rain).to_text()
  tab.click("Undo")
  expect stored_layout(tab) == Drawing.of(:terraces).to_text() and tab.is_disabled("Undo")
}

test "Fill says once, at the stroke's end, how many of its cups the spares didn't stretch to" {
  set_time_limit(12m)
  tab = open_wall(is_screw_running: false, pattern: "Ocean")
  tab.click("Top up")
  wait(6s)

  // The spares ran out before the bottom row, whose cups have room for two marbles each.
  short = patterns.fresh_load(Pattern.ocean.layout())[31 * 64..][10..40].count(load => load < 2)
  tab.click("Fill")
  for step, column in [10, 39, 17, 39] {
    point(tab, cup_at(column, 31))
    if step == 0 { tab.pointer_down() }
    wait(200ms)
  }

  expect tab.count(css(".toast")) == 0
  tab.pointer_up()
  expect counts_at_rest(tab).1 == 100 and tab.count(css(".toast")) == 1
  expect tab.texts(css(".toast"))[0]
    .starts_with("{short} cups are still short, because there are no more")
}

test "the keys fill and empty the ringed cup, and with Shift both ends of a step" {
  set_time_limit(12m)
  tab = open_empty_wall()
  for (keys, in_cups) in [("f k j", 1), ("k k shift+k shift+n", 4), ("e j", 3), ("i shift+h", 1)] {
    for key in keys.words() { tab.press(key) }
    expect (keys, counts_at_rest(tab).0) == (keys, in_cups)
  }
}

test "a step toward the floor with Shift acts on the ringed cup, and leaves the ring there" {
  set_time_limit(12m)
  tab = open_topped_up_rain()
  tab.click("Empty")
  point(tab, cup_at(30, 31))
  for (keys, in_cups) in [("shift+n", 2015), ("f j", 2016), ("r shift+n", 2015)] {
    for key in keys.words() { tab.press(key) }
    expect (keys, counts_at_rest(tab).0) == (keys, in_cups)
  }

  expect count(tab, "largest cascade") == 1
}

test "Fill by key says once that the spares didn't stretch to the ringed cup" {
  set_time_limit(12m)
  tab = open_wall(is_screw_running: false, pattern: "Ocean")
  tab.click("Top up")
  expect counts_at_rest(tab).0 == 3852
  tab.click("Empty")
  drag(tab, [cup_at(30, 31)])
  expect counts_at_rest(tab) == (3850, 102, 48)
  tab.click("Top up")
  wait(6s)
  expect tab.count(css(".toast")) == 0

  tab.click("Fill")
  point(tab, cup_at(30, 31))
  tab.press("j")
  expect counts_at_rest(tab) == (3852, 100, 48) and tab.count(css(".toast")) == 1
  expect tab.texts(css(".toast"))[0]
    .starts_with("1 cup is still short, because there are no more spares.")
}
