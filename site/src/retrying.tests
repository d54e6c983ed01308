// Rewind and the starting cup's mark, as a builder sees them.
import test_tabs { BrowserTab, css, wait }
import ./rules/grid { Direction }
import ./tests/helpers/controls {
  choose, count, counts_at_rest, preview_at, rewind, shared_text, stored_layout,
}
import ./tests/helpers/opening { open_phone, open_topped_up_lakes, open_topped_up_rain, open_wall }
import ./tests/helpers/picture { backdrop, color, is_lime, is_marked, is_paper, is_red, look }
import ./tests/helpers/pointer { cut, drop_in, near_cup }
import ./tests/helpers/walls { cup_number }

with test_tabs

// This looks between the tracks, four rows below the starting cup.
fn shows_bare_board(tab: BrowserTab) -> Bool {
  List.filled_by(20, k => color(tab, near_cup(29, 12, F64(k) * 0.1, 0.4))).any(is_paper)
}

test "Rewind undoes a cascade that's under way, and the run can be tried again, or with a cut" {
  set_time_limit(12m)
  tab = open_topped_up_lakes()
  drop_in(tab, 30, 8)
  tab.click("Start the screw")
  wait(3s)
  look(tab)
  expect not shows_bare_board(tab)
  rewind(tab)
  expect tab.is_visible("Start the screw") and count(tab, "rolling") == 0
  expect counts_at_rest(tab) == (3666, 286, 48)
  look(tab)
  expect shows_bare_board(tab) and is_marked(tab, 30, 8)
  expect preview_at(tab, 30, 8) == "One more marble here tips 698 cups."

  tab.click("3×")
  drop_in(tab, 30, 8)
  expect counts_at_rest(tab).0 == 3309 and count(tab, "largest cascade") == 698
  cut(tab, 30, 2, :down_left)
  with_cut = stored_layout(tab)
  rewind(tab)
  expect counts_at_rest(tab).0 == 3308 and count(tab, "largest cascade") == 705
  expect stored_layout(tab) == with_cut
}

test "Rewind works while a cup is red, and then nothing moves" {
  set_time_limit(12m)
  tab = open_topped_up_lakes()
  drop_in(tab, 30, 8)
  wait(3s)
  for direction in [Direction.down_left, Direction.down_right] { cut(tab, 30, 2, direction) }
  rewind(tab)
  expect count(tab, "rolling") == 0 and count(tab, "in cups") == 3666
  look(tab)
  expect backdrop(tab, cup_number(30, 2)).any(is_red) and is_marked(tab, 30, 8)
  tab.click("Empty all")
  wait(1s)
  expect counts_at_rest(tab) == (3666, 286, 48)
}

test "the mark follows each drop and each of 20 rewinds, and a fresh wall has no mark and no drops" {
  set_time_limit(12m)
  tab = open_wall(is_screw_running: false, pattern: "Rain")
  tab.click("Empty all")
  for column in 10..=30 { drop_in(tab, column, 5) }
  expect counts_at_rest(tab).0 == 21
  look(tab)
  expect is_marked(tab, 30, 5)
  rewind(tab)
  look(tab)
  expect counts_at_rest(tab).0 == 20 and is_marked(tab, 30, 5)
  for _ in 0..19 { tab.press("w") }
  expect counts_at_rest(tab).0 == 1 and tab.is_disabled("Rewind")
  look(tab)
  expect is_marked(tab, 11, 5) and not is_marked(tab, 30, 5)

  // With no drop left, the key does nothing either.
  for key in ["s", "w"] { tab.press(key) }
  expect tab.is_visible("Stop the screw")

  drop_in(tab, 11, 5)
  wait(200ms)
  expect tab.is_enabled("Rewind")
  choose(tab, "Rain")
  wait(200ms)
  look(tab)
  expect tab.is_disabled("Rewind") and not is_marked(tab, 11, 5)
}

test "Rewind brings the starting cup into view, where the preview of it comes straight back" {
  set_time_limit(12m)
  tab = open_phone()
  for label in ["Stop the screw", "Layouts", "Rain", "Top up"] { tab.tap(label) }
  wait(1s)
  for _ in 0..2 {
    tab.tap(css("canvas"))
    wait(500ms)
  }

  expect tab.is_enabled("Rewind") and not tab.has_text(css(".hint"), "One more marble here")
  for _ in 0..12 { tab.press_in(css("canvas"), "right") }
  expect not shows_mark(tab)
  rewind(tab)
  expect shows_mark(tab) and tab.has_text(css(".hint"), "One more marble here tips 120 cups.")
}

// The view only moves sideways here, so this searches a line through the upper arrowheads.
fn shows_mark(tab: BrowserTab) -> Bool {
  look(tab)
  height = tab.bounding_box(css("canvas")).height
  y = height * (4.0 + 17 * 0.9) / 39.4 - 16.0
  List.filled_by(65, k => F64(k * 6)).any(x => is_lime(tab.color_at(css("canvas"), x, y)))
}

test "README.md's first run goes just as it says" {
  set_time_limit(12m)
  tab = open_topped_up_rain()
  expect preview_at(tab, 30, 0) == "One more marble here tips 528 cups."
  drop_in(tab, 30, 0)
  expect counts_at_rest(tab) == (1953, 1999, 48) and count(tab, "largest cascade") == 528
  rewind(tab)
  expect counts_at_rest(tab) == (2016, 1936, 48)
  text = shared_text(tab)
  expect text.size == 6152 and text.ends_with("ykLel1")
}

test "Rewind takes back a drop that was made in the same frame" {
  set_time_limit(12m)
  tab = open_wall(pattern: "Rain")
  for key in ["k", "j", "w"] { tab.press(key) }
  wait(200ms)
  expect tab.is_visible("Start the screw") and tab.is_disabled("Rewind")
  expect count(tab, "rolling") == 0
}
