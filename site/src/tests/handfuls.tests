// Choosing a handful and dropping it, as a builder does.
import test_tabs { BrowserTab, css, open_tab, wait }
import ../arrangement { Arrangement }
import ../rules/grid { Direction }
import ../set_up { SetUp }
import ./helpers/controls { choose, count, counts_at_rest, preview_at, rewind, shared_text }
import ./helpers/opening { open_page, open_phone, open_topped_up_lakes, open_wall }
import ./helpers/pixels { is_marked, look }
import ./helpers/pointer { cup_at, cut, drop_in }
import ./helpers/walls { both_chutes, every_outlet, sample }

with test_tabs

fn handful(tab: BrowserTab) -> Int? { tab.texts(css(".handful")).join("").to_int() }

fn choose_handful(tab: BrowserTab, marbles: Int) {
  tab.click(css(".handful"))
  tab.click(css(".handfuls button", text: "{marbles}"))
}

test "the handful starts at 1, and outlasts a new layout but not a reload" {
  set_time_limit(12m)
  tab = open_topped_up_lakes()
  expect handful(tab) == 1
  tab.click("3×")
  drop_in(tab, 30, 8)
  expect counts_at_rest(tab).0 == 3309
  choose_handful(tab, 7)
  choose(tab, "Rain")
  wait(200ms)
  expect handful(tab) == 7
  tab.reload()
  expect handful(tab) == 1
}

test "the menu and the keys give each handful from 1 to 20, and no other" {
  tab = open_tab("/")
  tab.press("[")
  expect handful(tab) == 1
  tab.click("Handful of 1")
  expect tab.texts(css(".handfuls button")) == List.filled_by(20, k => "{k + 1}")
  tab.press("escape")
  for marbles in 1..=20 {
    choose_handful(tab, marbles)
    expect handful(tab) == marbles
  }

  // The shortcuts still work while the control has the focus.
  expect tab.is_focused("Handful of 20")
  tab.press("]")
  expect handful(tab) == 20
  tab.press("[")
  expect tab.is_visible("Point at a cup to see what a handful of 19 would tip. Click to drop it.")
  for key in ["enter", "1", "2", "enter"] { tab.press(key) }
  expect handful(tab) == 12
}

test "the help explains the handful, and lists its keys" {
  tab = open_tab("/")
  tab.click("Help")
  expect tab.has_text(css("dialog"), "The number beside Drop is the handful")
  expect ["fewer", "more"].all(way => tab.is_visible("One marble {way} in the handful"))
}

test "the handful isn't part of a set-up" {
  set_time_limit(12m)
  text = sample(both_chutes).to_text()
  tab = open_tab("/")
  choose_handful(tab, 9)
  tab.visit("/#{text}")
  wait(200ms)
  expect handful(tab) == 9 and shared_text(tab) == text
}

test "a handful of 20 is one cascade, which one Rewind takes back" {
  set_time_limit(12m)
  tab = open_topped_up_lakes()
  choose_handful(tab, 20)
  expect preview_at(tab, 30, 8) == "20 more marbles here tip 698 cups."
  tab.click("3×")
  drop_in(tab, 30, 8)
  expect counts_at_rest(tab) == (3256, 696, 48) and count(tab, "largest cascade") == 698
  rewind(tab)
  look(tab)
  expect counts_at_rest(tab) == (3666, 286, 48) and is_marked(tab, 30, 8)
  expect tab.is_disabled("Rewind") and handful(tab) == 20
  drop_in(tab, 30, 8)
  expect counts_at_rest(tab).0 == 3256
}

test "the keys alone drop a handful of 5, which leaves what five single marbles do" {
  set_time_limit(12m)
  tab = open_wall(is_screw_running: false, pattern: "Rain")
  for label in ["3×", "Top up"] { tab.click(label) }
  expect counts_at_rest(tab).0 == 2016
  for _ in 0..4 { tab.press("]") }

  // The ring starts at (30, 17), and zigzags up its column.
  for step in 0..=17 {
    tab.press(if step % 2 == 0 { "i" } else { "u" })
  }

  wait(200ms)
  expect tab.is_visible("5 more marbles here tip 528 cups.")
  tab.press("j")
  wait(200ms)
  expect not tab.has_text(css(".hint"), "more marbles here") and tab.count(css(".toast")) == 0
  expect counts_at_rest(tab) == (1897, 2055, 48) and count(tab, "largest cascade") == 528

  for key in ["w", "[", "[", "[", "[", "j", "j", "j", "j", "j"] { tab.press(key) }
  expect handful(tab) == 1 and counts_at_rest(tab).0 == 1897
}

test "on a phone, the second tap drops the handful" {
  set_time_limit(12m)
  tab = open_phone()
  for label in ["Stop the screw", "Layouts", "Rain", "Top up", "Handful of 1", "8", "Show all"] {
    tab.tap(label)
  }

  // The whole scene is 71 columns wide.
  wall = tab.bounding_box(css("canvas"))
  (x, y) = cup_at(30, 31)
  for spares in [1936, 1928] {
    wait(1s)
    tab.finger_down(css("canvas"), (x + 4.8) * 390 / 71, wall.height / 2 + (y - 15.7) * 390 / 71)
    tab.finger_up()
    wait(100ms)
    expect count(tab, "in the rack") == spares
    expect tab.is_visible("8 more marbles here tip 1 cup.") == (spares == 1936)
  }

  expect wall.height > 400.0 and not tab.overflows_horizontally(css("main, main > footer"))

  // A phone leaves out some of the counts.
  tab.resize(1420, 960)
  expect counts_at_rest(tab) == (2016, 1936, 48) and count(tab, "largest cascade") == 1
}

// Every cup has each outlet that it can. They hold 3,997 marbles, with none full and (30, 10)
// empty.
fn nearly_all_in_cups() -> SetUp {
  var counts = List.filled(2048, Size(1))
  for k in 0..975 { counts[grid.place_at(1 + k % 62, 12 + k / 62)] = 3 }
  counts[grid.place_at(30, 10)] = 0
  SetUp {
    ..sample(every_outlet),
    arrangement: Arrangement.checked(counts, none) else panic("there are marbles enough"),
  }
}

test "if the rack has fewer than the handful, those are previewed and dropped, and the page says so" {
  set_time_limit(12m)
  tab = open_page(address: "/#{nearly_all_in_cups().to_text()}")
  expect counts_at_rest(tab) == (3997, 3, 0)
  choose_handful(tab, 5)
  expect preview_at(tab, 30, 10) == "3 more marbles here tip nothing."
  drop_in(tab, 30, 10)
  expect counts_at_rest(tab) == (4000, 0, 0) and count(tab, "largest cascade") == 0
  expect tab.texts(css(".toast"))
    == ["Only 3 marbles were dropped, because the rack had no more. ×"]

  wait(6s)
  drop_in(tab, 30, 10)
  expect counts_at_rest(tab) == (4000, 0, 0)
  expect tab.texts(css(".toast")) == ["The rack has no marbles to spare. ×"]
  rewind(tab)
  expect counts_at_rest(tab) == (3997, 3, 0) and tab.is_disabled("Rewind") and handful(tab) == 5
}

test "Fill takes no notice of the handful, and a red cup refuses all of it" {
  set_time_limit(12m)
  tab = open_wall(is_screw_running: false, pattern: "Rain")
  choose_handful(tab, 20)
  for label in ["Empty all", "Fill"] { tab.click(label) }
  drop_in(tab, 30, 8)
  expect counts_at_rest(tab).0 == 1

  for direction in [Direction.down_left, Direction.down_right] { cut(tab, 10, 10, direction) }
  tab.click("Drop")
  drop_in(tab, 30, 8)
  expect counts_at_rest(tab).0 == 1 and tab.is_visible("1 cup has no way down to the floor.")
  expect tab.is_disabled("Rewind") and tab.count(css(".toast")) == 0
}

test "Top up and the screw take no notice of the handful" {
  set_time_limit(12m)
  tab = open_wall(is_screw_running: false, pattern: "Rain")
  choose_handful(tab, 20)
  tab.click("Top up")
  expect counts_at_rest(tab) == (2016, 1936, 48)
  for label in ["Empty all", "Start the screw"] { tab.click(label) }
  wait(3s)
  tab.click("Stop the screw")
  expect counts_at_rest(tab) == (3, 3949, 48)
}
