// A stroke is one pointer's doing, and a pinch is no stroke at all.
import random { Rng }
import test_tabs { BrowserTab, css, open_tab, wait }
import ./drawing { Drawing }
import ./tests/helpers/controls {
  count, counts_at_rest, shared_text, stored_drawing, stored_layout,
}
import ./tests/helpers/opening { open_topped_up_rain }
import ./tests/helpers/pointer { Spot, cup_at, drag, near_cup, point, slide, touch }
import ./tests/helpers/walls { cup_number }

with test_tabs

const tool_labels: List<Text> = ["Cut", "Route", "Link", "Comb", "Fill", "Empty", "Drop"]

// This is on the chute that goes down to the right from (30, 0).
const top_chute = near_cup(30, 0, 0.43, 0.12)

test "a pinch on a topped-up wall tips nothing, whichever tool is in hand" {
  set_time_limit(12m)
  tab = open_topped_up_rain()
  for label in tool_labels {
    tab.click(label)
    for slides in [false, true] {
      touch(tab, top_chute)
      if slides { slide(tab, cup_at(31, 0)) }
      wait(150ms)
      touch(tab, cup_at(40, 11), finger: 2)
      for finger in [1, 2] { tab.finger_up(finger: finger) }
      wait(200ms)
      expect (label, count(tab, "in cups"), count(tab, "largest cascade")) == (label, 2016, 0)
      expect stored_layout(tab) == Drawing.of(:rain).to_text() and tab.is_disabled("Redo")
    }
  }

  // The only step is still the one that chose Rain.
  tab.click("Undo")
  expect stored_layout(tab) == Drawing.of(:terraces).to_text() and tab.is_disabled("Undo")
}

test "a quick tap with Cut takes the chute out, as one step of Undo" {
  set_time_limit(12m)
  tab = open_topped_up_rain()
  for label in ["3×", "Cut"] { tab.click(label) }
  touch(tab, top_chute)
  wait(50ms)
  tab.finger_up()
  expect counts_at_rest(tab).0 == 1954 and count(tab, "largest cascade") == 497
  expect stored_drawing(tab)?.layout.outlets[30] == [cup_number(29, 1)]
  tab.click("Undo")
  expect stored_layout(tab) == Drawing.of(:rain).to_text()
}

// A point among the cups, well inside the view.
fn any_spot(edit rng: Rng) -> Spot { (5.0 + rng.float() * 50.0, 2.0 + rng.float() * 22.0) }

test "however a pinch goes, it changes no outlet, moves no marble and adds no step" {
  set_time_limit(12m)
  tab = open_topped_up_rain()

  // With an empty row, Fill has something to do too.
  tab.click("Empty")
  drag(tab, [cup_at(0, 15), cup_at(63, 15)])
  before = shared_text(tab)
  var rng = random.new(1)
  for round in 0..21 {
    tab.click(tool_labels[round % 7])
    for step in 0..=1 + rng.below(2) {
      spot = any_spot(edit rng)
      if step == 0 { touch(tab, spot) } else { slide(tab, spot) }
      wait(Duration.from_ms(30 + rng.below(65)))
    }

    var fingers: List<Int> = if rng.chance(0.3) { [1, 2, 3] } else { [1, 2] }
    for finger in fingers[1..] {
      spot = any_spot(edit rng)
      touch(tab, spot, finger: finger)
    }

    // The fingers may outstay the wait, and each may go on moving after another has lifted.
    if rng.chance(0.3) { wait(400ms) }
    rng.shuffle(edit fingers)
    for finger in fingers {
      spot = any_spot(edit rng)
      slide(tab, spot, finger: finger)
      tab.finger_up(finger: finger)
    }

    tab.press_in(css("canvas"), "0")
    expect (round, shared_text(tab) == before, count(tab, "largest cascade")) == (round, true, 0)
  }

  tab.click("Undo")
  expect stored_layout(tab) == Drawing.of(:terraces).to_text()
}

// Taking such a stroke back would hide the cause of whatever it had tipped.
test "a mouse's stroke acts at once, so it's kept however soon a finger interrupts it" {
  set_time_limit(12m)
  tab = open_topped_up_rain()
  tab.click("Cut")
  point(tab, top_chute)
  tab.pointer_down()
  wait(150ms)
  touch(tab, cup_at(40, 11))
  tab.finger_up()
  tab.pointer_up()
  expect count(tab, "largest cascade") != 0
  expect stored_drawing(tab)?.layout.outlets[30] == [cup_number(29, 1)]
}

test "a mouse that stirs doesn't join a finger's stroke, or end it" {
  set_time_limit(12m)
  (last_column, in_cups) = each((50, 2015), (54, 2011))
  tab = open_topped_up_rain()
  tab.click("Empty")

  point(tab, cup_at(5, 5))
  touch(tab, cup_at(50, 25))
  point(tab, near_cup(5, 5, 0.05, 0))
  if last_column != 50 { slide(tab, cup_at(last_column, 25)) }
  tab.finger_up()
  expect counts_at_rest(tab).0 == in_cups
}

// What a mouse can do over the wall without pressing on it.
type Stir = hover | leave | let_go

fn stir(tab: BrowserTab, how: Stir, spot: Spot) {
  if how != :hover { tab.hover(css("h1")) }
  if how == :let_go { tab.pointer_down() }
  if how != :leave { point(tab, spot) }
  if how == :let_go { tab.pointer_up() }
}

// Share gives the outlets and the marbles without a GPU.
test "a finger's stroke does just the same, whatever the mouse does meanwhile" {
  set_time_limit(12m)
  (calm, stirred) = (open_tab("/", browser: "calm"), open_tab("/", browser: "stirred"))
  for tab in [calm, stirred] {
    tab.resize(1420, 960)
    for label in ["Stop the screw", "Layouts", "Rain"] { tab.click(label) }
  }

  var rng = random.new(2), last = shared_text(calm)

  // Fill and Empty go first, since they do nothing once a cup is stranded.
  for label in ["Empty", "Fill", "Link", "Route", "Comb", "Cut"] {
    for tab in [calm, stirred] { tab.click(label) }
    var stirs = Stir.all.map(how => how)
    rng.shuffle(edit stirs)
    for step in 0..=stirs.size {
      spot = any_spot(edit rng)
      for tab in [calm, stirred] {
        if step == 0 { touch(tab, spot) } else { slide(tab, spot) }
      }

      mouse = any_spot(edit rng)
      if stirs.get(step) is some(how) { stir(stirred, how, mouse) }
      wait(Duration.from_ms(rng.below(250)))
    }

    for tab in [calm, stirred] { tab.finger_up() }
    drawn = shared_text(calm)
    expect (label, shared_text(stirred) == drawn, drawn != last) == (label, true, true)
    last = drawn
  }
}

test "each part of a finger's stroke is done with the tool that was then in hand" {
  set_time_limit(12m)
  tab = open_topped_up_rain()
  tab.click("Empty")
  touch(tab, cup_at(10, 30))
  slide(tab, cup_at(13, 30))
  tab.press("l")
  slide(tab, cup_at(15, 30))
  tab.finger_up()
  expect counts_at_rest(tab).0 == 2012

  var with_lifts = copy Drawing.of(:rain).layout
  for cup in [cup_number(13, 30), cup_number(14, 30)] { with_lifts.outlets[cup].push(cup + 1) }
  expect stored_drawing(tab)?.layout == with_lifts
  tab.click("Undo")
  expect stored_layout(tab) == Drawing.of(:rain).to_text()
  expect counts_at_rest(tab).0 == 2012
}

test "a touch that the browser cancels only counts if it had outlasted the wait for a pinch" {
  set_time_limit(12m)
  tab = open_topped_up_rain()
  tab.click("Empty")
  for (time_down, in_cups) in [(100ms, 2016), (500ms, 2012)] {
    touch(tab, cup_at(10, 30))
    slide(tab, cup_at(13, 30))
    wait(time_down)
    tab.cancel_touch()
    expect counts_at_rest(tab).0 == in_cups
  }
}
