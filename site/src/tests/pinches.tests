// A pinch is no stroke at all, so a finger's stroke waits to see whether a second finger comes.
import random
import test_tabs { css, wait }
import ../drawing { Drawing }
import ./helpers/controls { count, counts_at_rest, shared_text, stored_drawing, stored_layout }
import ./helpers/lifts { draw_lift, open_workshop, saved_lifts }
import ./helpers/opening { open_topped_up_rain, open_wall }
import ./helpers/pointer { any_spot, cup_at, drag, near_cup, point, slide, touch }
import ./helpers/walls { cup_number }

with test_tabs

const tool_labels: List<Text> = ["Cut", "Route", "Link", "Comb", "Fill", "Empty", "Drop"]

// This is on the chute that goes down to the right from (30, 0).
const top_chute = near_cup(30, 0, 0.43, 0.12)

test "a pinch on a topped-up wall tips nothing, whichever tool is in hand" {
  set_time_limit(12m)
  tab = open_topped_up_rain()
  for label in tool_labels {
    tab.click(label)
    for slides in [false, true] {
      touch(tab, top_chute)
      if slides { slide(tab, cup_at(31, 0)) }
      wait(150ms)
      touch(tab, cup_at(40, 11), finger: 2)
      for finger in [1, 2] { tab.finger_up(finger: finger) }
      wait(200ms)
      expect (label, count(tab, "in cups"), count(tab, "largest cascade")) == (label, 2016, 0)
      expect stored_layout(tab) == Drawing.of(:rain).to_text() and tab.is_disabled("Redo")
    }
  }

  // The only step is still the one that chose Rain.
  tab.click("Undo")
  expect stored_layout(tab) == Drawing.of(:terraces).to_text() and tab.is_disabled("Undo")
}

test "however a pinch goes, it changes no outlet, moves no marble and adds no step" {
  set_time_limit(12m)
  tab = open_topped_up_rain()

  // With an empty row, Fill has something to do too.
  tab.click("Empty")
  drag(tab, [cup_at(0, 15), cup_at(63, 15)])
  before = shared_text(tab)
  var rng = random.new(1)
  for round in 0..21 {
    tab.click(tool_labels[round % 7])
    for step in 0..=1 + rng.below(2) {
      spot = any_spot(edit rng)
      if step == 0 { touch(tab, spot) } else { slide(tab, spot) }
      wait(Duration.from_ms(30 + rng.below(65)))
    }

    var fingers: List<Int> = if rng.chance(0.3) { [1, 2, 3] } else { [1, 2] }
    for finger in fingers[1..] {
      spot = any_spot(edit rng)
      touch(tab, spot, finger: finger)
    }

    // The fingers may outstay the wait, and each may go on moving after another has lifted.
    if rng.chance(0.3) { wait(400ms) }
    rng.shuffle(edit fingers)
    for finger in fingers {
      spot = any_spot(edit rng)
      slide(tab, spot, finger: finger)
      tab.finger_up(finger: finger)
    }

    tab.press_in(css("canvas"), "0")
    expect (round, shared_text(tab) == before, count(tab, "largest cascade")) == (round, true, 0)
  }

  tab.click("Undo")
  expect stored_layout(tab) == Drawing.of(:terraces).to_text()
}

test "a pinch draws nothing, though one finger lands a moment before the other" {
  set_time_limit(12m)
  tab = open_workshop()
  wait(2s)
  touch(tab, cup_at(5, 30))
  slide(tab, cup_at(6, 30))
  wait(50ms)
  touch(tab, cup_at(20, 11), finger: 2)
  tab.finger_up()
  tab.finger_up(finger: 2)
  draw_lift(tab, 9)
  expect saved_lifts(tab) == [9]
}

test "a finger empties the cups that it crosses, but a pinch empties none" {
  set_time_limit(12m)
  tab = open_wall(is_screw_running: false, pattern: "Rain")
  for label in ["Top up", "Empty"] { tab.click(label) }
  wait(1s)
  touch(tab, cup_at(5, 30))
  slide(tab, cup_at(8, 30))
  wait(150ms)
  touch(tab, cup_at(20, 11), finger: 2)
  for finger in [1, 2] { tab.finger_up(finger: finger) }
  wait(1s)
  expect counts_at_rest(tab).0 == 2016

  // A quick tap counts, and a finger that stays down doesn't have to lift.
  touch(tab, cup_at(5, 30))
  tab.finger_up()
  expect counts_at_rest(tab).0 == 2015
  touch(tab, cup_at(10, 30))
  slide(tab, cup_at(13, 30))
  wait(500ms)
  expect counts_at_rest(tab).0 == 2011
  slide(tab, cup_at(15, 30))
  expect counts_at_rest(tab).0 == 2009
}

test "a quick tap with Cut takes the chute out, as one step of Undo" {
  set_time_limit(12m)
  tab = open_topped_up_rain()
  for label in ["3×", "Cut"] { tab.click(label) }
  touch(tab, top_chute)
  wait(50ms)
  tab.finger_up()
  expect counts_at_rest(tab).0 == 1954 and count(tab, "largest cascade") == 497
  expect stored_drawing(tab)?.layout.outlets[30] == [cup_number(29, 1)]
  tab.click("Undo")
  expect stored_layout(tab) == Drawing.of(:rain).to_text()
}

test "a touch that the browser cancels only counts if it had outlasted the wait for a pinch" {
  set_time_limit(12m)
  tab = open_topped_up_rain()
  tab.click("Empty")
  for (time_down, in_cups) in [(100ms, 2016), (500ms, 2012)] {
    touch(tab, cup_at(10, 30))
    slide(tab, cup_at(13, 30))
    wait(time_down)
    tab.cancel_touch()
    expect counts_at_rest(tab).0 == in_cups
  }
}

// Taking such a stroke back would hide the cause of whatever it had tipped.
test "a mouse's stroke acts at once, so it's kept however soon a finger interrupts it" {
  set_time_limit(12m)
  tab = open_topped_up_rain()
  tab.click("Cut")
  point(tab, top_chute)
  tab.pointer_down()
  wait(150ms)
  touch(tab, cup_at(40, 11))
  tab.finger_up()
  tab.pointer_up()
  expect count(tab, "largest cascade") != 0
  expect stored_drawing(tab)?.layout.outlets[30] == [cup_number(29, 1)]
}

test "a second finger, put down to move the view, doesn't erase the stroke so far" {
  set_time_limit(12m)
  tab = open_workshop()
  touch(tab, cup_at(5, 30))
  slide(tab, cup_at(8, 30))
  wait(2s)
  touch(tab, cup_at(20, 11), finger: 2)
  tab.finger_up()
  tab.finger_up(finger: 2)
  expect saved_lifts(tab) == [5, 6, 7]
}
