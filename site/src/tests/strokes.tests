// A stroke is one pointer's doing, and is kept whatever interrupts it.
import random
import test_tabs { BrowserTab, css, open_tab, wait }
import ../drawing { Drawing }
import ./helpers/controls { counts_at_rest, shared_text, stored_drawing, stored_layout }
import ./helpers/lifts { open_workshop, saved_lifts }
import ./helpers/opening { open_topped_up_rain }
import ./helpers/pointer { Spot, any_spot, cup_at, near_cup, point, slide, touch }
import ./helpers/walls { cup_number }

with test_tabs

type Interruption = second_finger | lost_touch | other_tool | undo_and_redo | help

test "a stroke is kept, as one step of Undo, whatever interrupts it" {
  set_time_limit(12m)
  tab = open_workshop()
  touch(tab, cup_at(5, 30))
  slide(tab, cup_at(8, 30))
  wait(500ms)
  interruption = each(Interruption.all)
  match interruption {
    :second_finger => {
      touch(tab, cup_at(20, 11), finger: 2)
      slide(tab, cup_at(30, 11), finger: 2)
      tab.finger_up(finger: 2)
    }
    :lost_touch => tab.cancel_touch()
    :other_tool => tab.press("d")
    :undo_and_redo => for key in ["ctrl+z", "ctrl+shift+z"] { tab.press(key) }
    :help => for key in ["?", "escape"] { tab.press(key) }
  }

  if interruption != :lost_touch { tab.finger_up() }
  expect saved_lifts(tab) == [5, 6, 7]
  tab.click("Undo")
  expect saved_lifts(tab).is_empty() and tab.is_disabled("Undo")
}

test "each part of a finger's stroke is done with the tool that was then in hand" {
  set_time_limit(12m)
  tab = open_topped_up_rain()
  tab.click("Empty")
  touch(tab, cup_at(10, 30))
  slide(tab, cup_at(13, 30))
  tab.press("l")
  slide(tab, cup_at(15, 30))
  tab.finger_up()
  expect counts_at_rest(tab).0 == 2012

  var with_lifts = copy Drawing.of(:rain).layout
  for cup in [cup_number(13, 30), cup_number(14, 30)] { with_lifts.outlets[cup].push(cup + 1) }
  expect stored_drawing(tab)?.layout == with_lifts
  tab.click("Undo")
  expect stored_layout(tab) == Drawing.of(:rain).to_text()
  expect counts_at_rest(tab).0 == 2012
}

test "a mouse that stirs doesn't join a finger's stroke, or end it" {
  set_time_limit(12m)
  (last_column, in_cups) = each((50, 2015), (54, 2011))
  tab = open_topped_up_rain()
  tab.click("Empty")

  point(tab, cup_at(5, 5))
  touch(tab, cup_at(50, 25))
  point(tab, near_cup(5, 5, 0.05, 0))
  if last_column != 50 { slide(tab, cup_at(last_column, 25)) }
  tab.finger_up()
  expect counts_at_rest(tab).0 == in_cups
}

// What a mouse can do over the wall without pressing on it.
type Stir = hover | leave | let_go

fn stir(tab: BrowserTab, how: Stir, spot: Spot) {
  if how != :hover { tab.hover(css("h1")) }
  if how == :let_go { tab.pointer_down() }
  if how != :leave { point(tab, spot) }
  if how == :let_go { tab.pointer_up() }
}

// Share gives the outlets and the marbles without a GPU.
test "a finger's stroke does just the same, whatever the mouse does meanwhile" {
  set_time_limit(12m)
  (calm, stirred) = (open_tab("/", browser: "calm"), open_tab("/", browser: "stirred"))
  for tab in [calm, stirred] {
    tab.resize(1420, 960)
    for label in ["Stop the screw", "Layouts", "Rain"] { tab.click(label) }
  }

  var rng = random.new(2), last = shared_text(calm)

  // Fill and Empty go first, since they do nothing once a cup is stranded.
  for label in ["Empty", "Fill", "Link", "Route", "Comb", "Cut"] {
    for tab in [calm, stirred] { tab.click(label) }
    var stirs = Stir.all.map(how => how)
    rng.shuffle(edit stirs)
    for step in 0..=stirs.size {
      spot = any_spot(edit rng)
      for tab in [calm, stirred] {
        if step == 0 { touch(tab, spot) } else { slide(tab, spot) }
      }

      mouse = any_spot(edit rng)
      if stirs.get(step) is some(how) { stir(stirred, how, mouse) }
      wait(Duration.from_ms(rng.below(250)))
    }

    for tab in [calm, stirred] { tab.finger_up() }
    drawn = shared_text(calm)
    expect (label, shared_text(stirred) == drawn, drawn != last) == (label, true, true)
    last = drawn
  }
}
