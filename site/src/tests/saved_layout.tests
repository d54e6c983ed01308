// Nothing that a builder draws should be lost to a reload, another tab or a full device.
import random
import test_tabs { css, wait }
import ./helpers/controls { count, store_layout, stored_layout }
import ./helpers/lifts { draw_lift, open_workshop, saved_lifts }
import ./helpers/opening { open_page, open_wall }
import ./helpers/pointer { cup_at, drag }
import ./helpers/walls { both_chutes, no_outlets, stranding }

with test_tabs

test "a layout is still there after a reload, and is flagged before it runs" {
  set_time_limit(12m)
  tab = open_wall()
  tab.click("Route")
  drag(tab, [cup_at(20, 30), cup_at(21, 30), cup_at(20, 30)])
  tab.reload()
  wait(2s)
  expect tab.is_visible("3 cups have no way down to the floor.")
  expect count(tab, "rolling") == 0 and count(tab, "marbles") == 4000
}

test "an undo is saved too, and a damaged layout gives way to the first one" {
  set_time_limit(12m)
  tab = open_wall()
  tab.click("Route")
  drag(tab, [cup_at(20, 30), cup_at(21, 30), cup_at(20, 30)])
  drag(tab, [cup_at(40, 30), cup_at(41, 30), cup_at(40, 30)])
  wait(200ms)
  expect tab.is_visible("6 cups have no way down to the floor.")
  tab.click("Undo")
  tab.reload()
  wait(2s)
  expect tab.is_visible("3 cups have no way down to the floor.")

  store_layout(tab, no_outlets[..2047])
  tab.reload()
  wait(2s)
  expect tab.count(css(".notice")) == 0 and count(tab, "marbles") == 4000
}

test "the wall runs what another tab has drawn" {
  set_time_limit(12m)
  tab = open_page()
  store_layout(tab, stranding(1, both_chutes))
  wait(300ms)
  expect tab.is_visible("1 cup has no way down to the floor.") and count(tab, "marbles") == 4000
}

test "a second tab doesn't erase what was drawn in the first" {
  set_time_limit(12m)
  (first, second) = (open_workshop(), open_workshop())
  draw_lift(first, 5)
  second.press("ctrl+z")
  expect saved_lifts(first) == [5]
  draw_lift(second, 9)
  expect saved_lifts(first) == [5, 9]
}

test "a saved layout that can't be read is set aside before it's replaced" {
  set_time_limit(12m)
  tab = open_workshop()
  store_layout(tab, "from a later version")
  tab.reload()
  tab.click("Link")
  draw_lift(tab, 5)
  expect saved_lifts(tab) == [5]
  expect tab.stored(:local, "layout.unread") == "from a later version"
}

test "however tabs take turns, a stroke stays saved until the tab that drew it undoes it" {
  set_time_limit(12m)
  var rng = random.new(each(1, 2)), lifts = List<Int>()
  tabs = [open_workshop(), open_workshop(), open_workshop()]

  // A tab can undo the strokes that it has drawn since it loaded, and since another tab drew.
  var last_to_draw = 0, undoable = 0
  for column in 0..24 {
    turn = if rng.chance(0.5) { last_to_draw } else { rng.below(3) }
    match rng.below(6) {
      0 => {
        tabs[turn].reload()
        tabs[turn].click("Link")
        if turn == last_to_draw { undoable = 0 }
      }
      1 | 2 => {
        tabs[turn].press("ctrl+z")
        if turn == last_to_draw and undoable > 0 {
          _ = lifts.pop()
          undoable -= 1
        }
      }
      else => {
        draw_lift(tabs[turn], column)
        lifts.push(column)
        undoable = if turn == last_to_draw { undoable + 1 } else { 1 }
        last_to_draw = turn
      }
    }

    expect saved_lifts(tabs[turn]) == lifts
  }
}

test "a tab that slept through another's stroke doesn't erase it" {
  set_time_limit(12m)
  tab = open_workshop()
  draw_lift(tab, 5)
  with_lift = stored_layout(tab)
  tab.click("Undo")
  draw_lift(tab, 1)
  tab.hide()
  store_layout(tab, with_lift, is_heard: false)
  tab.show()
  if each(false, true) { tab.click("Undo") }
  draw_lift(tab, 9)
  expect saved_lifts(tab) == [5, 9]
}

test "the builder is told when a stroke can't be saved, and it's saved with the next that can" {
  set_time_limit(12m)
  tab = open_workshop()
  draw_lift(tab, 1)
  tab.set_storage_full(true)
  draw_lift(tab, 5)
  expect tab.is_visible("Your changes couldn't be saved on this device.")
  expect saved_lifts(tab) == [1]
  tab.hide()
  tab.show()
  tab.set_storage_full(false)
  draw_lift(tab, 9)
  expect saved_lifts(tab) == [1, 5, 9]
}
