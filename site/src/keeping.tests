// Nothing that a builder draws should be lost. Drawing needs no GPU, so these tests go without one.
import random
import test_tabs { BrowserTab, open_blank_tab, open_tab, wait }
import ./drawing { Drawing }
import ./patterns { Pattern }
import ./tests/helpers/controls { choose, store_layout, stored_layout }
import ./tests/helpers/pointer { cup_at, drag, slide, touch }
import ./tests/helpers/walls { cup_number, own_layout }

with test_tabs

fn open_workshop() -> BrowserTab {
  tab = open_tab("/")
  tab.resize(1420, 960)
  tab.click("Link")
  tab
}

// The first layout has no lifts in this row.
const plain_row = 30

fn draw_lift(tab: BrowserTab, column: Int) {
  drag(tab, [cup_at(column, plain_row), cup_at(column + 1, plain_row)])
}

// The columns in which the saved layout has a lift like those.
fn saved_lifts(tab: BrowserTab) -> List<Int> {
  text = stored_layout(tab) else return []
  saved = Drawing.read(text) else panic("what the page saves can be read")
  List.filled_by(63, column => column).filter(column => {
    cup = cup_number(column, plain_row)
    saved.layout.outlets[cup].has(cup + 1)
  })
}

test "a second tab doesn't erase what was drawn in the first" {
  set_time_limit(12m)
  (first, second) = (open_workshop(), open_workshop())
  draw_lift(first, 5)
  second.press("ctrl+z")
  expect saved_lifts(first) == [5]
  draw_lift(second, 9)
  expect saved_lifts(first) == [5, 9]
}

test "a saved layout that can't be read is set aside before it's replaced" {
  set_time_limit(12m)
  tab = open_workshop()
  store_layout(tab, "from a later version")
  tab.reload()
  tab.click("Link")
  draw_lift(tab, 5)
  expect saved_lifts(tab) == [5]
  expect tab.stored(:local, "layout.unread") == "from a later version"
}

test "however tabs take turns, a stroke stays saved until the tab that drew it undoes it" {
  set_time_limit(12m)
  var rng = random.new(each(1, 2)), lifts = List<Int>()
  tabs = [open_workshop(), open_workshop(), open_workshop()]

  // A tab can undo the strokes that it has drawn since it loaded, and since another tab drew.
  var last_to_draw = 0, undoable = 0
  for column in 0..24 {
    turn = if rng.chance(0.5) { last_to_draw } else { rng.below(3) }
    match rng.below(6) {
      0 => {
        tabs[turn].reload()
        tabs[turn].click("Link")
        if turn == last_to_draw { undoable = 0 }
      }
      1 | 2 => {
        tabs[turn].press("ctrl+z")
        if turn == last_to_draw and undoable > 0 {
          _ = lifts.pop()
          undoable -= 1
        }
      }
      else => {
        draw_lift(tabs[turn], column)
        lifts.push(column)
        undoable = if turn == last_to_draw { undoable + 1 } else { 1 }
        last_to_draw = turn
      }
    }

    expect saved_lifts(tabs[turn]) == lifts
  }
}

test "a tab that slept through another's stroke doesn't erase it" {
  set_time_limit(12m)
  tab = open_workshop()
  draw_lift(tab, 5)
  with_lift = stored_layout(tab)
  tab.click("Undo")
  draw_lift(tab, 1)
  tab.hide()
  store_layout(tab, with_lift, is_heard: false)
  tab.show()
  if each(false, true) { tab.click("Undo") }
  draw_lift(tab, 9)
  expect saved_lifts(tab) == [5, 9]
}

test "the builder is told when a stroke can't be saved, and it's saved with the next that can" {
  set_time_limit(12m)
  tab = open_workshop()
  draw_lift(tab, 1)
  tab.set_storage_full(true)
  draw_lift(tab, 5)
  expect tab.is_visible("Your changes couldn't be saved on this device.")
  expect saved_lifts(tab) == [1]
  tab.hide()
  tab.show()
  tab.set_storage_full(false)
  draw_lift(tab, 9)
  expect saved_lifts(tab) == [1, 5, 9]
}

fn open_own_layout() -> BrowserTab {
  tab = open_blank_tab()
  store_layout(tab, own_layout)
  tab.visit("/")
  tab
}

test "picking a ready-made layout isn't enough to erase the builder's own" {
  tab = open_own_layout()
  choose(tab, "Rain")
  tab.reload()
  expect stored_layout(tab) == own_layout
}

test "a yes replaces the builder's layout, a ready-made one goes unasked, and Undo brings both back" {
  tab = open_own_layout()
  choose(tab, "Rain")
  tab.click("Replace")
  expect stored_layout(tab) == Drawing.of(:rain).to_text()
  choose(tab, "Lakes")
  expect stored_layout(tab) == Drawing.of(:lakes).to_text()
  tab.click("Undo")
  tab.click("Undo")
  expect stored_layout(tab) == Drawing.read(own_layout)?.to_text()
}

type Fiddle = pick(Pattern) | press(Text) | reload

test "no menu item or key changes the builder's layout, if they say no when they're asked" {
  set_time_limit(12m)
  var steps: List<Fiddle> = [:press("ctrl+z"), :press("ctrl+shift+z"), :reload]
  for pattern in Pattern.all { steps.push(:pick(pattern)) }
  for letter in "abcdefghijklmnopqrstuvwxyz".chars { steps.push(:press("{letter}")) }
  var rng = random.new(each(1, 2, 3))
  rng.shuffle(edit steps)

  tab = open_own_layout()
  for step in steps {
    match step {
      :pick(pattern) => { choose(tab, pattern.title) }
      :press(key) => tab.press(key)
      :reload => tab.reload()
    }

    tab.press("escape")
    expect stored_layout(tab) == own_layout
  }
}

test "a second finger, put down to move the view, doesn't erase the stroke so far" {
  set_time_limit(12m)
  tab = open_workshop()
  touch(tab, cup_at(5, 30))
  slide(tab, cup_at(8, 30))
  wait(2s)
  touch(tab, cup_at(20, 11), finger: 2)
  tab.finger_up()
  tab.finger_up(finger: 2)
  expect saved_lifts(tab) == [5, 6, 7]
}

type Interruption = second_finger | lost_touch | other_tool | undo_and_redo | help

test "a stroke is kept, as one step of Undo, whatever interrupts it" {
  set_time_limit(12m)
  tab = open_workshop()
  touch(tab, cup_at(5, 30))
  slide(tab, cup_at(8, 30))
  wait(500ms)
  interruption = each(Interruption.all)
  match interruption {
    :second_finger => {
      touch(tab, cup_at(20, 11), finger: 2)
      slide(tab, cup_at(30, 11), finger: 2)
      tab.finger_up(finger: 2)
    }
    :lost_touch => tab.cancel_touch()
    :other_tool => tab.press("d")
    :undo_and_redo => for key in ["ctrl+z", "ctrl+shift+z"] { tab.press(key) }
    :help => for key in ["?", "escape"] { tab.press(key) }
  }

  if interruption != :lost_touch { tab.finger_up() }
  expect saved_lifts(tab) == [5, 6, 7]
  tab.click("Undo")
  expect saved_lifts(tab).is_empty() and tab.is_disabled("Undo")
}

test "a pinch draws nothing, though one finger lands a moment before the other" {
  set_time_limit(12m)
  tab = open_workshop()
  wait(2s)
  touch(tab, cup_at(5, 30))
  slide(tab, cup_at(6, 30))
  wait(50ms)
  touch(tab, cup_at(20, 11), finger: 2)
  tab.finger_up()
  tab.finger_up(finger: 2)
  draw_lift(tab, 9)
  expect saved_lifts(tab) == [9]
}
