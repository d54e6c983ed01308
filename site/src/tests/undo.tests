// Undo has to reach each layout that the builder agreed to replace. These tests need no GPU.
import random { Rng }
import test_tabs { BrowserTab, open_tab, wait }
import ./helpers/controls { choose, stored_layout }
import ./helpers/walls { own_layout, sample }

with test_tabs

fn layout(tab: BrowserTab) -> Text { stored_layout(tab) else panic("it has been saved") }

fn press_times(tab: BrowserTab, key: Str, times: Int) {
  for _ in 0..times { tab.press(key) }
}

// Takes the ring to the top left corner, and from there to this cup.
fn go_to(tab: BrowserTab, column: Int, row: Int) {
  for _ in 0..16 {
    for key in ["u", "i"] { tab.press(key) }
  }

  press_times(tab, "h", 64)
  for above in 0..row {
    tab.press(if above % 2 == 0 { "m" } else { "n" })
  }

  press_times(tab, "k", column)
}

// Each layout that the button leads to, until it's disabled.
fn layouts_by(tab: BrowserTab, button: Str) -> List<Text> {
  var seen = List<Text>()
  while tab.is_enabled(button) {
    tab.click(button)
    seen.push(layout(tab))
  }

  seen
}

test "Undo reaches two replaced layouts, though three rows were drawn after each" {
  set_time_limit(12m)
  tab = open_tab("/")
  choose(tab, "Rain")
  tab.click("Link")
  go_to(tab, 10, 10)
  tab.press("shift+k")
  var drawn: List<Text> = [layout(tab)]
  for pattern in ["Lakes", "Ocean"] {
    choose(tab, pattern)
    tab.click("Replace")
    go_to(tab, 0, 2)
    for (key, times) in [("k", 63), ("m", 1), ("h", 63), ("m", 1), ("k", 63)] {
      press_times(tab, "shift+{key}", times)
    }

    drawn.push(layout(tab))
  }

  undone = layouts_by(tab, "Undo")
  expect undone.filter_map(text => drawn.find(text)) == [1, 0]
  expect layouts_by(tab, "Redo").last() == drawn[2]
}

// Links the ring's cup to a neighbor, again and again, until the layout has changed this often.
fn scribble(tab: BrowserTab, edit rng: Rng, steps: Int) {
  for _ in 0..steps {
    before = layout(tab)
    while layout(tab) == before { tab.press("shift+{Char("uihknm"[rng.below(6)])}") }
  }
}

test "whatever is drawn, undone and redone, no layout that was replaced is lost" {
  set_time_limit(12m)
  var rng = random.new(each(1, 2, 3)), replaced = List<Text>()
  tab = open_tab("/")
  choose(tab, "Rain")
  tab.click("Link")
  for _ in 0..5 {
    scribble(tab, edit rng, [1, 3, 105][rng.below(3)])
    replaced.push(layout(tab))
    if rng.chance(0.5) {
      choose(tab, "Lakes")
    } else {
      tab.visit("/#{sample(own_layout).to_text()}")
    }

    wait(100ms)
    tab.click("Replace")
    scribble(tab, edit rng, [0, 2, 105][rng.below(3)])
    press_times(tab, "ctrl+z", [0, 1, 4, 120][rng.below(4)])
    press_times(tab, "ctrl+shift+z", [0, 0, 2][rng.below(3)])
  }

  scribble(tab, edit rng, 1)
  undone = layouts_by(tab, "Undo")
  expect replaced.map(text => undone.has(text)) == List.filled(5, true)
}
