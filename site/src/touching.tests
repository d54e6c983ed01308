// A stroke is one pointer's doing, and a pinch is no stroke at all.
import test_tabs { BrowserTab, wait }
import ./drawing { Drawing }
import ./looking { count, counts_at_rest, open_wall, slide, touch }

with test_tabs

fn open_primed_rain() -> BrowserTab {
  tab = open_wall(is_screw_running: false, pattern: "Rain")
  tab.click("Top up")
  expect counts_at_rest(tab).0 == 2016
  tab
}

const tool_labels: List<Text> = ["Cut", "Route", "Link", "Comb", "Fill", "Empty", "Drop"]

// This is on the chute that goes down to the right from (30, 0).
fn touch_chute(tab: BrowserTab) { touch(tab, 30.43, 0.12) }

test "a pinch on a topped-up wall tips nothing, whichever tool is in hand" {
  set_time_limit(12m)
  tab = open_primed_rain()
  for label in tool_labels {
    tab.click(label)
    for slides in [false, true] {
      touch_chute(tab)
      if slides { slide(tab, 31, 0) }
      wait(150ms)
      touch(tab, 40, 10, finger: 2)
      for finger in [1, 2] { tab.finger_up(finger: finger) }
      wait(200ms)
      expect (label, count(tab, "in cups"), count(tab, "largest cascade")) == (label, 2016, 0)
      expect tab.stored(:local, "layout") == Drawing.of(:rain).to_text() and tab.is_disabled("Redo")
    }
  }

  // The only step is still the one that chose Rain.
  tab.click("Undo")
  expect tab.stored(:local, "layout") == Drawing.of(:terraces).to_text() and tab.is_disabled("Undo")
}

test "a quick tap with Cut takes the chute out, as one step of Undo" {
  set_time_limit(12m)
  tab = open_primed_rain()
  for label in ["3×", "Cut"] { tab.click(label) }
  touch_chute(tab)
  wait(50ms)
  tab.finger_up()
  expect counts_at_rest(tab).0 == 1954 and count(tab, "largest cascade") == 497
  expect Drawing.read(tab.stored(:local, "layout") else "")?.layout.outlets[30] == [64 + 29]
  tab.click("Undo")
  expect tab.stored(:local, "layout") == Drawing.of(:rain).to_text()
}
