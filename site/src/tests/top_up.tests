// Top up, as a builder uses it. Whenever it runs out of spares, the page has to own up to it.
import test_tabs { BrowserTab, css, wait }
import ../patterns { Pattern }
import ./helpers/controls { choose, count, store_layout }
import ./helpers/opening { open_page, open_phone, open_wall }
import ./helpers/pointer { cup_at, point }
import ./helpers/walls { every_outlet, stranding }

with test_tabs

// Returns what the page says about it. A toast is gone within six seconds.
fn top_up(tab: BrowserTab) -> Text {
  wait(6s)
  tab.click("Top up")
  wait(300ms)
  tab.texts(css(".toast")).join(" ")
}

// How many cups the spares don't stretch to, if they go to each cup in turn.
fn left_short(pattern: Pattern) -> Int {
  layout = pattern.layout()
  load = patterns.fresh_load(layout)
  var spares = 4000 - 48 - 100 - load.sum(), short = 0
  for cup, outlets in layout.outlets {
    room = outlets.size - 1 - load[cup]
    spares -= room
    if room > 0 and spares < 0 { short += 1 }
  }

  short
}

test "on each layout and at each press, Top up tells of just the cups that it leaves short" {
  set_time_limit(12m)
  tab = open_wall(is_screw_running: false)
  for pattern in Pattern.all {
    choose(tab, pattern.title)
    short = left_short(pattern)
    for _ in 0..2 {
      said = top_up(tab)
      expect (pattern, said.is_empty()) == (pattern, short == 0)
      expect short == 0 or said.starts_with("{short} cups are still short")
      expect (count(tab, "in the rack") == 100) == (short > 0)
    }
  }

  expect left_short(:ocean) == 156 and left_short(:rain) == 0
}

test "on a flagged wall, Top up doesn't blame the spares" {
  set_time_limit(12m)
  tab = open_page()
  store_layout(tab, stranding(1, every_outlet))
  expect top_up(tab) == "" and tab.is_visible("1 cup has no way down to the floor.")
}

test "on a phone, what Top up says covers no control" {
  set_time_limit(12m)
  tab = open_phone()
  for label in ["Layouts", "Ocean", "Link", "Top up"] { tab.tap(label) }
  wait(500ms)
  toast = tab.bounding_box(css(".toast"))
  others = tab.bounding_boxes(css("main > footer button, .stage button, .key"))
  expect not others.any(box => box.overlaps(toast))
}

test "a chosen layout can be topped up" {
  set_time_limit(12m)
  tab = open_wall(is_screw_running: false, pattern: "Rain")
  tab.click("Top up")
  point(tab, cup_at(30, 0))
  wait(1s)

  // One cup in each row is at the edge and has a single chute, so it holds nothing.
  expect count(tab, "in cups") == 63 * 32 and count(tab, "marbles") == 4000
  expect tab.is_visible("One more marble here tips 528 cups.")
}

test "Top up says how many cups it has left short, and why" {
  set_time_limit(12m)
  tab = open_wall(is_screw_running: false, pattern: "Ocean")
  tab.click("Top up")
  wait(500ms)
  expect count(tab, "in the rack") == 100
  expect tab.has_text(css("main"), "156 cups are still short, because there are no more spares.")
}
