// The preview has to be of the cup that was chosen, whichever way that was done.
import test_tabs { BrowserTab, css, wait }
import ./helpers/controls { count, hint }
import ./helpers/opening { open_topped_up_rain, open_wall }
import ./helpers/pixels { color, is_white, look }
import ./helpers/pointer { click, cup_at, point, slide, tap, touch }

with test_tabs

// What the page says, once a frame has passed.
fn next_hint(tab: BrowserTab) -> Text {
  wait(200ms)
  hint(tab)
}

test "a tapped cup is still the one previewed after zooming in" {
  set_time_limit(12m)
  tab = open_topped_up_rain()
  tap(tab, cup_at(30, 0))
  expect next_hint(tab) == "One more marble here tips 528 cups."
  tab.tap("Zoom in")
  expect next_hint(tab) == "One more marble here tips 528 cups."
}

type ViewChange = pinch | pan | zoom_button | arrow_key | turn_device | show_all

test "a tapped cup stays chosen, however the view is moved" {
  set_time_limit(12m)
  tab = open_topped_up_rain()
  tap(tab, cup_at(30, 24))
  for change in ViewChange.all {
    match change {
      :pinch => {
        touch(tab, cup_at(20, 11))
        touch(tab, cup_at(25, 11), finger: 2)
        slide(tab, cup_at(35, 11), finger: 2)
        for finger in [1, 2] { tab.finger_up(finger: finger) }
      }
      :pan => {
        touch(tab, cup_at(20, 17))
        slide(tab, cup_at(15, 6))
        tab.finger_up()
      }
      :zoom_button => tab.tap("Zoom in")
      :arrow_key => tab.press_in(css("canvas"), "down")
      :turn_device => tab.resize(960, 1420)
      :show_all => tab.tap("Show all")
    }

    expect (change, next_hint(tab)) == (change, "One more marble here tips 36 cups.")
  }
}

test "the preview comes back when a dropped marble's cascade is over" {
  set_time_limit(12m)
  tab = open_topped_up_rain()
  point(tab, cup_at(30, 30))
  expect next_hint(tab) == "One more marble here tips 3 cups."
  click(tab)
  expect next_hint(tab).starts_with("Point at a cup")
  wait(1s)
  expect next_hint(tab) == "One more marble here tips nothing."
}

test "while the screw runs, the page doesn't pass off its estimate as a fact" {
  set_time_limit(12m)
  tab = open_topped_up_rain()
  point(tab, cup_at(30, 30))
  tab.press("s")
  expect next_hint(tab) == "One more marble here may tip 3 cups. Stop the screw to be sure."
  tab.press("s")
  expect next_hint(tab).starts_with("One more marble here tips ")
}

test "on each side of the wall, a tool that can reach it has its ring" {
  set_time_limit(12m)
  tab = open_wall(is_screw_running: false)
  for (tool, radius, spots) in [
    ("Comb", 2.2, [(30.0, -1.0), (-1.2, 10.0), (64.5, 10.0), (30.0, 29.0)]),
    ("Cut", 0.12, [(3.5, -0.37), (-0.05, 0.6), (63.55, 0.4), (30.0, 28.55)]),
  ] {
    tab.click(tool)
    for (x, y) in spots {
      point(tab, (x, y))
      look(tab)
      expect [-0.025, 0.025].any(slack => is_white(color(tab, (x - radius + slack, y))))
    }
  }
}

test "the keyboard alone can preview a cup and drop a marble in it" {
  set_time_limit(12m)
  tab = open_topped_up_rain()

  // The ring starts in the middle of the view, 15 rows from the floor.
  tab.press("n")
  expect next_hint(tab) == "One more marble here tips 120 cups."
  tab.press("n")
  expect next_hint(tab) == "One more marble here tips 105 cups."
  tab.press("j")
  wait(5s)
  expect count(tab, "largest cascade") == 105
}
