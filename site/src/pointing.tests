// The preview has to be of the cup that was chosen, whichever way that was done.
import test_tabs { BrowserTab, css, wait }
import ./looking { color, count, is_white, look, open_wall, point, slide, touch }

with test_tabs

// On a topped-up wall of plain chutes, a marble tips the triangle below it.
fn open_topped_up_wall() -> BrowserTab {
  tab = open_wall(is_screw_running: false, pattern: "Rain")
  tab.click("Top up")
  wait(500ms)
  tab
}

fn hint(tab: BrowserTab) -> Text {
  wait(200ms)
  tab.texts(css(".hint")).join(" ")
}

fn tap(tab: BrowserTab, x: F64, y: F64) {
  touch(tab, x, y)
  tab.finger_up()
}

test "a tapped cup is still the one previewed after zooming in" {
  set_time_limit(12m)
  tab = open_topped_up_wall()
  tap(tab, 30, 0)
  expect hint(tab) == "One more marble here tips 528 cups."
  tab.tap("Zoom in")
  expect hint(tab) == "One more marble here tips 528 cups."
}

type ViewChange = pinch | pan | zoom_button | arrow_key | turn_device | show_all

test "a tapped cup stays chosen, however the view is moved" {
  set_time_limit(12m)
  tab = open_topped_up_wall()
  tap(tab, 30, 21.6)
  for change in ViewChange.all {
    match change {
      :pinch => {
        touch(tab, 20, 10)
        touch(tab, 25, 10, finger: 2)
        slide(tab, 35, 10, finger: 2)
        for finger in [1, 2] { tab.finger_up(finger: finger) }
      }
      :pan => {
        touch(tab, 20, 15)
        slide(tab, 15, 5)
        tab.finger_up()
      }
      :zoom_button => tab.tap("Zoom in")
      :arrow_key => tab.press_in(css("canvas"), "down")
      :turn_device => tab.resize(960, 1420)
      :show_all => tab.tap("Show all")
    }

    expect (change, hint(tab)) == (change, "One more marble here tips 36 cups.")
  }
}

fn click(tab: BrowserTab) {
  tab.pointer_down()
  tab.pointer_up()
}

test "the preview comes back when a dropped marble's cascade is over" {
  set_time_limit(12m)
  tab = open_topped_up_wall()
  point(tab, 30, 27)
  expect hint(tab) == "One more marble here tips 3 cups."
  click(tab)
  expect hint(tab).starts_with("Point at a cup")
  wait(1s)
  expect hint(tab) == "One more marble here tips nothing."
}

test "while the screw runs, the page doesn't pass off its estimate as a fact" {
  set_time_limit(12m)
  tab = open_topped_up_wall()
  point(tab, 30, 27)
  tab.press("s")
  expect hint(tab) == "One more marble here may tip 3 cups. Stop the screw to be sure."
  tab.press("s")
  expect hint(tab).starts_with("One more marble here tips ")
}

test "on each side of the wall, a tool that can reach it has its ring" {
  set_time_limit(12m)
  tab = open_wall(is_screw_running: false)
  for (tool, radius, spots) in [
    ("Comb", 2.2, [(30.0, -1.0), (-1.2, 10.0), (64.5, 10.0), (30.0, 29.0)]),
    ("Cut", 0.12, [(3.5, -0.37), (-0.05, 0.6), (63.55, 0.4), (30.0, 28.55)]),
  ] {
    tab.click(tool)
    for (x, y) in spots {
      point(tab, x, y)
      look(tab)
      expect [-0.025, 0.025].any(slack => is_white(color(tab, x - radius + slack, y)))
    }
  }
}

test "the keyboard alone can preview a cup and drop a marble in it" {
  set_time_limit(12m)
  tab = open_topped_up_wall()

  // The ring starts in the middle of the view, 15 rows from the floor.
  tab.press("n")
  expect hint(tab) == "One more marble here tips 120 cups."
  tab.press("n")
  expect hint(tab) == "One more marble here tips 105 cups."
  tab.press("j")
  wait(5s)
  expect count(tab, "largest cascade") == 105
}
