// The preview has to be of the cup that was chosen, whichever way that was done, and has to mark
// the cups that will tip.
import test_tabs { BrowserTab, becomes_true, css, wait }
import ../patterns { Pattern }
import ../rules/grid
import ../world { World }
import ./helpers/controls { count, hint }
import ./helpers/opening { open_phone, open_topped_up_rain, open_wall }
import ./helpers/pixels {
  backdrop, color, color_by_cup, is_gold, is_ink, is_pale_gold, is_paper, is_white, look,
}
import ./helpers/pointer { click, cup_at, drag, near_cup, off_the_wall, point, slide, tap, touch }
import ./helpers/walls { cup_number }

with test_tabs

// What the page says, once a frame has passed.
fn next_hint(tab: BrowserTab) -> Text {
  wait(200ms)
  hint(tab)
}

test "a tapped cup is still the one previewed after zooming in" {
  set_time_limit(12m)
  tab = open_topped_up_rain()
  tap(tab, cup_at(30, 0))
  expect next_hint(tab) == "One more marble here tips 528 cups."
  tab.tap("Zoom in")
  expect next_hint(tab) == "One more marble here tips 528 cups."
}

type ViewChange = pinch | pan | zoom_button | arrow_key | turn_device | show_all

test "a tapped cup stays chosen, however the view is moved" {
  set_time_limit(12m)
  tab = open_topped_up_rain()
  tap(tab, cup_at(30, 24))
  for change in ViewChange.all {
    match change {
      :pinch => {
        touch(tab, cup_at(20, 11))
        touch(tab, cup_at(25, 11), finger: 2)
        slide(tab, cup_at(35, 11), finger: 2)
        for finger in [1, 2] { tab.finger_up(finger: finger) }
      }
      :pan => {
        touch(tab, cup_at(20, 17))
        slide(tab, cup_at(15, 6))
        tab.finger_up()
      }
      :zoom_button => tab.tap("Zoom in")
      :arrow_key => tab.press_in(css("canvas"), "down")
      :turn_device => tab.resize(960, 1420)
      :show_all => tab.tap("Show all")
    }

    expect (change, next_hint(tab)) == (change, "One more marble here tips 36 cups.")
  }
}

test "the preview comes back when a dropped marble's cascade is over" {
  set_time_limit(12m)
  tab = open_topped_up_rain()
  point(tab, cup_at(30, 30))
  expect next_hint(tab) == "One more marble here tips 3 cups."
  click(tab)
  expect next_hint(tab).starts_with("Point at a cup")
  wait(1s)
  expect next_hint(tab) == "One more marble here tips nothing."
}

test "while the screw runs, the page doesn't pass off its estimate as a fact" {
  set_time_limit(12m)
  tab = open_topped_up_rain()
  point(tab, cup_at(30, 30))
  tab.press("s")
  expect next_hint(tab) == "One more marble here may tip 3 cups. Stop the screw to be sure."
  tab.press("s")
  expect next_hint(tab).starts_with("One more marble here tips ")
}

test "the keyboard alone can preview a cup and drop a marble in it" {
  set_time_limit(12m)
  tab = open_topped_up_rain()

  // The ring starts in the middle of the view, 15 rows from the floor.
  tab.press("n")
  expect next_hint(tab) == "One more marble here tips 120 cups."
  tab.press("n")
  expect next_hint(tab) == "One more marble here tips 105 cups."
  tab.press("j")
  wait(5s)
  expect count(tab, "largest cascade") == 105
}

// The cups that really tip when a marble is dropped in the first wall.
fn tipped_from(cup: Size) -> Set<Size> {
  var machine = copy World(Pattern.terraces.layout(), 1).machine, tipped = Set<Size>()
  machine.drop(cup)
  while not machine.is_at_rest() {
    for tip in machine.step() { tipped.add(tip.cup) }
  }

  tipped
}

test "the preview inks the cups that will tip, and the real cascade washes the same ones" {
  set_time_limit(12m)
  tipped = tipped_from(cup_number(25, 6))

  // Two whole rows cross the cascade's edges, and the other cups are spread over the wall.
  sample = List.filled_by(128, k => Size(5 * 64 + k)) + List.filled_by(60, k => Size(k * 19))
  cups = World(Pattern.terraces.layout(), 1).machine.cups
  tab = open_wall(is_screw_running: false)
  point(tab, cup_at(25, 6))
  wait(500ms)
  look(tab)
  expect tipped.size == 158 and tab.is_visible("One more marble here tips 158 cups.")
  expect sample.filter(cup => backdrop(tab, cup).any(is_ink))
    == sample.filter(cup => tipped.has(cup))

  // A cup's lining shows beside a lone marble.
  lined = sample.filter(cup => cups[cup].marbles.size <= 1)
  expect lined.any(cup => tipped.has(cup))
  expect lined.filter(cup => is_gold(color_by_cup(tab, cup, -0.17, 0.04)))
    == lined.filter(cup => tipped.has(cup))
  expect is_white(color(tab, near_cup(25, 6, 0, -0.55)))

  click(tab)
  wait(200ms)
  expect not tab.has_text(css(".hint"), "One more marble here")
  tab.click("3×")
  wait(200ms)
  expect becomes_true(1m, () => count(tab, "rolling") == 0)
  point(tab, off_the_wall)
  look(tab)
  expect count(tab, "largest cascade") == 158

  // A wash bleeds a little, so this leaves out the cups along its edge.
  for cup in sample {
    if grid.neighbors(cup).all(next => tipped.has(next) == tipped.has(cup)) {
      colors = backdrop(tab, cup)
      expect colors.any(is_paper) != tipped.has(cup) and not colors.any(is_ink)
    }
  }
}

// On a topped-up wall of plain chutes, a marble in the top row tips the triangle below it.
test "while a marble rolls, the cups that it will tip are outlined, and only the others are inked" {
  set_time_limit(12m)
  tab = open_wall(is_screw_running: false, pattern: "Rain")
  tab.click("Top up")
  wait(1s)
  tab.click("¼×")
  drag(tab, [cup_at(16, 0)])
  point(tab, cup_at(50, 24))
  wait(300ms)
  look(tab)
  expect tab.is_visible("One more marble here tips 36 cups. Those now rolling will tip 528 more.")

  // Two rows from the floor, the triangles take in columns 1 to 31, and 47 to 53.
  row = List.filled_by(63, k => k + 1)
  expect row.filter(column => backdrop(tab, cup_number(column, 30)).any(is_ink)) == row[46..53]
  linings = List.filled_by(64, column => color(tab, near_cup(column, 30, -0.17, 0.04)))
  expect row.filter(column => is_gold(linings[column])) == row[46..53]
  expect row.filter(column => is_pale_gold(linings[column])) == row[..31]
  edges = row[1..45].filter(
    column => [0.45, 0.5, 0.55].any(dx => is_ink(color(tab, near_cup(column, 30, dx, -0.1))))
  )
  expect edges == [31]
}

test "on a phone, the first tap previews a cup and the second drops a marble in it" {
  set_time_limit(12m)
  tab = open_phone()
  expect not tab.overflows_horizontally(css("main")) and not tab.is_disabled("Zoom out")
  tab.tap("Stop the screw")
  tab.tap("Layouts")
  tab.tap("Rain")
  wait(200ms)
  spares = count(tab, "in the rack") else panic("the rack is counted")
  tab.tap(css("canvas"))
  wait(500ms)
  expect tab.has_text(css(".hint"), "One more marble here") and count(tab, "in the rack") == spares
  tab.tap(css("canvas"))
  wait(200ms)
  expect count(tab, "in the rack") == spares - 1
}
