// The page has to warn of an eddy, whichever way the layout came to have one.
import test_tabs { BrowserTab, becomes_true, css, wait }
import ../drawing { Drawing }
import ../eddies
import ../rules/grid { Direction }
import ./helpers/controls { count, store_layout, stored_drawing }
import ./helpers/journey_model { has_eddy }
import ./helpers/opening { open_page, open_wall }
import ./helpers/pixels { backdrop, color_by_cup, is_amber, is_red, look }
import ./helpers/pointer { click, cup_at, drag, near_cup, on_chute, point, slide, touch }
import ./helpers/walls { combed_at_random, combed_up, cup_number, with_eddy }

with test_tabs

fn warns(tab: BrowserTab) -> Bool {
  wait(200ms)
  tab.has_text(css("main"), "Marbles will circle for a very long time.")
}

fn comb_eddy(tab: BrowserTab) {
  tab.click("Comb")
  drag(tab, [cup_at(30, 26), cup_at(30, 18)])
}

test "a stroke that makes an eddy brings a warning, with no marble dropped" {
  set_time_limit(12m)
  tab = open_wall(is_screw_running: false, pattern: "Switchbacks")
  expect not warns(tab)
  comb_eddy(tab)
  expect warns(tab)
}

test "the search for an eddy waits for the stroke's end, so that it can't slow the drawing" {
  set_time_limit(12m)
  tab = open_wall(is_screw_running: false, pattern: "Switchbacks")
  tab.click("Comb")
  point(tab, cup_at(30, 26))
  tab.pointer_down()
  point(tab, cup_at(30, 18))
  expect not warns(tab)
  tab.pointer_up()
  expect warns(tab)
}

test "on walls that were combed at random, the page warns just when the model finds an eddy" {
  set_time_limit(12m)
  tab = open_page()
  var answers = Set<Bool>()
  for seed in 0..30 {
    drawn = combed_at_random(seed)
    expected = has_eddy(drawn.layout) else continue
    store_layout(tab, drawn.to_text())
    expect (seed, warns(tab)) == (seed, expected)
    answers.add(expected)
  }

  expect answers.size == 2
}

type Change = undo | redo | reload | other_tab | lost_touch | lift_off_the_canvas | keys | pattern

test "the warning follows the layout, however it changes" {
  set_time_limit(12m)
  tab = open_wall(is_screw_running: false, pattern: "Switchbacks")
  comb_eddy(tab)
  for change in Change.all {
    expected = match change {
      :undo => {
        tab.click("Undo")
        false
      }
      :redo => {
        tab.click("Redo")
        true
      }
      :reload => {
        tab.reload()
        wait(300ms)
        true
      }
      :other_tab => {
        store_layout(tab, Drawing.of(:switchbacks).to_text())
        false
      }
      :lost_touch => {
        tab.click("Comb")
        touch(tab, cup_at(30, 26))
        slide(tab, cup_at(30, 18))
        wait(500ms)
        tab.cancel_touch()
        true
      }
      :lift_off_the_canvas => {
        point(tab, near_cup(30, 13, -0.5, 0.3))
        tab.pointer_down()
        tab.hover("Cut")
        tab.pointer_up()
        false
      }
      :keys => {
        store_layout(tab, Drawing.of(:switchbacks).to_text())
        point(tab, cup_at(30, 26))
        for _ in 0..6 {
          for key in ["shift+u", "shift+i"] { tab.press(key) }
        }

        true
      }
      :pattern => {
        for label in ["Layouts", "Ocean", "Replace"] { tab.click(label) }
        false
      }
    }

    saved = stored_drawing(tab) else panic("a layout is saved")
    expect (change, has_eddy(saved.layout)) == (change, expected)
    expect (change, warns(tab)) == (change, expected)
  }
}

// Tracks cross a cup's ring, but they don't cover all of these spots.
fn is_ringed(tab: BrowserTab, cup: Int) -> Bool {
  [(0.0, -0.42), (0.0, 0.42), (-0.2, 0.37), (0.2, 0.37)].any(
    ((dx, dy)) => is_amber(color_by_cup(tab, cup, dx, dy))
  )
}

const circled_cup = cup_number(28, 17)

test "an eddy's cups are amber, except while a cup is flagged or the stroke is undone" {
  set_time_limit(12m)
  tab = open_wall(is_screw_running: false, pattern: "Switchbacks")
  comb_eddy(tab)
  expect warns(tab)
  look(tab)

  // These go down column 28 and along row 17.
  sample =
    List.filled_by(32, row => cup_number(28, row)) + List.filled_by(32, k => cup_number(2 * k, 17))
  eddy = eddies.find(combed_up(:switchbacks, 26, 18).layout) else panic("there is an eddy")
  expect is_ringed(tab, circled_cup)
  expect sample.filter(cup => is_ringed(tab, cup)) == sample.filter(cup => eddy.cups[cup])

  // The flag comes with the second cut, while the pointer is still down.
  tab.click("Cut")
  for cuts_so_far, direction in [Direction.down_left, Direction.down_right] {
    if cuts_so_far > 0 { tab.pointer_up() }
    point(tab, on_chute(60, 2, direction))
    tab.pointer_down()
  }

  expect not warns(tab) and tab.is_visible("1 cup has no way down to the floor.")
  look(tab)
  expect backdrop(tab, cup_number(60, 2)).any(is_red) and not is_ringed(tab, circled_cup)
  tab.pointer_up()
  expect not warns(tab)

  for _ in 0..2 { tab.click("Undo") }
  expect warns(tab) and not tab.is_visible("1 cup has no way down to the floor.")
  look(tab)
  expect is_ringed(tab, circled_cup)
  tab.click("Undo")
  expect not warns(tab)
  look(tab)
  expect not is_ringed(tab, circled_cup)
}

test "the preview, a drop, Top up and the screw all work on a wall with an eddy" {
  set_time_limit(12m)
  tab = open_wall(is_screw_running: false, pattern: "Switchbacks")
  comb_eddy(tab)
  tab.click("Drop")
  point(tab, cup_at(30, 2))
  expect warns(tab) and tab.has_text(css(".hint"), " tip")

  // No marble rolls as far as the floor in this time, so the rack only loses them.
  var spares = count(tab, "in the rack") else panic("the rack is counted")
  click(tab)
  expect warns(tab) and count(tab, "in the rack") == spares - 1
  for button in ["Start the screw", "Top up"] {
    spares = count(tab, "in the rack") else panic("the rack is counted")
    tab.click(button)
    expect warns(tab) and count(tab, "in the rack") is some(left) and left < spares
  }
}

test "a wall that has an eddy and has run dry says both" {
  set_time_limit(12m)
  tab = open_page()
  store_layout(tab, with_eddy)
  tab.reload()
  tab.type("Marbles a minute", "480")
  tab.click("3×")
  expect warns(tab) and tab.count(css(".notice")) == 1
  expect becomes_true(2m, () => tab.has_text(css("main"), "The cups hold every marble."))
  expect warns(tab)
}
