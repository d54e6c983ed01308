// The page has to warn of an eddy, whichever way the layout came to have one.
import test_tabs { BrowserTab, css, wait }
import ./drawing { Drawing }
import ./looking { drag, open_page, open_wall, point, slide, touch }
import ./wandering { combed_at_random, has_eddy }

with test_tabs

fn warns(tab: BrowserTab) -> Bool {
  wait(200ms)
  tab.has_text(css("main"), "Marbles will circle for a very long time.")
}

// Combs up column 30, from row 26 to row 18.
fn comb_eddy(tab: BrowserTab) {
  tab.click("Comb")
  drag(tab, [(30, 23.4), (30, 16.2)])
}

test "a stroke that makes an eddy brings a warning, with no marble dropped" {
  set_time_limit(12m)
  tab = open_wall(is_screw_running: false, pattern: "Switchbacks")
  expect not warns(tab)
  comb_eddy(tab)
  expect warns(tab)
}

test "on walls that were combed at random, the page warns just when the model finds an eddy" {
  set_time_limit(12m)
  tab = open_page()
  var answers = Set<Bool>()
  for seed in 0..30 {
    drawn = combed_at_random(seed)
    expected = has_eddy(drawn.layout) else continue
    tab.store(:local, "layout", drawn.to_text())
    expect (seed, warns(tab)) == (seed, expected)
    answers.add(expected)
  }

  expect answers.size == 2
}

type Change = undo | redo | reload | other_tab | lost_touch | lift_off_the_canvas | keys | pattern

test "the warning follows the layout, however it changes" {
  set_time_limit(12m)
  tab = open_wall(is_screw_running: false, pattern: "Switchbacks")
  comb_eddy(tab)
  for change in Change.all {
    expected = match change {
      :undo => {
        tab.click("Undo")
        false
      }
      :redo => {
        tab.click("Redo")
        true
      }
      :reload => {
        tab.reload()
        wait(300ms)
        true
      }
      :other_tab => {
        tab.store(:local, "layout", Drawing.of(:switchbacks).to_text())
        false
      }
      :lost_touch => {
        tab.click("Comb")
        touch(tab, 30, 23.4)
        slide(tab, 30, 16.2)
        wait(500ms)
        tab.cancel_touch()
        true
      }
      :lift_off_the_canvas => {
        point(tab, 30, 12)
        tab.pointer_down()
        tab.hover("Cut")
        tab.pointer_up()
        false
      }
      :keys => {
        tab.store(:local, "layout", Drawing.of(:switchbacks).to_text())
        point(tab, 30, 23.4)
        for _ in 0..6 {
          for key in ["shift+u", "shift+i"] { tab.press(key) }
        }

        true
      }
      :pattern => {
        for label in ["Layouts", "Ocean", "Replace"] { tab.click(label) }
        false
      }
    }

    saved = Drawing.read(tab.stored(:local, "layout") else "") else panic("a layout is saved")
    expect (change, has_eddy(saved.layout)) == (change, expected)
    expect (change, warns(tab)) == (change, expected)
  }
}
