// The wall runs, and the page says so when it can't.
import test_tabs { becomes_true, css, open_tab, wait }
import ./helpers/controls { count, store_layout }
import ./helpers/opening { open_page, open_wall }
import ./helpers/pointer { click, cup_at, point }
import ./helpers/walls { every_outlet }

with test_tabs

test "the counts add up, and the wall comes to rest when the screw is stopped" {
  set_time_limit(12m)
  tab = open_wall()
  tab.type("Marbles a minute", "240")
  wait(1s)
  expect tab.is_visible("240 a minute") and count(tab, "rolling") != 0
  tab.click("Stop the screw")
  tab.click("3×")
  expect becomes_true(1m, () => count(tab, "rolling") == 0)
  counts = tab.texts(css(".counts dd")).filter_map(text => text.replace(",", "").to_int())
  [total, in_cups, rolling, in_rack, on_screw, _] = counts else panic("there are six counts")
  expect (total, rolling, on_screw, in_cups + in_rack) == (4000, 0, 48, 3952)
  tab.click("Start the screw")
  wait(500ms)
  expect count(tab, "rolling") != 0
}

test "a browser with no GPU is told so" {
  tab = open_tab("/")
  expect tab.is_visible("This page needs WebGPU.")
}

test "the wall keeps running with the sound on" {
  set_time_limit(12m)
  tab = open_page()
  expect tab.attribute("Sound", "aria-pressed") == "false"
  tab.click("Sound")
  wait(3s)
  spares = count(tab, "in the rack")
  wait(1s)
  expect tab.attribute("Sound", "aria-pressed") == "true" and count(tab, "in the rack") != spares
}

test "a wall that has room for every marble says why it has stopped" {
  set_time_limit(12m)
  tab = open_page()
  store_layout(tab, every_outlet)
  tab.reload()
  tab.type("Marbles a minute", "480")
  tab.click("3×")
  expect becomes_true(2m, () => tab.has_text(css("main"), "The cups hold every marble."))
  point(tab, cup_at(30, 30))
  click(tab)
  wait(500ms)
  expect tab.is_visible("The rack has no marbles to spare.")
}
