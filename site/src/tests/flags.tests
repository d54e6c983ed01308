// A cup with no way down is flagged, and stops the machine.
import test_tabs { css, wait }
import ./helpers/opening { open_wall }
import ./helpers/pixels { backdrop, is_red, look }
import ./helpers/pointer { cup_at, drag }
import ./helpers/walls { cup_number }

with test_tabs

test "a closed loop is flagged, and nothing runs until it's undone" {
  set_time_limit(12m)
  tab = open_wall()
  tab.click("Route")
  drag(tab, [cup_at(20, 30), cup_at(21, 30), cup_at(20, 30)])
  look(tab)

  // The cup above the two only leads into them.
  expect tab.is_visible("3 cups have no way down to the floor.")
  expect [(20, 29), (21, 29), (19, 30), (20, 30), (21, 30), (22, 30)].filter(
    ((column, row)) => backdrop(tab, cup_number(column, row)).any(is_red)
  ) == [(20, 29), (20, 30), (21, 30)]
  counts = tab.texts(css(".counts dd"))
  wait(3s)
  expect tab.texts(css(".counts dd")) == counts

  tab.click("Undo")
  wait(2s)
  expect tab.count(css(".notice")) == 0 and tab.texts(css(".counts dd")) != counts
  tab.click("Redo")
  wait(200ms)
  expect tab.count(css(".notice")) == 1
}
