// The controls have to fit the window, whatever its size.
import test_tabs { BrowserTab, css, open_blank_tab }

with test_tabs

// Where things go doesn't depend on the GPU, so this goes without one.
fn open_window(width: Int, height: Int, has_touch: Bool) -> BrowserTab {
  tab = open_blank_tab()
  tab.resize(width, height)
  if has_touch { tab.add_touch_screen() }
  tab.visit("/")
  tab
}

test "on a phone, Undo and Redo share a line with the tools" {
  set_time_limit(12m)
  tab = open_window(390, 800, has_touch: true)
  (undo, redo, cut) = (tab.bounding_box("Undo"), tab.bounding_box("Redo"), tab.bounding_box("Cut"))
  expect undo.y == redo.y and undo.y <= cut.y < undo.y + undo.height
}
