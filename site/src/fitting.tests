// The controls have to fit the window, whatever its size.
import test_tabs { BrowserTab, css, open_blank_tab }

with test_tabs

// Where things go doesn't depend on the GPU, so this goes without one.
fn open_window(width: Int, height: Int, has_touch: Bool) -> BrowserTab {
  tab = open_blank_tab()
  tab.resize(width, height)
  if has_touch { tab.add_touch_screen() }
  tab.visit("/")
  tab
}

test "on a phone, Undo and Redo share a line with the tools" {
  set_time_limit(12m)
  tab = open_window(390, 800, has_touch: true)
  (undo, redo, cut) = (tab.bounding_box("Undo"), tab.bounding_box("Redo"), tab.bounding_box("Cut"))
  expect undo.y == redo.y and undo.y <= cut.y < undo.y + undo.height
}

test "at any width, Redo is beside Undo, and no control is cut off or covered by another" {
  set_time_limit(12m)
  tab = open_window(320, 800, has_touch: each(true, false))
  for width in List.filled_by(16, k => 320 + k * 10)
      + [600, 719, 720, 900, 1099, 1100, 1280, 1420] {
    tab.resize(width, 800)
    (undo, redo) = (tab.bounding_box("Undo"), tab.bounding_box("Redo"))
    expect (width, redo.y) == (width, undo.y) and redo.x - undo.x < undo.width + 10.0
    expect not tab.overflows_horizontally(css("main > footer"))
    boxes = tab.bounding_boxes(css("main > footer :is(button, input)"))
    for i, box in boxes {
      expect box.x >= 0.0 and box.x + box.width <= F64(width) and box.y + box.height <= 800.0
      expect not boxes[..i].any(other => other.overlaps(box))
    }
  }
}
