// The controls have to fit the window, whatever its size.
import test_tabs { BrowserTab, css, open_blank_tab, wait }
import ./helpers/controls { hint, keep_as }
import ./helpers/opening { open_phone }
import ./helpers/walls { own_layout, sample }

with test_tabs

// Where things go doesn't depend on the GPU, so this goes without one.
fn open_window(width: Int, height: Int, has_touch: Bool) -> BrowserTab {
  tab = open_blank_tab()
  tab.resize(width, height)
  if has_touch { tab.add_touch_screen() }
  tab.visit("/")
  tab
}

test "on a phone, Undo and Redo share a line with the tools" {
  set_time_limit(12m)
  tab = open_window(390, 800, has_touch: true)
  (undo, redo, cut) = (tab.bounding_box("Undo"), tab.bounding_box("Redo"), tab.bounding_box("Cut"))
  expect undo.y == redo.y and undo.y <= cut.y < undo.y + undo.height
}

test "at any width, Redo is beside Undo, and no control is cut off or covered by another" {
  set_time_limit(12m)
  tab = open_window(320, 800, has_touch: each(true, false))
  for width in List.filled_by(16, k => 320 + k * 10)
      + [600, 719, 720, 900, 1099, 1100, 1280, 1420] {
    tab.resize(width, 800)
    (undo, redo) = (tab.bounding_box("Undo"), tab.bounding_box("Redo"))
    expect (width, redo.y) == (width, undo.y) and redo.x - undo.x < undo.width + 10.0
    expect not tab.overflows_horizontally(css("main > footer"))
    boxes = tab.bounding_boxes(css("main > footer :is(button, input)"))
    for i, box in boxes {
      expect box.x >= 0.0 and box.x + box.width <= F64(width) and box.y + box.height <= 800.0
      expect not boxes[..i].any(other => other.overlaps(box))
    }
  }
}

test "on a phone of any size, held either way, the wall has over half of the height" {
  set_time_limit(12m)
  tab = open_phone()
  for (short, long) in [(320, 568), (360, 640), (375, 667), (390, 664), (390, 800), (430, 932)] {
    for (width, height) in [(short, long), (long, short)] {
      tab.resize(width, height)
      wall = tab.bounding_box(css("canvas"))
      expect (width, height, wall.height > F64(height) / 2) == (width, height, true)
      expect not tab.overflows_horizontally(css("main, main > footer"))
    }
  }
}

test "at any size, the handful is beside Drop, its menu fits, and its number moves nothing" {
  set_time_limit(12m)
  tab = open_window(390, 800, has_touch: true)
  for (width, height) in [(320, 568), (568, 320), (360, 640), (390, 800), (720, 800), (1420, 960)] {
    tab.resize(width, height)
    (drop, handful) = (tab.bounding_box("Drop"), tab.bounding_box("Handful of 1"))
    expect handful.y == drop.y and 0.0 <= handful.x - (drop.x + drop.width) < 10.0
    boxes = tab.bounding_boxes(css("canvas, main > footer button"))

    tab.tap("Handful of 1")
    wait(500ms)
    for box in tab.bounding_boxes(css(".handfuls button")) {
      expect box.x >= 0.0 and box.x + box.width <= F64(width) and box.y >= 0.0
      expect box.y + box.height <= F64(height)
    }

    tab.tap("20")
    expect not tab.overflows_horizontally("Handful of 20")
    expect (width, tab.bounding_boxes(css("canvas, main > footer button"))) == (width, boxes)
    for label in ["Handful of 20", "1"] { tab.tap(label) }
  }
}

fn fits_phone(tab: BrowserTab, target: Str) -> Bool {
  not tab.overflows_horizontally(target)
    and tab.bounding_boxes(target).all(box => box.x >= 0.0 and box.x + box.width <= 390.0)
}

test "on a phone, the last of 30 set-ups can be kept, opened and deleted, with the longest name" {
  set_time_limit(12m)
  tab = open_window(390, 800, has_touch: true)
  for k in 10..38 {
    tab.store(:local, "set-up/Run {k}", sample(own_layout).to_text())
  }

  name = "W".repeat(40)
  for typed in ["Another", name] { keep_as(tab, typed) }
  expect fits_phone(tab, css(".toast"))
  tab.tap("Layouts")
  expect fits_phone(tab, css("[role=menu], [role=menuitem]"))
  tab.tap(name)
  expect tab.is_visible("Start the screw")
  wait(1s)
  for label in ["Layouts", "Delete {name}"] { tab.tap(label) }
  expect fits_phone(tab, css("dialog"))
  wait(1s)
  tab.tap("Delete")
  expect tab.stored(:local, "set-up/{name}") is none
}

test "a touch screen's hint says to tap twice, and its help opens at the top" {
  set_time_limit(12m)
  has_touch = each(true, false)
  tab = open_window(390, 800, has_touch)
  said = hint(tab)
  expect said.contains("Tap twice") == has_touch
  expect ["Point", "Click"].all(word => said.contains(word) != has_touch)

  tab.click("Help")
  expect tab.bounding_box(css("dialog h2")).y >= 0.0
  expect ["Fill cups", "Empty cups", "Rewind to before the last drop"].all(
    key => tab.is_visible(key)
  )
}
