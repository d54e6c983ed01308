// Nothing that a builder draws should be lost. Drawing needs no GPU, so these tests go without one.
import test_tabs { BrowserTab, open_tab }
import ./drawing { Drawing }
import ./looking { drag }

with test_tabs

fn open_workshop() -> BrowserTab {
  tab = open_tab("/")
  tab.resize(1420, 960)
  tab.click("Link")
  tab
}

// The first layout has no lifts in this row, which is at a height of 27.
const plain_row = 30

fn draw_lift(tab: BrowserTab, column: Int) { drag(tab, [(F64(column), 27), (F64(column + 1), 27)]) }

// The columns in which the saved layout has a lift like those.
fn saved_lifts(tab: BrowserTab) -> List<Int> {
  text = tab.stored(:local, "layout") else return []
  saved = Drawing.read(text) else panic("what the page saves can be read")
  List.filled_by(63, column => column).filter(column => {
    cup = plain_row * 64 + column
    saved.layout.outlets[cup].has(cup + 1)
  })
}

test "a second tab doesn't erase what was drawn in the first" {
  set_time_limit(12m)
  (first, second) = (open_workshop(), open_workshop())
  draw_lift(first, 5)
  second.press("ctrl+z")
  expect saved_lifts(first) == [5]
  draw_lift(second, 9)
  expect saved_lifts(first) == [5, 9]
}

test "a saved layout that can't be read is set aside before it's replaced" {
  set_time_limit(12m)
  tab = open_workshop()
  tab.store(:local, "layout", "from a later version")
  tab.reload()
  tab.click("Link")
  draw_lift(tab, 5)
  expect saved_lifts(tab) == [5]
  expect tab.stored(:local, "layout.unread") == "from a later version"
}
