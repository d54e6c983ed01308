// Draws lifts along one row, and finds them in the saved layout. Drawing needs no GPU, so this goes
// without one.
import test_tabs { BrowserTab, open_tab }
import ../../drawing { Drawing }
import ./controls { stored_layout }
import ./pointer { cup_at, drag }
import ./walls { cup_number }

pub fn open_workshop() -> BrowserTab {
  tab = open_tab("/")
  tab.resize(1420, 960)
  tab.click("Link")
  tab
}

// The first layout has no lifts in this row.
const plain_row = 30

pub fn draw_lift(tab: BrowserTab, column: Int) {
  drag(tab, [cup_at(column, plain_row), cup_at(column + 1, plain_row)])
}

// The columns in which the saved layout has a lift like those.
pub fn saved_lifts(tab: BrowserTab) -> List<Int> {
  text = stored_layout(tab) else return []
  saved = Drawing.read(text) else panic("what the page saves can be read")
  List.filled_by(63, column => column).filter(column => {
    cup = cup_number(column, plain_row)
    saved.layout.outlets[cup].has(cup + 1)
  })
}
