// Works the page's controls, and reads what it says and what it has stored.
import test_tabs { BrowserTab, becomes_true, css, wait }
import ../../drawing { Drawing }
import ./pointer { cup_at, point }

// Picks an item from the menu of layouts.
pub fn choose(tab: BrowserTab, item: Str) {
  for label in ["Layouts", item] { tab.click(label) }
}

pub fn hint(tab: BrowserTab) -> Text { tab.texts(css(".hint")).join(" ") }

// The number that the page shows with this label.
pub fn count(tab: BrowserTab, label: Str) -> Int? {
  index = try tab.texts(css(".counts dt")).find(label)
  tab.texts(css(".counts dd"))[index].replace(",", "").to_int()
}

// The marbles in the cups, in the rack and on the screw, once none is rolling.
pub fn counts_at_rest(tab: BrowserTab) -> (Int?, Int?, Int?) {
  wait(200ms)
  expect becomes_true(5m, () => count(tab, "rolling") == 0)
  (count(tab, "in cups"), count(tab, "in the rack"), count(tab, "on the screw"))
}

// What the page says, with Drop in hand and the mouse on this cup.
pub fn preview_at(tab: BrowserTab, column: Int, row: Int) -> Text {
  tab.click("Drop")
  point(tab, cup_at(column, row))
  wait(300ms)
  hint(tab)
}

// Presses Share, and returns what follows the # in the address that's copied.
pub fn shared_text(tab: BrowserTab) -> Text {
  tab.click("Share")
  wait(200ms)
  address = tab.copied() else panic("an address is copied")
  expect address.starts_with("http") and address.size < 8000
  address.cut('#').1 else panic("it holds a set-up")
}

pub fn keep_as(tab: BrowserTab, name: Str) {
  tab.click("Keep")
  wait(200ms)
  tab.type("Name", name)
  tab.click("Keep it")
}

pub fn rewind(tab: BrowserTab) {
  tab.click("Rewind")
  wait(200ms)
}

pub fn stored_layout(tab: BrowserTab) -> Text? { tab.stored(:local, "layout") }

pub fn stored_drawing(tab: BrowserTab) -> Drawing? { Drawing.read(try stored_layout(tab)) }

// Unless `is_heard` is false, an open page takes this for another tab's change.
pub fn store_layout(tab: BrowserTab, text: Str?, is_heard: Bool = true) {
  tab.store(:local, "layout", text, is_heard: is_heard)
}
