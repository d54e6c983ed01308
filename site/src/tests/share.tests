// Sharing a set-up, and visiting its address. Tests that don't watch the wall go without a GPU.
import test_tabs { BrowserTab, css, open_blank_tab, wait }
import ../drawing { Drawing }
import ./helpers/controls { count, counts_at_rest, shared_text, store_layout, stored_layout }
import ./helpers/opening { open_page, open_wall }
import ./helpers/pixels { is_marked, look }
import ./helpers/pointer { drag, drop_in, near_cup }
import ./helpers/walls { both_chutes, other_layout, own_layout, sample, stranding, with_eddy }

with test_tabs

test "an address carries a cascade on in another browser, and opens only once" {
  set_time_limit(12m)
  tab = open_wall(is_screw_running: false)
  tab.click("Top up")
  _ = counts_at_rest(tab)
  drop_in(tab, 30, 8)
  wait(5s)
  text = shared_text(tab)
  tab.click("3×")
  expect counts_at_rest(tab).0 == 2551
  tab.close()

  visitor = open_page(address: "/#{text}", browser: "visitor")
  look(visitor)
  expect is_marked(visitor, 30, 8) and count(visitor, "rolling") != 0
  expect visitor.is_visible("Start the screw") and visitor.is_disabled("Rewind")
  visitor.click("3×")
  expect counts_at_rest(visitor).0 == 2551

  visitor.click("Cut")
  drag(visitor, [near_cup(20, 30, 0.4, 0.3), near_cup(20, 30, 0.6, 0.3)])
  with_cut = stored_layout(visitor)
  visitor.reload()
  wait(300ms)
  look(visitor)
  expect with_cut != Drawing.of(:terraces).to_text() and stored_layout(visitor) == with_cut
  expect visitor.count(css("dialog")) == 0 and not is_marked(visitor, 30, 8)
}

// The address is either the tab's first, or pasted in once the page is open.
fn visit_over(layout: Str, text: Str) -> BrowserTab {
  tab = open_blank_tab()
  store_layout(tab, layout)
  if each(false, true) { tab.visit("/") }
  tab.visit("/#{text}")
  wait(200ms)
  tab
}

test "an address that's cut short or damaged is refused, and changes nothing" {
  set_time_limit(12m)
  text = sample(both_chutes).to_text()
  (before, after) = (text[..3000], text[3001..])
  tab = visit_over(
    own_layout,
    each(text[..text.size - 10], "{before}1{after}", "{before}%{after}", "2"),
  )
  expect tab.has_text(css(".toast"), "That address is cut short or damaged")
  expect stored_layout(tab) == own_layout and tab.count(css("dialog")) == 0
  expect tab.is_visible("Stop the screw") and tab.is_disabled("Undo")
}

test "an address asks before it replaces the visitor's layout, and Undo brings that back" {
  set_time_limit(12m)
  shared = sample(both_chutes)
  tab = visit_over(own_layout, shared.to_text())
  expect tab.is_visible("Replace your layout with the shared set-up?")
  tab.click("Cancel")
  expect tab.is_visible("Stop the screw")
  tab.reload()
  expect stored_layout(tab) == own_layout and tab.count(css("dialog")) == 0

  tab.visit("/#{shared.to_text()}")
  wait(200ms)
  tab.click("Replace")
  expect shared_text(tab) == shared.to_text() and tab.is_visible("Start the screw")
  expect stored_layout(tab) == shared.drawing.to_text()
  tab.click("Undo")
  expect stored_layout(tab) == Drawing.read(own_layout)?.to_text()
}

test "an address that's visited while the question is up takes the earlier one's place" {
  set_time_limit(12m)
  tab = visit_over(own_layout, sample(both_chutes).to_text())
  later = sample(other_layout).to_text()
  tab.visit("/#{later}")
  wait(200ms)
  tab.click("Replace")
  expect tab.count(css("dialog")) == 0 and shared_text(tab) == later
}

test "an address doesn't ask if the layout is ready-made, or is the one that it holds" {
  set_time_limit(12m)
  shared = sample(own_layout)
  tab = visit_over(each(own_layout, Drawing.of(:lakes).to_text()), shared.to_text())
  expect tab.address() == "/" and shared_text(tab) == shared.to_text()
}

test "a set-up opens over red cups, and its own are flagged at once" {
  set_time_limit(12m)
  tab = open_page(address: "/#{sample(stranding(2, both_chutes)).to_text()}")
  expect tab.is_visible("2 cups have no way down to the floor.")
  expect counts_at_rest(tab) == (2047, 1905, 48)

  tab.visit("/#{sample(with_eddy).to_text()}")
  wait(200ms)
  tab.click("Replace")
  wait(100ms)
  expect tab.count(css(".notice")) == 1 and tab.has_text(css(".notice"), "Marbles will circle")
}
