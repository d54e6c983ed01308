// Keeping set-ups under names. Tests that don't watch the wall go without a GPU.
import test_tabs { BrowserTab, becomes_true, css, open_tab, wait }
import ../drawing { Drawing }
import ./helpers/controls {
  choose, count, counts_at_rest, keep_as, preview_at, shared_text, store_layout, stored_layout,
}
import ./helpers/opening { open_firebreak, open_page }
import ./helpers/walls { both_chutes, every_outlet, own_layout, sample }

with test_tabs

fn listed(tab: BrowserTab) -> List<Text> {
  tab.click("Layouts")
  names = tab.texts(css(".kept > :first-child"))
  tab.press("escape")
  names
}

fn kept(tab: BrowserTab, name: Str) -> Text? { tab.stored(:local, "set-up/{name}") }

test "a kept set-up outlasts a reload, is listed in a second tab, and opens as it was" {
  set_time_limit(12m)
  tab = open_firebreak()
  keep_as(tab, " Firebreak ")
  choose(tab, "Ocean")
  tab.reload()
  wait(300ms)
  second = open_tab("/")
  expect listed(second) == ["Firebreak"]
  second.close()

  choose(tab, "Firebreak")
  expect counts_at_rest(tab) == (1764, 2188, 48) and tab.is_visible("Start the screw")
  expect stored_layout(tab) == Drawing.of(:rain).to_text()
  expect preview_at(tab, 30, 0) == "One more marble here tips 16 cups."
}

test "a wall whose cups hold all 4,000 marbles comes back with as many in each" {
  set_time_limit(12m)
  tab = open_page()
  store_layout(tab, every_outlet)
  tab.reload()
  tab.type("Marbles a minute", "480")
  tab.click("3×")
  expect becomes_true(2m, () => count(tab, "in cups") == 4000)
  keep_as(tab, "Full")
  before = shared_text(tab)
  for label in ["Stop the screw", "Empty all"] { tab.click(label) }
  expect counts_at_rest(tab) == (0, 4000, 0)
  choose(tab, "Full")
  expect counts_at_rest(tab) == (4000, 0, 0) and shared_text(tab) == before
}

test "replacing or deleting a kept set-up asks first" {
  set_time_limit(12m)
  tab = open_tab("/")
  keep_as(tab, "Firebreak")
  first = kept(tab, "Firebreak")
  choose(tab, "Rain")
  keep_as(tab, "Firebreak")
  expect tab.is_visible("Replace “Firebreak”?")
  tab.click(css("dialog.confirm button", text: "Cancel"))
  expect kept(tab, "Firebreak") == first
  for label in ["Keep it", "Replace"] { tab.click(label) }
  expect kept(tab, "Firebreak") != first and kept(tab, "Firebreak") == shared_text(tab)

  choose(tab, "Delete Firebreak")
  tab.click("Cancel")
  expect listed(tab) == ["Firebreak"]
  choose(tab, "Delete Firebreak")
  tab.click("Delete")
  expect listed(tab).is_empty()
}

// Returns why the name was refused.
fn refusal_of(tab: BrowserTab, name: Str) -> Text {
  before = tab.stored_keys(:local)
  keep_as(tab, name)
  reason = tab.texts(css("dialog [role=alert]")).join(" ")
  tab.click("Cancel")
  expect tab.stored_keys(:local) == before
  reason
}

test "a blank name, a long one, a 31st and a full device are each refused with the reason" {
  set_time_limit(12m)
  tab = open_tab("/")
  expect refusal_of(tab, " \u{a0} ") == "Give it a name."
  expect refusal_of(tab, "a".repeat(41)) == "A name can have at most 40 characters."
  tab.set_storage_full(true)
  expect refusal_of(tab, "Run").contains("storage is full") and listed(tab).is_empty()
  tab.set_storage_full(false)

  text = sample(both_chutes).to_text()
  for k in 10..39 { tab.store(:local, "set-up/Run {k}", text) }
  keep_as(tab, " {"a".repeat(40)} ")
  expect listed(tab).size == 30 and listed(tab)[0] == "a".repeat(40)
  expect refusal_of(tab, "One more").starts_with("You can keep up to 30 set-ups.")
  keep_as(tab, "Run 10")
  tab.click("Replace")
  expect kept(tab, "Run 10") == shared_text(tab)
}

test "tabs that keep set-ups at the same time lose none, though one hasn't heard of another's" {
  set_time_limit(12m)
  tabs = [open_tab("/"), open_tab("/"), open_tab("/")]
  for k, name in ["Ash", "Birch", "Ash"] {
    tabs[k].click("Keep")
    wait(200ms)
    tabs[k].type("Name", name)
  }

  tabs[1].store(:local, "set-up/Cedar", sample(both_chutes).to_text(), is_heard: false)
  for tab in tabs { tab.click("Keep it") }
  expect tabs[2].is_visible("Replace “Ash”?") and listed(tabs[1]) == ["Ash", "Birch", "Cedar"]

  // A yes is only good for the set-up that was asked about.
  newer = sample(own_layout).to_text()
  tabs[0].store(:local, "set-up/Ash", newer)
  tabs[2].click("Replace")
  expect tabs[2].is_visible("Replace “Ash”?") and kept(tabs[2], "Ash") == newer

  // A menu that's open follows the other tabs.
  tabs[0].click("Layouts")
  choose(tabs[1], "Delete Birch")
  tabs[1].click("Delete")
  expect tabs[0].texts(css(".kept > :first-child")) == ["Ash", "Cedar"]
}

test "a kept set-up that's damaged changes nothing, protects no layout, and can be deleted" {
  set_time_limit(12m)
  tab = open_tab("/")
  store_layout(tab, own_layout)
  tab.store(:local, "set-up/Mine", sample(own_layout).to_text()[..6000])
  tab.store(:local, "set-up/Other", sample(both_chutes).to_text())
  before = shared_text(tab)
  choose(tab, "Mine")
  expect tab.has_text(css(".toast"), "“Mine” is damaged") and shared_text(tab) == before
  choose(tab, "Other")
  tab.click("Cancel")
  choose(tab, "Delete Mine")
  tab.click("Delete")
  expect listed(tab) == ["Other"]
}
