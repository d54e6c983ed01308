// The page asks before a ready-made layout or a kept set-up replaces the builder's own layout.
// share.tests has the same for an address.
import random
import test_tabs { BrowserTab, css, open_blank_tab, open_tab }
import ../drawing { Drawing }
import ../patterns { Pattern }
import ./helpers/controls { choose, keep_as, shared_text, store_layout, stored_layout }
import ./helpers/opening { open_wall }
import ./helpers/pointer { cup_at, drag }
import ./helpers/walls { other_layout, own_layout, sample }

with test_tabs

fn open_own_layout() -> BrowserTab {
  tab = open_blank_tab()
  store_layout(tab, own_layout)
  tab.visit("/")
  tab
}

test "picking a ready-made layout isn't enough to erase the builder's own" {
  tab = open_own_layout()
  choose(tab, "Rain")
  tab.reload()
  expect stored_layout(tab) == own_layout
}

test "a yes replaces the builder's layout, a ready-made one goes unasked, and Undo brings both back" {
  tab = open_own_layout()
  choose(tab, "Rain")
  tab.click("Replace")
  expect stored_layout(tab) == Drawing.of(:rain).to_text()
  choose(tab, "Lakes")
  expect stored_layout(tab) == Drawing.of(:lakes).to_text()
  tab.click("Undo")
  tab.click("Undo")
  expect stored_layout(tab) == Drawing.read(own_layout)?.to_text()
}

type Fiddle = pick(Pattern) | press(Text) | reload

test "no menu item or key changes the builder's layout, if they say no when they're asked" {
  set_time_limit(12m)
  var steps: List<Fiddle> = [:press("ctrl+z"), :press("ctrl+shift+z"), :reload]
  for pattern in Pattern.all { steps.push(:pick(pattern)) }
  for letter in "abcdefghijklmnopqrstuvwxyz".chars { steps.push(:press("{letter}")) }
  var rng = random.new(each(1, 2, 3))
  rng.shuffle(edit steps)

  tab = open_own_layout()
  for step in steps {
    match step {
      :pick(pattern) => { choose(tab, pattern.title) }
      :press(key) => tab.press(key)
      :reload => tab.reload()
    }

    tab.press("escape")
    expect stored_layout(tab) == own_layout
  }
}

test "the question names all that ends the chance to undo" {
  tab = open_tab("/")
  for key in ["l", "k", "shift+i"] { tab.press(key) }
  choose(tab, "Lakes")
  expect tab.has_text(
    css("dialog"),
    "Undo can bring yours back, but not once you've left or reloaded the page, "
      + "or drawn or changed the layout in another tab.",
  )
}

test "opening asks just if the layout is neither ready-made nor kept, and Undo brings it back" {
  set_time_limit(12m)
  tab = open_tab("/")
  other = sample(other_layout)
  tab.store(:local, "set-up/Other", other.to_text())
  store_layout(tab, own_layout)
  choose(tab, "Other")
  tab.click("Cancel")
  expect stored_layout(tab) == own_layout and tab.is_visible("Stop the screw")
  choose(tab, "Other")
  tab.click("Replace")
  expect shared_text(tab) == other.to_text()
  tab.click("Undo")
  expect stored_layout(tab) == Drawing.read(own_layout)?.to_text()

  keep_as(tab, "Mine")
  choose(tab, "Other")
  expect stored_layout(tab) == other.drawing.to_text()
}

test "a ready-made layout asks before it replaces one that's kept, but a set-up doesn't" {
  set_time_limit(12m)
  tab = open_wall(is_screw_running: false, pattern: "Rain")
  keep_as(tab, "Plain")
  tab.click("Link")
  drag(tab, [cup_at(10, 10), cup_at(11, 10)])
  linked = stored_layout(tab)
  expect linked != Drawing.of(:rain).to_text()
  keep_as(tab, "Mine")

  choose(tab, "Lakes")
  expect tab.is_visible("Replace your layout with Lakes?")
  tab.click("Cancel")
  expect stored_layout(tab) == linked

  choose(tab, "Plain")
  expect tab.count(css("dialog")) == 0
  expect stored_layout(tab) == Drawing.of(:rain).to_text()
  tab.click("Undo")
  expect stored_layout(tab) == linked
}
