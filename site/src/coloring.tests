// Whenever the tracks are colored, a key has to say what each color means.
import test_tabs { css }
import ./looking { open_phone }

with test_tabs

test "with Link in hand a key names the six directions, and with Drop there's none" {
  set_time_limit(12m)
  tab = open_phone()
  tab.tap("Link")
  expect tab.texts(css(".key li"))
    == ["Up left", "Up right", "Left", "Right", "Down left", "Down right"]
  tab.tap("Drop")
  expect tab.count(css(".key")) == 0
}
