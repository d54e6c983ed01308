// The first run in README.md has to work just as it's shown.
import test_tabs
import ./helpers/controls { count, counts_at_rest, preview_at, rewind, shared_text }
import ./helpers/opening { open_topped_up_rain }
import ./helpers/pointer { drop_in }

with test_tabs

test "README.md's first run goes just as it says" {
  set_time_limit(12m)
  tab = open_topped_up_rain()
  expect preview_at(tab, 30, 0) == "One more marble here tips 528 cups."
  drop_in(tab, 30, 0)
  expect counts_at_rest(tab) == (1953, 1999, 48) and count(tab, "largest cascade") == 528
  rewind(tab)
  expect counts_at_rest(tab) == (2016, 1936, 48)
  text = shared_text(tab)
  expect text.size == 6152 and text.ends_with("ykLel1")
}
