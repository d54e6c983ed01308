// The rack's marbles are seen on the floor or the shelves, however many there are.
import test_tabs { wait }
import ./looking {
  color, color_by_cup, count, counts_at_rest, is_blue_glass, is_brass, look, open_wall,
}

test "when nearly every marble reaches the floor at once, they're seen on the shelves"
    with test_tabs {
  set_time_limit(12m)
  tab = open_wall(is_screw_running: false, pattern: "Rain")
  for label in ["Layouts", "Ocean", "Top up"] { tab.click(label) }
  expect counts_at_rest(tab).0 == 3852
  tab.click("Undo")
  wait(8s)
  look(tab)
  expect count(tab, "marbles") == 4000 and (count(tab, "in the rack") else 0) > 3000

  // That's enough to fill the ten shelves below the floor.
  for shelf in 1..=10 {
    expect (
      shelf,
      [20.0, 20.1, 20.2, 40.0].any(x => is_blue_glass(color(tab, x, 29.2 + F64(shelf) * 0.3))),
    ) == (shelf, true)
  }

  // Once the last cups have stopped rocking, the bottom of each one shows.
  wait(3s)
  look(tab)
  hidden = List
    .filled_by(3 * 64, k => 29 * 64 + k)
    .filter(cup => not is_brass(color_by_cup(tab, cup, 0, 0.31)))
  expect hidden == []
}
