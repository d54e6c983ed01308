import ./patterns { Pattern }
import ./tests/helpers/journey_model { has_eddy }
import ./tests/helpers/walls { combed_at_random, combed_up, cup_number, snake, wall_where }

fn marked_cups(layout: Layout) -> List<Int> {
  eddy = find(layout) else return []
  List.filled_by(2048, cup => cup).filter(cup => eddy.cups[cup])
}

test "no ready-made layout has an eddy" { expect find(each(Pattern.all).layout()) is none }

test "a stroke against the flow makes an eddy on Switchbacks, but not on Whirlpools" {
  expect find(combed_up(:switchbacks, 24, 18).layout) is not none
  expect find(combed_up(:whirlpools, 24, 8).layout) is none
}

test "the cups where marbles circle are marked, and not those that feed or drain them" {
  marked = marked_cups(combed_up(:switchbacks, 26, 18).layout)
  expect marked.has(cup_number(28, 17)) and marked.all(cup => 8 <= cup / 64 < 26)
}

test "an eddy is found and marked however long its journeys are" {
  // Both walls drive marbles up to the top left.
  marked = marked_cups(each(wall_where((_, way) => way != :down_right), snake()))
  expect marked.has(1) and marked.all(cup => cup / 64 < 8)
}

test "of two eddies, the worse is marked" {
  // Each side drives marbles up to its own corner, from as far down as it has lifts. Plain chutes
  // keep the two apart.
  worse_is_left = each(false, true)
  layout = wall_where((cup, way) => {
    is_left = cup % 64 < 32
    last_row = if is_left == worse_is_left { 20 } else { 12 }
    if cup / 64 > last_row or cup % 64 is 30..=33 { return way.down > 0 }
    way != (if is_left { :down_right } else { :down_left })
  })

  marked = marked_cups(layout)
  expect not marked.is_empty() and marked.all(cup => (cup % 64 < 32) == worse_is_left)
}

test "a layout that's flagged has no eddy" {
  var layout = combed_up(:switchbacks, 26, 18).layout
  layout.outlets[cup_number(60, 2)] = []
  expect find(layout) is none
}

test "as the ways to the floor are closed one by one, the eddy comes when the model says" {
  set_time_limit(5m)
  var answers = List<Bool>()
  for open in 27..34 {
    layout = wall_where((cup, way) => way.down <= 0 or cup < 31 * 64 + open)
    expected = has_eddy(layout) else continue
    expect (open, find(layout) is not none) == (open, expected)
    answers.push(expected)
  }

  expect answers.has(true) and answers.has(false)
}

test "on any combed wall, there are marks just when the model finds an eddy" (seed: u32) {
  set_time_limit(5m)
  layout = combed_at_random(seed).layout
  expected = has_eddy(layout) else return
  expect marked_cups(layout).is_empty() != expected
}
