test "a cup tips once it has a marble for each outlet, and never if it has no outlets" {
  layout = Layout { outlets: [[1, 2, 3], []] }
  expect [2, 3, 4].map(marbles => layout.tips_with(0, marbles)) == [false, true, true]
  expect not layout.tips_with(1, 0) and not layout.tips_with(1, 9)
}

test "a loop is fine as long as something leads out of it" {
  expect Layout { outlets: [[1, 3], [2], [0]] }.find_stranded() == [false, false, false]
}

test "a closed loop is stranded, and so is a cup that only leads into it" {
  layout = Layout { outlets: [[2], [2, 4], [3], [2]] }
  expect layout.find_stranded() == [true, false, true, true]
}

test "a cup with no outlets is stranded" {
  expect Layout { outlets: [[], [2]] }.find_stranded() == [true, false]
}
