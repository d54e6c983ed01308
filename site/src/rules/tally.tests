test "a tip sends one marble down each outlet, and the floor's leave the count" {
  var tally = Tally(Layout { outlets: [[1, 2, 3], [3], [3, 4]] }, [2, 0, 0])
  expect not tally.can_tip(0)
  tally.add(0)
  tally.tip(0)
  expect tally.load == [0, 1, 1] and tally.tips == [1, 0, 0]
  expect tally.can_tip(1) and not tally.can_tip(2)
}
