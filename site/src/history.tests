// Each new value is the next number.
fn draw(edit history: History<Int>, edit present: Int, from: Int, to: Int) {
  for number in from..=to { history.change(edit present, it => it = number) }
}

fn undo_all(edit history: History<Int>, edit present: Int) -> List<Int> {
  var seen = List<Int>()
  while history.undo(edit present) { seen.push(present) }
  seen
}

test "Undo goes through the last 100 steps and then the pinned ones, and Redo comes back" {
  var history = History<Int>.new(), present = 0
  for (from, to) in [(1, 5), (6, 150), (151, 400)] {
    history.pin_present()
    draw(edit history, edit present, from, to)
  }

  expect undo_all(edit history, edit present) == List.filled_by(100, k => 399 - k) + [150, 5, 0]
  for _ in 0..103 { expect history.redo(edit present) }
  expect present == 400 and not history.can_redo()
}

test "a change drops what could be redone, but for the pinned versions, which come after the rest" {
  var history = History<Int>.new(), present = 0
  for from in [1, 3, 5] {
    draw(edit history, edit present, from, from + 1)
    history.pin_present()
  }

  for _ in 0..5 { expect history.undo(edit present) }
  draw(edit history, edit present, 7, 7)
  expect not history.can_redo() and undo_all(edit history, edit present) == [1, 0, 6, 4, 2]
}

test "a change that changes nothing is no step, and leaves Redo alone" {
  var history = History<Int>.new(), present = 0
  draw(edit history, edit present, 1, 1)
  expect history.undo(edit present)
  draw(edit history, edit present, 0, 0)
  expect history.can_redo() and not history.can_undo()
}

type Step = draw(u8) | pin | undo(u8) | redo(u8)

test "however it's used, it holds each pinned version, and at most 100 others" (steps: List<Step>) {
  var history = History<Int>.new(), present = 0, latest = 0, pinned = Set<Int>()
  for step in steps {
    match step {
      :draw(count) => {
        draw(edit history, edit present, latest + 1, latest + count)
        latest += count
      }
      :pin => {
        history.pin_present()
        pinned.add(present)
      }
      :undo(count) => for _ in 0..count { _ = history.undo(edit present) }
      :redo(count) => for _ in 0..count { _ = history.redo(edit present) }
    }
  }

  draw(edit history, edit present, latest + 1, latest + 1)
  seen = undo_all(edit history, edit present)
  expect seen.count(value => pinned.has(value)) == pinned.size and seen.size <= pinned.size + 100
}
