import random
import ./layout { Layout }

fn fates(preview: Preview, now: Tally) -> List<Fate> {
  List.filled_by(now.load.size, cup => preview.fate(now, cup))
}

fn finished(now: Tally, cup: Place, marbles: Size = 1) -> Preview {
  var preview = Preview(now, cup, marbles)
  while not preview.is_done() { preview.work(10) }
  preview
}

test "the preview stops at a cup that has room" {
  now = Tally(Layout { outlets: [[1, 2], [3, 4], [3, 4], [4, 5]] }, [1, 1, 0, 0])
  expect fates(finished(now, 0), now) == [:tips, :tips, :stays, :stays]
  expect fates(finished(now, 2), now) == [:stays, :stays, :stays, :stays]
}

test "cups that were going to tip already are told apart" {
  now = Tally(Layout { outlets: [[3], [2], [3, 4]] }, [0, 1, 0])
  expect fates(finished(now, 0), now) == [:tips, :tips_anyway, :stays]
}

test "a cup that was going to tip is put down to the marble if that makes it tip again" {
  now = Tally(Layout { outlets: [[1], [2], [3, 4, 5]] }, [0, 1, 2])
  expect fates(finished(now, 0), now) == [:tips, :tips, :tips_anyway]
}

test "a long cascade takes more than one turn of work" {
  now = Tally(Layout { outlets: [[3], [0], [1]] }, [0, 0, 0])
  var preview = Preview(now, 2, 1)
  preview.work(2)
  expect not preview.is_done() and fates(preview, now) == [:stays, :tips, :tips]
  preview.work(2)
  expect preview.is_done() and fates(preview, now) == [:tips, :tips, :tips]
}

test "a preview outlasts a tip, but not another marble" {
  var now = Tally(Layout { outlets: [[1], [2, 3]] }, [1, 0])
  preview = finished(now, 1)
  now.tip(0)
  expect preview.applies_to(now) and fates(preview, now) == [:stays, :tips]
  now.add(0)
  expect not preview.applies_to(now)
}

test "on a wall with no stranded cup, a random order ends, and tips what the preview marked" (
  seed: u32,
) {
  var rng = random.new(seed)
  var layout = Layout {
    outlets: List.filled_by(8, _ => List.filled_by(rng.below(4), _ => rng.below(9))),
  }

  while layout.find_stranded().find(true) is some(cup) { layout.outlets[cup].push(8) }
  now = Tally(layout, List.filled_by(8, _ => rng.below(4)))
  preview = finished(now, rng.below(8), marbles: each(1, 2 + rng.below(19)))

  var later = copy now
  for _ in 0..preview.marbles { later.add(preview.cup) }
  cups = List.filled_by(8, cup => cup)
  while rng.choice(cups.filter(cup => later.can_tip(cup))) is some(cup) { later.tip(cup) }
  for cup in cups {
    expect (preview.fate(now, cup) != :stays) == (later.tips[cup] > 0)
  }
}
