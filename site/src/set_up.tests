import random
import ./report { Report }
import ./world { Controls, World }

// All 4,000 marbles are in one cup, and the last cup is the starting cup.
fn heaped() -> SetUp {
  var counts = List.filled(2048, Size(0))
  counts[1] = 4000
  arrangement = Arrangement.checked(counts, 2047) else panic("there are marbles enough")
  SetUp { drawing: Drawing.of(:rain), arrangement }
}

test "any set-up reads back as it was" (seed: u32, marbles: u16, has_start: Bool) {
  set_time_limit(5m)
  var rng = random.new(seed), outlets = "", counts = List.filled(2048, Size(0))
  for _ in 0..2048 { outlets.push('0' + u8(rng.below(64))) }
  spread = 1 + rng.below(2048)
  for _ in 0..marbles % 4001 { counts[rng.below(spread)] += 1 }
  start: Size? = if has_start { rng.below(2048) } else { none }
  set_up = SetUp {
    drawing: Drawing.read(outlets) else panic("that's a layout"),
    arrangement: Arrangement.checked(counts, start) else panic("there are marbles enough"),
  }

  expect SetUp.read(set_up.to_text()) == set_up
  expect set_up.to_text()[..2048] == opening_for(set_up.drawing)
}

test "the text keeps its form, so that old addresses still open" {
  text = heaped().to_text()
  expect text[..3] == "233" and text[2048..2051] == "0-0" and text[4096..4100] == "V0W0"
  expect text[6145..] == "_2gH4L0" and SetUp.read(text) == heaped()
}

test "a text that's cut short, or has a character changed, lost or added, is refused" {
  set_time_limit(5m)
  text = heaped().to_text()
  for at in [0, 1, 5, 6, 1000, 2048, 3076, 4096, 6145, 6146, 6151] {
    (before, after) = (text[..at], text[at + 1..])
    for other in ["", "1", "z", "%", " ", "é", "0{text[at..=at]}"] {
      expect other == text[at..=at] or SetUp.read("{before}{other}{after}") is none
    }

    expect SetUp.read(before) is none
  }
}

// Anyone can work out the checksum, so this makes texts that have the right one.
fn forged(count_digits: u8, start_digits: (u8, u8)) -> Text {
  highs = [u8(62)] + List.filled(2047, u8(0)) + [start_digits.0]
  lows = [count_digits] + List.filled(2047, u8(0)) + [start_digits.1]
  digits.write(List.filled(2048, u8(63)) + highs + lows)
}

test "a text that asks for too many marbles, or starts off the wall, is refused" {
  expect SetUp.read(forged(32, (31, 63))) is some(most)
    and most.arrangement.counts.sum() == 4000
    and most.arrangement.start == 2047
  expect SetUp.read(forged(33, (31, 63))) is none and SetUp.read(forged(32, (32, 1))) is none
  expect SetUp.read(digits.write(List.filled(each(0, 6145, 6147), u8(0)))) is none
}

test "a cup that's given every marble pours them all out" {
  set_time_limit(5m)
  var world = World(heaped().drawing.layout, 1)
  world.open(heaped().arrangement)
  while not world.machine.is_at_rest() { world.advance(1.0, Controls { is_screw_running: false }) }
  expect Report.of(world).total() == 4000 and world.machine.tally.tips[1] == 2000
}
