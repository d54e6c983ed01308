// A layout as text: one character for each cup, with a bit for each direction that has an outlet.
import ./rules/grid { Direction, cup_count, neighbor }
import ./rules/layout { Layout, Place }

pub fn encode(layout: Layout) -> Text {
  claim spells(result, layout)

  var text = ""
  for cup, outlets in layout.outlets { text.push('0' + bits_of(cup, outlets)) }
  text
}

spec fn spells(text: Str, layout: Layout) -> Bool {
  text.size == layout.cup_count()
    and every cup, outlets in layout.outlets { text[cup] == '0' + bits_of(cup, outlets) }
}

fn bits_of(cup: Place, outlets: [Place]) -> u8 {
  claim result < 64
  claim every direction: Direction {
    has_bit(result, direction) == is_taken(cup, direction, outlets)
  }

  u8(Direction.all.sum(direction => if is_taken(cup, direction, outlets) {
    bit(direction)
  } else {
    0
  }))
}

fn is_taken(cup: Place, direction: Direction, outlets: [Place]) -> Bool {
  neighbor(cup, direction) is some(next) and outlets.has(next)
}

pub fn decode(text: Str) -> Layout? {
  claim if result is some(layout) { grid.fits_wall(layout) }

  if text.size != cup_count or not text.bytes.all(code => code is '0'..='o') { return none }
  Layout { outlets: List.filled_by(cup_count, cup => outlets_of(cup, text[cup] - '0')) }
}

fn outlets_of(cup: Place, bits: Int) -> List<Place> {
  grid.neighbors_toward(cup, Direction.all.filter(direction => has_bit(bits, direction)))
}

fn bit(direction: Direction) -> Int { 1 << Int(direction) }

fn has_bit(bits: Int, direction: Direction) -> Bool { bits & bit(direction) != 0 }

// A saved layout comes back as it was.
pub proof fn reads_back(layout: Layout) {
  require grid.fits_wall(layout)
  claim decode(encode(layout)) == layout

  prove every cup, outlets in layout.outlets {
    outlets_of(cup, bits_of(cup, outlets)) == outlets
  } by {
    cup_reads_back(cup, outlets)
  }
}

proof fn cup_reads_back(cup: Place, outlets: [Place]) {
  require cup < cup_count and grid.fit_cup(cup, outlets)
  claim outlets_of(cup, bits_of(cup, outlets)) == outlets
}
