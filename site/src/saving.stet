// A layout as text: one character for each cup, with a bit for each direction that has an outlet.
import ./rules/grid { Direction, cup_count, neighbor }
import ./rules/layout { Layout, Place }

pub fn encode(layout: Layout) -> Text {
  var text = ""
  for cup, outlets in layout.outlets {
    taken = Direction.all.filter(
      direction => neighbor(cup, direction) is some(next) and outlets.has(next)
    )
    text.push('0' + u8(taken.sum(bit)))
  }

  text
}

pub fn decode(text: Str) -> Layout? {
  claim if result is some(layout) { grid.fits_wall(layout) }

  if text.size != cup_count or not text.bytes.all(code => code is '0'..='o') { return none }
  Layout { outlets: List.filled_by(cup_count, cup => outlets_of(cup, text[cup] - '0')) }
}

fn outlets_of(cup: Place, bits: Int) -> List<Place> {
  grid.neighbors_toward(cup, Direction.all.filter(direction => bits & bit(direction) != 0))
}

fn bit(direction: Direction) -> Int { 1 << Int(direction) }
