// The notes that tipping cups play. The wall is tuned like a harp, from high at the top to low at
// the floor, in a pentatonic scale so that any notes sound well together.
import ./rules/grid
import ./rules/machine { Tip }

const lowest_hertz = 196.0
const semitones = [0, 2, 4, 7, 9]

// `pan` goes from -1 on the left to 1 on the right.
pub data Note { hertz: F64, pan: F64, volume: F64 }

// One note stands for all the cups that tipped in a moment, and is louder if they were many.
pub fn note_for(tips: [Tip]) -> Note? {
  cup = (try tips.get(tips.size / 2)).cup
  degree = (grid.rows - 1 - grid.row_of(cup)) / 2
  octaves = F64(degree / 5) + F64(semitones[degree % 5]) / 12.0
  Note {
    hertz: lowest_hertz * 2.0.pow(octaves),
    pan: F64(grid.column_of(cup)) / F64(grid.columns - 1) * 2.0 - 1.0,
    volume: min(0.02 + 0.012 * F64(tips.size).sqrt(), 0.07),
  }
}

test "the top left cup is high and on the left, and the bottom right one low and on the right" {
  expect note_for([]) is none
  expect note_for([Tip { cup: 0, cascade: 1 }]).map(note => (note.hertz, note.pan))
    == (1568.0, -1.0)
  expect note_for([Tip { cup: 2047, cascade: 1 }]).map(note => (note.hertz, note.pan))
    == (196.0, 1.0)
}
