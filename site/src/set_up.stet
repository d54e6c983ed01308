// A set-up, and the text that it's kept and shared as.
//
// The text has a digit for each cup's outlets. Then come the numbers, which are each cup's marbles
// and the starting cup: first all of their high digits, and then all of the low ones.
import ./arrangement { Arrangement }
import ./digits { base }
import ./drawing { Drawing }
import ./rules/grid { cup_count }

pub data SetUp { drawing: Drawing, arrangement: Arrangement }

const number_count = cup_count + 1
const no_start = cup_count

pub fn SetUp.to_text(self) -> Text {
  // What's kept or shared comes back as it was.
  claim SetUp.read(result) == self

  // That leaves over 1,800 characters for the rest of an address.
  claim result.size == 6152

  numbers = @arrangement.counts + [@arrangement.start else no_start]
  digits.write(
    @drawing.to_text().bytes.map(code => code - '0')
      + numbers.map(number => u8(number / base))
      + numbers.map(number => u8(number % base))
  )
}

pub fn SetUp.read(text: Str) -> SetUp? {
  values = try digits.read(text)
  if values.size != cup_count + 2 * number_count { return none }

  var outlets = ""
  for value in values[..cup_count] { outlets.push('0' + value) }
  numbers: List<Size> = List.filled_by(
    number_count,
    k => Size(values[cup_count + k]) * base + values[cup_count + number_count + k],
  )

  start = if numbers[cup_count] == no_start { none } else { some(numbers[cup_count]) }
  SetUp {
    drawing: try Drawing.read(outlets),
    arrangement: try Arrangement.checked(numbers[..cup_count], start),
  }
}
