// A set-up, and the text that it's kept and shared as.
//
// The text has a digit for each cup's outlets. Then come the numbers, which are each cup's marbles
// and the starting cup: first all of their high digits, and then all of the low ones.
import ./arrangement { Arrangement }
import ./digits { base }
import ./drawing { Drawing }
import ./rules/grid { cup_count }

pub data SetUp { drawing: Drawing, arrangement: Arrangement }

const number_count = cup_count + 1
const no_start = cup_count

pub fn SetUp.to_text(self) -> Text {
  // What's kept or shared comes back as it was.
  claim SetUp.read(result) == self

  // That leaves over 1,800 characters for the rest of an address.
  claim result.size == 6152

  outlets = @drawing.to_text()
  numbers: List<Size> = @arrangement.counts + [@arrangement.start else no_start]
  values = outlets.bytes.map(code => code - '0')
    + numbers.map(number => u8(number / base))
    + numbers.map(number => u8(number % base))
  prove outlets_in(values) == outlets
  prove numbers_in(values) == numbers
  digits.write(values)
}

// How the text of each set-up that has this layout begins.
pub fn opening_for(drawing: Drawing) -> Text {
  digits.write(drawing.to_text().bytes.map(code => code - '0')).first_bytes(cup_count)
}

pub fn SetUp.read(text: Str) -> SetUp? {
  // A text that's cut short is never taken for a set-up.
  claim result is none or text.size == 6152

  values = try digits.read(text)
  if values.size != cup_count + 2 * number_count { return none }

  numbers = numbers_in(values)
  start = if numbers[cup_count] == no_start { none } else { some(numbers[cup_count]) }
  SetUp {
    drawing: try Drawing.read(outlets_in(values)),
    arrangement: try Arrangement.checked(numbers[..cup_count], start),
  }
}

fn outlets_in(values: [u8]) -> Text {
  proved require values.size >= cup_count and values.all(value => value < base)
  claim never panics
  claim result.size == cup_count and every cup in 0..cup_count { result[cup] == '0' + values[cup] }

  var outlets = ""
  for value in values[..cup_count] { outlets.push('0' + value) }
  outlets
}

fn numbers_in(values: [u8]) -> List<Size> {
  proved require values.size == cup_count + 2 * number_count
  claim never panics
  claim result.size == number_count and every k, number in result {
    number == values[cup_count + k] * base + values[cup_count + number_count + k]
  }

  List.filled_by(
    number_count,
    k => Size(values[cup_count + k]) * base + values[cup_count + number_count + k],
  )
}
