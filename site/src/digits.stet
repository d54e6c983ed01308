// Numbers below 64 as characters that an address can hold, with a checksum after them.
import crc

pub const base = 64
pub const checksum_size = 6

pub fn write(values: [u8]) -> Text {
  proved require values.all(value => value < base)
  claim result.size == values.size + checksum_size and read(result) == values

  checked = values + checksum(values)
  var text = ""
  for value in checked { text.push(digit(value)) }
  prove text.bytes.map(code => value_of(code)) == checked
  text
}

// Returns none unless every character is a digit, and the checksum is right.
pub fn read(text: [u8]) -> List<u8>? {
  claim if result is some(values) {
    values.size == text.size - checksum_size and values.all(value => value < base)
  }

  if text.size < checksum_size or text.any(code => value_of(code) == base) { return none }
  found = text.map(code => value_of(code))
  end = text.size - checksum_size
  if found[end..] == checksum(found[..end]) { found[..end] } else { none }
}

// The low bits come first. So the text ends in 0 to 3, and not in a sign that a mail program might
// leave off a link.
fn checksum(values: [u8]) -> List<u8> {
  sum = crc.crc32(0, values)
  [sum, sum >> 6, sum >> 12, sum >> 18, sum >> 24, sum >> 30].map(bits => u8(bits % base))
}

fn digit(value: u8) -> u8 {
  match value {
    0..=9 => '0' + value
    10..=35 => 'A' + (value - 10)
    36..=61 => 'a' + (value - 36)
    62 => '-'
    else => '_'
  }
}

// This is `base` for a character that isn't a digit.
fn value_of(code: u8) -> u8 {
  match code {
    '0'..='9' => code - '0'
    'A'..='Z' => code - 'A' + 10
    'a'..='z' => code - 'a' + 36
    '-' => 62
    '_' => 63
    else => base
  }
}
