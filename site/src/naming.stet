// The names that set-ups may be kept under.
import unicode

const longest_name = 40
const most_kept = 30

pub type Refusal = blank | too_long | too_many

// `name` has been trimmed. One that's already in use takes no more room.
pub fn refusal(name: Str, in_use: [Text]) -> Refusal? {
  if name.is_empty() { return :blank }
  if unicode.grapheme_count(name) > longest_name { return :too_long }
  if in_use.size >= most_kept and not in_use.has(name) { :too_many } else { none }
}

pub fn Refusal.reason(self) -> Text {
  match self {
    :blank => "Give it a name."
    :too_long => "A name can have at most {longest_name} characters."
    :too_many =>
      "You can keep up to {most_kept} set-ups. Delete one under Layouts, or reuse a name."
  }
}

test "a name has 1 to 40 characters, as a reader would count them" {
  letter = each("a", "é", "e\u{301}", "🇮🇸")
  expect refusal("", []) == :blank and refusal(letter, []) is none
  expect refusal(letter.repeat(40), []) is none and refusal(letter.repeat(41), []) == :too_long
}

test "there's room for 30 names, and one of them can always be used again" {
  names = List.filled_by(31, k => "Run {k}")
  expect refusal("New", names[..29]) is none and refusal("New", names[..30]) == :too_many
  expect refusal("Run 7", each(names[..30], names[..])) is none
}
