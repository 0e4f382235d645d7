// What makes two numbers the same identifier, and what order identifiers are in.
import ./entries { Entry, max_digits, max_entry_zeros }
import ./grouping { Grouping }
import ./number { Number }

// 007 and 7 are different identifiers, but 7 and 7.0 are the same, unless one has its `spelling`.
// `line` is where it first appears.
pub data Identifier { value: Number, zeros: Int, line: Int, spelling: Box<Text>? = none }

pub Identifier is Shown {
  fn text(self) -> Text {
    if @spelling is some(text) { return text }
    value = @value.to_digits()
    "{if value.negative { "-" } else { "" }}{"0".repeat(@zeros)}{value.with_sign(false)}"
  }
}

pub fn Identifier.is_same(self, other: Identifier) -> Bool {
  @value == other.value and @zeros == other.zeros and @spelling == other.spelling
}

pub fn Identifier.is_before(self, other: Identifier) -> Bool {
  if @value != other.value { return @value.is_below(other.value) }
  (@zeros, @line) < (other.zeros, other.line)
}

pub fn Identifier.of(entry: Entry) -> Identifier {
  Identifier { value: Number.from_whole(entry.value()), zeros: entry.zeros(), line: entry.line }
}

// The text was read as a number once, so any commas in it were allowed.
pub fn Identifier.spelled(take text: List<u8>, line: Int) -> Identifier {
  value = Grouping.thousands.parse(text) else panic("only a number's spelling is kept")
  zeros = leading_zeros(text)
  Identifier { value, zeros, line, spelling: Box.of(text.into_text() else panic("it's ASCII")) }
}

// Returns none unless it's a whole number that an entry has room for.
pub inline fn Identifier.to_entry(self) -> Entry? {
  claim if result is some(entry) {
    @value.value().is_whole(entry.value()) and entry.zeros() == @zeros and entry.line == @line
  }

  if @zeros > max_entry_zeros {
    none
  } else {
    Entry(try @value.to_whole(max_digits), @zeros, @line)
  }
}

// Counts the zeros that pad a number's text. The one in 0 or 0.5 doesn't.
pub inline fn leading_zeros(text: [u8]) -> Int {
  start = Int(text.first() is some('-' | '+'))
  var at = start
  while at + 1 < text.size and text[at] == '0' and text[at + 1].is_digit() { at += 1 }
  at - start
}

// A plain integer is just digits, after a minus if it's below zero. That's how an entry is shown,
// so an entry loses nothing of such a text.
pub inline fn is_plain_integer(text: [u8]) -> Bool {
  digits = text.strip_prefix("-") else return text.all(byte => byte.is_digit())
  digits.all(byte => byte.is_digit()) and digits.any(byte => byte != '0')
}
