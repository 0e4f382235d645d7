// Decimal numbers of any length. Everything here takes time in proportion to the digits that were
// written, whatever the exponent is.
part proofs/digits

import ./exact { Value, shortest }
import ./notation { digits_in, end_of_digits, written }

pub type Digit = u8 where it <= 9

// The value is 0.DIGITS times 10^point. Each value has just one form, so `==` compares values.
pub data Digits { negative: Bool, digits: List<Digit>, point: Int }
  where if digits.size == 0 {
    not negative and point == 0
  } else {
    digits[0] != 0 and digits[digits.size - 1] != 0
  }

// The whole number that some digits spell.
pub spec fn spelled(digits: [Digit]) -> Int {
  claim 0 <= result < pow10(digits.size)
  claim digits.size == 0 or digits[0] == 0 or result >= pow10(digits.size - 1)

  last = digits.last() else return 0
  10 * spelled(digits[..digits.size - 1]) + last
}

pub spec fn Digits.value(self) -> Value {
  claim @digits.size == 0 or result.has_digits(@digits.size)

  Value { negative: @negative, digits: spelled(@digits), exponent: @point - @digits.size }
}

// An exponent has at most 18 digits, so that adding a count of digits to it fits in an Int.
const max_exponent = 999_999_999_999_999_999

// A number that would need more zeros than this beside its digits is printed with an exponent.
const max_printed_zeros = 24

// Returns 0.DIGITS times 10^point, where the digits may begin or end with zeros.
pub fn Digits.new(negative: Bool, take digits: List<Digit>, point: Int) -> Digits {
  spec value = shortest(negative, spelled(old digits), point - (old digits).size)
  claim result.value() == value

  first = digits.find_where(digit => digit != 0) else {
    proof zeros_spell_nothing(digits, digits.size)
    return Digits { negative: false, digits: [], point: 0 }
  }

  proof zeros_spell_nothing(digits, first)
  digits.remove_range(0, first)
  while digits.last() == 0 {
    invariant digits.size > 0 and digits[0] != 0
    invariant shortest(negative, spelled(digits), point - first - digits.size) == value

    _ = digits.pop()
  }

  Digits { negative, digits, point: point - first }
}

// Reads text such as 12, -0.50, .5 or +1.5E-7, or returns none if it isn't a number.
pub fn Digits.parse(text: [u8]) -> Digits? {
  claim if result is some(number) { written(text) == number.value() } else { written(text) is none }

  negative = text.first() == '-'
  unsigned = if negative or text.first() == '+' { text[1..] } else { text }
  if unsigned.first() is not some('0'..='9' | '.') { return none }  // This makes words cheap.

  (mantissa, exponent_text) = unsigned.cut_in(ascii_set("eE"))
  point = mantissa.find_or_end('.')
  spec start = text.size - unsigned.size
  prove every i in start..start + mantissa.size { text[i] == mantissa[i - start] }
  proof read_in_parts(text, start, start + point, start + mantissa.size)

  exponent = if exponent_text is some(rest) { try rest.to_int() } else { 0 }
  if not (-max_exponent <= exponent <= max_exponent) { return none }

  var digits = List<Digit>()
  digits.reserve(mantissa.size)
  for at, byte in mantissa {
    invariant spelled(digits) == digits_in(text, start, start + at)
    invariant digits.size == at - Int(point < at)

    if at != point { digits.push(try Digit.of(Int(byte) - '0')) }
  }

  if digits.is_empty() { return none }
  Digits(negative, digits, point + exponent)
}

pub fn Digits.is_zero(self) -> Bool { @digits.is_empty() }

pub fn Digits.with_sign(self, negative: Bool) -> Digits { Digits(negative, @digits, @point) }

pub fn Digits.is_below(self, other: Digits) -> Bool {
  claim result == @value().is_below(other.value())

  if @negative != other.negative { return @negative }
  if @negative { other.is_nearer_zero(self) } else { @is_nearer_zero(other) }
}

fn Digits.is_nearer_zero(self, other: Digits) -> Bool {
  claim result == @value().is_nearer_zero(other.value()) by {
    if not @is_zero() and not other.is_zero() {
      length = max(@digits.size, other.digits.size)
      exact.compare_by_point(@value(), @digits.size, other.value(), other.digits.size, length)
      lists_compare_as_numbers(@digits, other.digits, length)
    }
  }

  if @is_zero() or other.is_zero() { return not other.is_zero() }
  if @point != other.point { @point < other.point } else { @digits < other.digits }
}

// Keeps the first `count` digits, and so rounds toward zero.
pub fn Digits.truncated(self, count: Size) -> Digits {
  Digits(@negative, @digits.first_items(count), @point)
}

// Keeps the first `count` digits, and rounds away from zero if there were more.
pub fn Digits.raised(self, count: Size) -> Digits {
  if count >= @digits.size { return self }
  last = @digits[..count].find_last_where(digit => digit != 9)
    else return Digits(@negative, [1], @point + 1)

  var kept = copy @digits[..last + 1]
  kept[last] += 1
  Digits(@negative, kept, @point)
}

// Rounds to `places` digits after the point. A half goes away from zero, as in SQL.
pub fn Digits.rounded(self, places: Size) -> Digits {
  count = @point + places
  if count >= @digits.size { return self }
  if count < 0 { return @truncated(0) }
  if @digits[count] >= 5 { @raised(count) } else { @truncated(count) }
}

pub Digits is Shown {
  fn text(self) -> Text {
    if @is_zero() { return "0" }
    sign = if @negative { "-" } else { "" }
    if @point < -max_printed_zeros or @point > @digits.size + max_printed_zeros {
      "{sign}{spell(@digits, 1)}e{@point - 1}"
    } else if @point <= 0 {
      "{sign}0.{"0".repeat(-@point)}{spell(@digits, @digits.size)}"
    } else {
      "{sign}{spell(@digits, @point)}"
    }
  }
}

// Writes the digits with `whole` of them before the point, adding zeros if there are too few.
fn spell(digits: [Digit], whole: Int) -> Text {
  var text = ""
  for at, digit in digits {
    if at == whole { text.push('.') }
    text.push('0' + digit)
  }

  for _ in digits.size..whole { text.push('0') }
  text
}
