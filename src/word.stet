// The single-word path, for a number of up to 19 significant digits and a modest exponent. It
// allocates nothing, and its answers are exact.
part proofs/word

import ./binary { Binary, fives_suffice }
import ./digits { Digits }
import ./exact { Value, is_quotient, pow5, shortest }
import ./floats { Float, Format }
import ./natural { Natural, powers_of_five, powers_of_ten, word_digits, word_fives }
import ./notation { digits_in, end_of_digits, written }

type Exponent = i8 where -word_fives <= it <= word_fives
type DigitCount = u8 where it <= word_digits

// The value is digits * 10^exponent, and `count` says how many digits there are. They don't end in
// 0, and zero has only default fields, so `==` compares values.
pub type Word {
  pub readonly digits: u64 = 0,
  pub readonly count: DigitCount = 0,
  pub readonly exponent: Exponent = 0,
  pub readonly negative: Bool = false,
}
  claim if @digits == 0 {
    @count == 0 and @exponent == 0 and not @negative
  } else {
    @count >= 1 and pow10(@count - 1) <= @digits < pow10(@count) and @digits % 10 != 0
  }

pub spec fn Word.value(self) -> Value {
  Value { negative: @negative, digits: @digits, exponent: @exponent }
}

// Returns digits * 10^exponent, or none if the exponent is out of reach.
inline fn Word.of(negative: Bool, digits: u64, exponent: Int) -> Word? {
  claim if result is some(word) { word.value() == shortest(negative, digits, exponent) }

  if digits == 0 { return Word {} }
  var trimmed = digits, raised = exponent
  while trimmed % 10 == 0 {
    trimmed /= 10
    raised += 1
  }

  Word {
    negative,
    digits: trimmed,
    count: count_digits(trimmed),
    exponent: try Exponent.of(raised),
  }
}

inline fn count_digits(digits: u64) -> DigitCount {
  proved require digits > 0
  claim result >= 1 and pow10(result - 1) <= digits < pow10(result)

  estimate = (digits.bit_width() * 1233) >> 12  // 1233 / 4096 is just below log10(2).
  u8(estimate + Int(digits >= powers_of_ten[estimate]))
}

// Returns none for text that's too long for this path, as well as for text that isn't a number.
pub inline fn Word.parse(text: [u8]) -> Word? {
  claim if result is some(word) { written(text) == word.value() }

  first = try text.first()
  start = Int((first == '-') | (first == '+'))
  var digits = u64(0), exponent = 0
  var at = read_digits(text, start, edit digits, proof_only(start))
  spec point = at
  var count = at - start
  if text.get(at) == '.' {
    end = read_digits(text, at + 1, edit digits, proof_only(start))
    exponent = at + 1 - end
    count -= exponent
    at = end
  }

  if count == 0 { return none }
  if count > word_digits and at - text.skip(start, ascii_set("0.")) > word_digits { return none }
  proof nothing_wrapped(
    text,
    start,
    point,
    at,
    if count > word_digits { text.skip(start, ascii_set("0.")) } else { start },
  )
  if at < text.size {
    if text[at].lower_ascii() != 'e' { return none }
    exponent += try i8.of(try text[at + 1..].to_int())
  }

  Word.of(first == '-', digits, exponent)
}

// Appends a run of digits to `number`, and returns where it ends. The number wraps if there are too
// many, which the caller tells by counting them.
inline fn read_digits(text: [u8], start: Size, edit number: u64, first: ProofOnly<Int>) -> Size {
  proved require 0 <= first <= start <= text.size
    and number == digits_in(text, first, start) % (1 << 64)
  claim result == end_of_digits(text, start)
    and number == digits_in(text, first, result) % (1 << 64)

  var at = start
  while at + 8 <= text.size and eight_digits(text.load_le64(at)) is some(group) {
    invariant number == digits_in(text, first, at) % (1 << 64)

    proof eight_more(text, first, at)
    number = (number *% 100_000_000) +% group
    at += 8
  }

  while at < text.size and text[at].is_digit() {
    number = (number *% 10) +% u64(text[at] - '0')
    at += 1
  }

  at
}

// Returns the number that eight bytes spell, the first in the lowest, or none unless all are
// digits.
inline fn eight_digits(bytes: u64) -> u64? {
  claim if result is not none {
    every k in 0..8 { '0' <= byte_of(bytes, k) <= '9' }
  } by bits

  claim if result is some(group) { group == spelled_by(bytes) } by bits

  ones = bytes ^ 0x3030_3030_3030_3030
  if (((ones +% 0x7676_7676_7676_7676) | ones) & 0x8080_8080_8080_8080) != 0 { return none }
  twos = ((ones *% 10) +% (ones >> 8)) & 0x00ff_00ff_00ff_00ff
  fours = ((twos *% 100) +% (twos >> 16)) & 0x0000_ffff_0000_ffff
  ((fours *% 10_000) +% (fours >> 32)) & 0xffff_ffff
}

// Returns none if the number doesn't fit.
pub fn Word.from_digits(number: Digits) -> Word? {
  claim if result is some(word) { word.value() == number.value() }

  if number.digits.size > word_digits { return none }
  Word.of(number.negative, natural.to_word(number.digits), number.point - number.digits.size)
}

pub fn Word.to_digits(self) -> Digits {
  decimal = Natural(@digits).into_digits()
  point = decimal.size + @exponent
  Digits(@negative, decimal, point)
}

pub fn Word.from_int(value: Int) -> Word {
  Word.of(value < 0, u64(i128(value).abs()), 0) else panic("an Int ends in at most 18 zeros")
}

// The value is 0.DIGITS times 10^point.
pub fn Word.point(self) -> Int { Int(@count) + @exponent }

pub fn Word.is_below(self, other: Word) -> Bool {
  claim result == @value().is_below(other.value())

  if @negative != other.negative { return @negative }
  if @negative { other.is_nearer_zero(self) } else { @is_nearer_zero(other) }
}

fn Word.is_nearer_zero(self, other: Word) -> Bool {
  claim result == @value().is_nearer_zero(other.value()) by {
    if @digits != 0 and other.digits != 0 {
      exact.compare_by_point(@value(), @count, other.value(), other.count, word_digits)
      natural.tables_hold_powers(word_digits - @count)
      natural.tables_hold_powers(word_digits - other.count)
    }
  }

  if @digits == 0 or other.digits == 0 { return other.digits != 0 }
  if @point() != other.point() { @point() < other.point() } else { @aligned() < other.aligned() }
}

// The digits, followed by as many zeros as fit.
fn Word.aligned(self) -> u64 { @digits * powers_of_ten[word_digits - @count] }

// Rounds to `places` digits after the point, and a half away from zero.
pub fn Word.rounded(self, places: Size) -> Word {
  dropped = -Int(@exponent) - places
  if dropped <= 0 { return self }
  if dropped > @count { return Word {} }
  unit = powers_of_ten[dropped]
  Word.of(@negative, (@digits + unit / 2) / unit, -places)
    else panic("a word with a fraction is below 10^18")
}

// Converts the magnitude, by one multiplication or one division.
pub inline fn Word.to_binary(self) -> Binary {
  require @digits > 0
  claim result.leads(@value())

  fives = powers_of_five[Int(@exponent).abs()]
  proof natural.tables_hold_powers(Int(@exponent).abs())
  (number, factor) = (normalized(@digits), normalized(fives))
  spec up = 64 - @digits.bit_width()
  spec also = 64 - fives.bit_width()
  width = @digits.bit_width() + @exponent
  if @exponent == 0 {
    proof fives_suffice(Binary { top: number, width, is_cut: false }, @value(), up, 0)
    return Binary { top: number, width, is_cut: false }
  }

  if @exponent < 0 {
    // The quotient has 64 bits if the dividend's high word is just below the divisor.
    halved = Int(number >= factor)
    (top, remainder) = (number >> halved).div_wide((number & u64(halved)) << 63, factor)
    prove top * factor + remainder == number * pow2(64 - halved)
    proof pow2_of_sum(up, 64 - halved)
    quotient = Binary { top, width: width - fives.bit_width() + halved, is_cut: remainder != 0 }
    proof fives_suffice(quotient, @value(), up + 64 - halved, also)
    return quotient
  }

  (high, low) = (number.mul_high(factor), number *% factor)
  doubled = Int(high < 1 << 63)
  top = (high << doubled) | ((low >> 63) & u64(doubled))
  prove high * (1 << 64) + low == number * factor
  prove top * (1 << 64) + (low <<% doubled) == (high * (1 << 64) + low) * pow2(doubled)

  proof pow2_of_sum(up, also)
  proof pow2_of_sum(up + also, doubled)
  product = Binary {
    top,
    width: width + fives.bit_width() - doubled,
    is_cut: (low <<% doubled) != 0,
  }

  proof fives_suffice(product, @value(), up + also + doubled, 64)
  product
}

// Moves a word's highest 1 to the top.
inline fn normalized(word: u64) -> u64 {
  proved require word > 0
  claim result >= 1 << 63 and result == word * pow2(64 - word.bit_width())

  proof pow2_is_shift(word.leading_zeros())
  word <<% word.leading_zeros()
}

// Whether the float that's nearest to this number prints as it. That's so unless a shorter decimal
// reads back as the same float, or a nearer one of the same length does.
pub inline fn Word.is_printed_by(self, format: Format, float: Float) -> Bool {
  float.mantissa != 0 and @distances(float).is_printed(format.has_near_neighbor(float))
}

// In a unit that makes both whole, `step` is a number's last digit, `gap` is a float's last bit,
// and `error` is how far the number is above the float.
pub data Distances { step: i128, gap: i128, error: i128, last_digit: u64, is_odd: Bool }

pub inline fn Word.distances(self, float: Float) -> Distances {
  var step = i128(powers_of_five[max(Int(@exponent), 0)])
  var gap = i128(powers_of_five[max(-Int(@exponent), 0)])
  twos = @exponent - float.exponent
  if twos >= 0 { step <<= twos } else { gap <<= -twos }
  error = step * @digits - gap * float.mantissa
  Distances { step, gap, error, last_digit: @digits % 10, is_odd: (float.mantissa & 1) != 0 }
}

pub inline fn Distances.is_printed(self, has_near_neighbor: Bool) -> Bool {
  // These are how far another number could be from the float, and read back.
  reach_up = (@gap - Int(@is_odd)) >> 1
  reach_down = if has_near_neighbor { @gap >> 2 } else { reach_up }

  shorter_below = @error - @step * @last_digit
  if (shorter_below >= -reach_down) | (shorter_below + @step * 10 <= reach_up) { return false }

  is_nearest = 2 * @error.abs() + (@last_digit & 1) <= @step
  is_nearest or (@error > 0 and @error - @step < -reach_down)
}
