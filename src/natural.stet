// Multiword arithmetic: just the operations that convert between decimal and binary.
part proofs/natural

import ./digits { Digit, spelled }
import ./exact { cancel, is_quotient, is_scaled, pow5, pow5_of_sum, quotients_chain, rescale }

pub const word_digits = 19  // Any number of this many digits fits in a word.
pub const word_fives = 27   // This is the largest power of five that fits.

pub const powers_of_ten: List<u64> = List.filled_by(word_digits + 1, n => u64(10).pow(n))
pub const powers_of_five: List<u64> = List.filled_by(word_fives + 1, n => u64(5).pow(n))

// A whole number in base 2^64, with its lowest word first. Its highest word isn't 0.
pub type Natural { words: List<u64> }
  claim @words.last() != 0

pub spec fn Natural.value(self) -> Int { value_of(@words) }

spec fn value_of(words: [u64]) -> Int {
  claim 0 <= result < weight(words.size)

  highest = words.last() else return 0
  value_of(words[..words.size - 1]) + highest * weight(words.size - 1)
}

spec fn weight(position: Int) -> Int {
  claim result > 0

  if position <= 0 { 1 } else { weight(position - 1) * (1 << 64) }
}

pub fn Natural.new(word: u64) -> Natural {
  claim result.value() == word

  Natural { words: if word == 0 { [] } else { [word] } }
}

pub fn to_word(decimal: [Digit]) -> u64 {
  require decimal.size <= word_digits
  claim result == spelled(decimal)

  var word = u64(0)
  for digit in decimal { word = word * 10 + digit }

  word
}

pub fn Natural.from_digits(decimal: [Digit]) -> Natural {
  claim result.value() == spelled(decimal)

  var number = Natural(0), at = 0
  while at < decimal.size {
    group = decimal[at..min(at + word_digits, decimal.size)]
    proof spelled_in_two(decimal[..at + group.size], at)
    proof tables_hold_powers(group.size)
    number.multiply_add(powers_of_ten[group.size], to_word(group))
    at += group.size
  }

  number
}

// The result may begin with zeros.
pub fn Natural.into_digits(take self) -> List<Digit> {
  // A digit takes more than three bits.
  var decimal = List<Digit>.filled(@bit_width().ceil_div(3), 0)
  var end = decimal.size
  while not @words.is_empty() {
    var group = @divide(powers_of_ten[word_digits]), at = end
    while group > 0 {
      at -= 1
      decimal[at] = u8(group % 10)
      group /= 10
    }

    end -= word_digits
  }

  decimal
}

pub fn Natural.bit_width(self) -> Int {
  claim if @value() == 0 {
    result == 0
  } else {
    result >= 1 and pow2(result - 1) <= @value() < pow2(result)
  }

  proof if @words.size > 0 { width_of(@words) }

  highest = @words.last() else return 0
  64 * (@words.size - 1) + highest.bit_width()
}

// Returns the 64 bits that begin at the highest 1, and whether there's a 1 below them.
pub fn Natural.leading_bits(self) -> (u64, Bool) {
  proved require @value() > 0
  claim result.0 >= 1 << 63 and is_scaled(result.0, result.1, @value(), 1, 64 - @bit_width())

  last = @words.size - 1
  shift = @words[last].leading_zeros()
  proof pow2_is_shift(shift)
  if last == 0 { return (@words[0] << shift, false) }
  (top, rest) = shift_words(@words[last], @words[last - 1], shift)
  proof two_words_lead(@words, shift, top, rest)
  proof is_zero_throughout(@words[..last - 1])
  (top, rest != 0 or @words[..last - 1].any(word => word != 0))
}

inline fn shift_words(high: u64, low: u64, shift: Int) -> (u64, u64) {
  proved require high > 0 and shift == high.leading_zeros()
  claim (high * (1 << 64) + low) * (1 << shift) == result.0 * (1 << 64) + result.1

  claim result.0 >= 1 << 63 and result.1 + (1 << shift) <= 1 << 64

  ((high << shift) | (low >> 1 >> (63 - shift)), low <<% shift)
}

pub fn Natural.multiply_by_twos(edit self, count: Size) {
  claim @value() == (old self).value() * pow2(count)

  if @words.is_empty() { return }
  @multiply_add(u64(1) << (count % 64), 0)
  proof pow2_is_shift(count % 64)
  for done in 0..count / 64 {
    invariant value_of(@words) == (old self).value() * pow2(count % 64 + 64 * done)

    proof low_word_added(@words)
    proof pow2_of_sum(count % 64 + 64 * done, 64)
    @words.insert(0, 0)
  }
}

pub fn Natural.multiply_by_fives(edit self, count: Size) {
  claim @value() == (old self).value() * pow5(count)

  var done = 0
  while done < count {
    invariant 0 <= done <= count and @value() == (old self).value() * pow5(done)

    step = min(count - done, word_fives)
    proof pow5_of_sum(done, step)
    @multiply_add(powers_of_five[step], 0)
    done += step
  }
}

// Rounds down, and returns whether there was a remainder.
pub fn Natural.divide_by_twos(edit self, count: Size) -> Bool {
  dropped = min(count / 64, @words.size)
  has_remainder = @words[..dropped].any(word => word != 0)
  @words.remove_range(0, dropped)
  @divide(u64(1) << (count % 64)) != 0 or has_remainder
}

// Rounds down, and returns whether there was a remainder.
pub fn Natural.divide_by_fives(edit self, count: Size) -> Bool {
  claim is_quotient(@value(), result, (old self).value(), pow5(count))

  var has_remainder = false, done = 0
  while done < count {
    step = min(count - done, word_fives)
    proof tables_hold_powers(step)
    proof pow5_of_sum(done, step)
    spec before = @value()
    remainder = @divide(powers_of_five[step])
    proof quotients_chain(
      (old self).value(),
      pow5(done),
      before,
      has_remainder,
      pow5(step),
      @value(),
      remainder != 0,
    )
    if remainder != 0 { has_remainder = true }
    done += step
  }

  has_remainder
}

fn Natural.multiply_add(edit self, factor: u64, addend: u64) {
  proved require factor > 0
  claim value_of(@words) == value_of(old @words) * factor + addend

  var carry = addend
  for at in 0..@words.size {
    invariant value_of(@words[..at]) + carry * weight(at)
      == value_of((old @words)[..at]) * factor + addend

    (carry, @words[at]) = multiply_words(@words[at], factor, carry)
  }

  if carry != 0 { @words.push(carry) }
}

// Returns the remainder.
fn Natural.divide(edit self, divisor: u64) -> u64 {
  require divisor > 0
  claim value_of(@words) * divisor + result == value_of(old @words) and result < divisor

  var remainder = u64(0)
  for at in reverse 0..@words.size {
    invariant (value_of(@words) - value_of(@words[..at])) * divisor + remainder * weight(at)
      == value_of(old @words) - value_of(@words[..at])

    spec before = @words
    (@words[at], remainder) = remainder.div_wide(@words[at], divisor)
    proof one_word_changes(before, @words, at)
  }

  if @words.last() == 0 { _ = @words.pop() }
  remainder
}

// Returns the high and low words of a * b + addend.
fn multiply_words(a: u64, b: u64, addend: u64) -> (u64, u64) {
  claim result.0 * (1 << 64) + result.1 == a * b + addend

  low = (a *% b) +% addend
  (a.mul_high(b) + u64(low < addend), low)
}
