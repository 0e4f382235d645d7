// Multiword arithmetic: just the operations that convert between decimal and binary.
import ./digits { Digit }

pub const word_digits = 19  // Any number of this many digits fits in a word.
pub const word_fives = 27   // This is the largest power of five that fits.

pub const powers_of_ten: List<u64> = List.filled_by(word_digits + 1, n => u64(10).pow(n))
pub const powers_of_five: List<u64> = List.filled_by(word_fives + 1, n => u64(5).pow(n))

// A whole number in base 2^64, with its lowest word first. Its highest word isn't 0.
pub type Natural { words: List<u64> }

spec fn value_of(words: [u64]) -> Int {
  highest = words.last() else return 0
  value_of(words[..words.size - 1]) + highest * weight(words.size - 1)
}

spec fn weight(position: Int) -> Int {
  if position <= 0 { 1 } else { weight(position - 1) * (1 << 64) }
}

proof fn one_word_changes(before: [u64], after: [u64], at: Int) {
  require 0 <= at < before.size, after.size == before.size
  require every i in 0..before.size { i == at or after[i] == before[i] }
  claim value_of(after) == value_of(before) + (after[at] - before[at]) * weight(at)

  last = before.size - 1
  if at < last { one_word_changes(before[..last], after[..last], at) }
}

pub fn Natural.new(word: u64) -> Natural {
  Natural { words: if word == 0 { [] } else { [word] } }
}

pub fn to_word(decimal: [Digit]) -> u64 {
  require decimal.size <= word_digits

  var word = u64(0)
  for digit in decimal { word = word * 10 + digit }
  word
}

pub fn Natural.from_digits(decimal: [Digit]) -> Natural {
  var number = Natural(0)
  for group in decimal.chunks(word_digits) {
    number.multiply_add(powers_of_ten[group.size], to_word(group))
  }

  number
}

// The result may begin with zeros.
pub fn Natural.into_digits(take self) -> List<Digit> {
  // A digit takes more than three bits.
  var decimal = List<Digit>.filled(@bit_width().ceil_div(3), 0)
  var end = decimal.size
  while not @words.is_empty() {
    var group = @divide(powers_of_ten[word_digits]), at = end
    while group > 0 {
      at -= 1
      decimal[at] = u8(group % 10)
      group /= 10
    }

    end -= word_digits
  }

  decimal
}

pub fn Natural.bit_width(self) -> Int {
  highest = @words.last() else return 0
  64 * (@words.size - 1) + highest.bit_width()
}

// Returns the 64 bits that begin at the highest 1, and whether there's a 1 below them.
pub fn Natural.leading_bits(self) -> (u64, Bool) {
  last = @words.size - 1
  shift = @words[last].leading_zeros()
  if last == 0 { return (@words[0] << shift, false) }
  next = @words[last - 1]
  top = (@words[last] << shift) | (next >> 1 >> (63 - shift))
  (top, (next <<% shift) != 0 or @words[..last - 1].any(word => word != 0))
}

pub fn Natural.multiply_by_twos(edit self, count: Size) {
  if @words.is_empty() { return }
  @multiply_add(u64(1) << (count % 64), 0)
  for _ in 0..count / 64 { @words.insert(0, 0) }
}

pub fn Natural.multiply_by_fives(edit self, count: Size) {
  for done in 0..count by word_fives {
    @multiply_add(powers_of_five[min(count - done, word_fives)], 0)
  }
}

// Rounds down, and returns whether there was a remainder.
pub fn Natural.divide_by_twos(edit self, count: Size) -> Bool {
  dropped = min(count / 64, @words.size)
  has_remainder = @words[..dropped].any(word => word != 0)
  @words.remove_range(0, dropped)
  @divide(u64(1) << (count % 64)) != 0 or has_remainder
}

// Rounds down, and returns whether there was a remainder.
pub fn Natural.divide_by_fives(edit self, count: Size) -> Bool {
  var has_remainder = false
  for done in 0..count by word_fives {
    if @divide(powers_of_five[min(count - done, word_fives)]) != 0 { has_remainder = true }
  }

  has_remainder
}

fn Natural.multiply_add(edit self, factor: u64, addend: u64) {
  claim value_of(@words) == value_of(old @words) * factor + addend

  var carry = addend
  for at in 0..@words.size {
    invariant value_of(@words[..at]) + carry * weight(at)
      == value_of((old @words)[..at]) * factor + addend

    (carry, @words[at]) = multiply_words(@words[at], factor, carry)
  }

  if carry != 0 { @words.push(carry) }
}

// Returns the remainder.
fn Natural.divide(edit self, divisor: u64) -> u64 {
  require divisor > 0
  claim value_of(@words) * divisor + result == value_of(old @words) and result < divisor

  var remainder = u64(0)
  for at in reverse 0..@words.size {
    invariant (value_of(@words) - value_of(@words[..at])) * divisor + remainder * weight(at)
      == value_of(old @words) - value_of(@words[..at])

    spec before = @words
    (@words[at], remainder) = remainder.div_wide(@words[at], divisor)
    proof one_word_changes(before, @words, at)
  }

  if @words.last() == 0 { _ = @words.pop() }
  remainder
}

// Returns the high and low words of a * b + addend.
fn multiply_words(a: u64, b: u64, addend: u64) -> (u64, u64) {
  claim result.0 * (1 << 64) + result.1 == a * b + addend

  low = (a *% b) +% addend
  (a.mul_high(b) + u64(low < addend), low)
}
