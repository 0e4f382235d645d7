// A number in whichever form suits its length.
import ./binary { Binary }
import ./digits { Digits, spelled }
import ./exact { Value }
import ./notation { written }
import ./shapes { Shape }
import ./word { Word }

// A value is a word whenever it fits in one, so `==` compares values.
pub type Number = word(Word) | long(Box<Digits>)

pub spec fn Number.value(self) -> Value {
  match self {
    :word(short) => short.value()
    :long(long) => long.value()
  }
}

pub fn Number.of(take number: Digits) -> Number {
  claim result.value() == number.value()

  if Word.from_digits(number) is some(short) { :word(short) } else { :long(Box.of(number)) }
}

pub inline fn Number.parse(text: [u8]) -> Number? {
  claim if result is some(number) { written(text) == number.value() } else { written(text) is none }

  if Word.parse(text) is some(short) { :word(short) } else { Number.of(try Digits.parse(text)) }
}

pub inline fn Number.shape(self) -> Shape {
  claim result.finds_floats_of(@value())

  claim result.counts_digits_of(@value()) and result.counts_bits_of(@value())

  match self {
    :word(short) => Shape.of_word(short)
    :long(long) => Shape.of_digits(long)
  }
}

pub fn Number.from_int(value: Int) -> Number { :word(Word.from_int(value)) }

pub fn Number.from_whole(value: i128) -> Number {
  if Int.of(value) is some(short) { return Number.from_int(short) }
  Number.parse("{value}") else panic("an integer's text is a number")
}

// Returns none unless it's a whole number of at most this many digits.
pub inline fn Number.to_whole(self, max_digits: Int) -> i128? {
  require max_digits <= 38
  claim if result is some(whole) { @value().is_whole(whole) }

  match self {
    :word(short) => {
      if short.exponent < 0 or short.point() > max_digits { return none }
      scaled(short.negative, short.digits, short.exponent)
    }
    :long(long) => {
      if not (long.digits.size <= long.point <= max_digits) { return none }
      var digits: i128 = 0
      for at, digit in long.digits {
        invariant digits == spelled(long.digits[..at])

        digits = 10 * digits + digit
      }

      scaled(long.negative, digits, long.point - long.digits.size)
    }
  }
}

inline fn scaled(negative: Bool, digits: i128, zeros: Int) -> i128 {
  claim result == (if negative { -digits } else { digits }) * pow10(zeros)

  var magnitude = digits
  for _ in 0..zeros { magnitude *= 10 }
  if negative { -magnitude } else { magnitude }
}

// Counts its significant digits.
pub fn Number.digit_count(self) -> Int {
  match self {
    :word(short) => short.count
    :long(long) => long.digits.size
  }
}

pub fn Number.to_digits(self) -> Digits {
  match self {
    :word(short) => short.to_digits()
    :long(long) => long
  }
}

// Returns whether it's negative, and its magnitude, or none if it's zero.
pub inline fn Number.to_binary(self) -> (Bool, Binary)? {
  match self {
    :word(short) => if short.digits == 0 { none } else { (short.negative, short.to_binary()) }
    :long(long) => (long.negative, Binary.of(long))
  }
}

pub fn Number.is_below(self, other: Number) -> Bool {
  claim (self is :word(_)) != (other is :word(_)) or result == @value().is_below(other.value())

  // A long number may be compared with every row, so its digits mustn't be copied.
  match (self, other) {
    (:word(a), :word(b)) => a.is_below(b)
    (:word(a), :long(b)) => a.to_digits().is_below(b)
    (:long(a), :word(b)) => a.is_below(b.to_digits())
    (:long(a), :long(b)) => a.is_below(b)
  }
}

// Rounds to `places` digits after the point, and a half away from zero.
pub fn Number.rounded(self, places: Size) -> Number {
  match self {
    :word(short) => :word(short.rounded(places))
    :long(long) => Number.of(long.rounded(places))
  }
}
