// A number in whichever form suits its length.
import ./binary { Binary }
import ./digits { Digits }
import ./shapes { Shape }
import ./word { Word }

// A value is a word whenever it fits in one, so `==` compares values.
pub type Number = word(Word) | long(Box<Digits>)

pub fn Number.of(take number: Digits) -> Number {
  if Word.from_digits(number) is some(short) { :word(short) } else { :long(Box.of(number)) }
}

pub inline fn Number.parse(text: [u8]) -> Number? {
  if Word.parse(text) is some(short) { :word(short) } else { Number.of(try Digits.parse(text)) }
}

pub inline fn Number.shape(self) -> Shape {
  match self {
    :word(short) => Shape.of_word(short)
    :long(long) => Shape.of_digits(long)
  }
}

pub fn Number.from_int(value: Int) -> Number { :word(Word.from_int(value)) }

// Returns none unless it's a whole number that fits.
pub inline fn Number.to_int(self) -> Int? {
  if self is :word(short) { short.to_int() } else { none }
}

pub fn Number.to_digits(self) -> Digits {
  match self {
    :word(short) => short.to_digits()
    :long(long) => long
  }
}

// Returns whether it's negative, and its magnitude, or none if it's zero.
pub inline fn Number.to_binary(self) -> (Bool, Binary)? {
  match self {
    :word(short) => if short.digits == 0 { none } else { (short.negative, short.to_binary()) }
    :long(long) => (long.negative, Binary.of(long))
  }
}

pub fn Number.is_below(self, other: Number) -> Bool {
  if self is :word(a) and other is :word(b) { return a.is_below(b) }
  if self is :long(a) and other is :long(b) { return a.is_below(b) }
  @to_digits().is_below(other.to_digits())
}

// Rounds to `places` digits after the point, and a half away from zero.
pub fn Number.rounded(self, places: Size) -> Number {
  match self {
    :word(short) => :word(short.rounded(places))
    :long(long) => Number.of(long.rounded(places))
  }
}
