// A number in whichever form suits its length.
import ./digits { Digits }
import ./shapes { Shape }
import ./word { Word }

// A value is a word whenever it fits in one, so `==` compares values.
pub type Number = word(Word) | long(Box<Digits>)

pub fn Number.of(take number: Digits) -> Number {
  if Word.from_digits(number) is some(short) { :word(short) } else { :long(Box.of(number)) }
}

pub inline fn Number.parse(text: [u8]) -> Number? {
  if Word.parse(text) is some(short) { :word(short) } else { Number.of(try Digits.parse(text)) }
}

pub inline fn Number.shape(self) -> Shape {
  match self {
    :word(short) => Shape.of_word(short)
    :long(long) => Shape.of_digits(long)
  }
}
