// A slow and obvious model, in exact fractions. It uses the library's big integers, and calls none
// of the program's code.
import big { Integer }

pub data Fraction { top: Integer, bottom: Integer }  // The bottom is positive.

pub fn whole(n: Int) -> Fraction { over_one(Integer.from_int(n)) }

pub fn over_one(top: Integer) -> Fraction { Fraction { top, bottom: Integer.from_int(1) } }

// Multiplies by base^exponent.
pub fn Fraction.scaled(self, base: Int, exponent: Int) -> Fraction {
  factor = Integer.from_int(base).pow(exponent.abs())
  if exponent >= 0 {
    Fraction { top: @top.mul(factor), bottom: @bottom }
  } else {
    Fraction { top: @top, bottom: @bottom.mul(factor) }
  }
}

pub fn Fraction.compare(self, other: Fraction) -> Int {
  @top.mul(other.bottom).compare(other.top.mul(@bottom))
}

pub fn Fraction.equals(self, other: Fraction) -> Bool { @compare(other) == 0 }

// Rounds to a multiple of base^exponent.
pub fn Fraction.rounded(self, base: Int, exponent: Int, rounding: Round) -> Fraction {
  units = @scaled(base, -exponent)
  count = units.top.div_rounded(units.bottom, rounding) else panic("the bottom is positive")
  over_one(count).scaled(base, exponent)
}

// The value of text that's known to be a number.
pub fn value_of(text: Str) -> Fraction {
  lower = text.lower_ascii()
  (mantissa, exponent) = lower.trim_prefix("+").cut('e')
  (before, after) = mantissa.cut('.')
  places = after else ""
  top = Integer.parse_decimal("{before}{places}") else panic("not a number")
  over_one(top).scaled(10, ((exponent else "0").to_int() else panic("not a number")) - places.size)
}
