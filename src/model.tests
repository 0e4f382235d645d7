// A slow and obvious model, in exact fractions. It uses the library's big integers, and calls none
// of the program's code.
import big { Integer }

pub data Fraction { top: Integer, bottom: Integer }  // The bottom is positive.

pub fn whole(n: Int) -> Fraction { over_one(Integer.from_int(n)) }

pub fn over_one(top: Integer) -> Fraction { Fraction { top, bottom: Integer.from_int(1) } }

// Multiplies by base^exponent.
pub fn Fraction.scaled(self, base: Int, exponent: Int) -> Fraction {
  factor = Integer.from_int(base).pow(exponent.abs())
  if exponent >= 0 {
    Fraction { top: @top.mul(factor), bottom: @bottom }
  } else {
    Fraction { top: @top, bottom: @bottom.mul(factor) }
  }
}

pub fn Fraction.compare(self, other: Fraction) -> Int {
  @top.mul(other.bottom).compare(other.top.mul(@bottom))
}

pub fn Fraction.equals(self, other: Fraction) -> Bool { @compare(other) == 0 }

// Rounds to a multiple of base^exponent.
pub fn Fraction.rounded(self, base: Int, exponent: Int, rounding: Round) -> Fraction {
  units = @scaled(base, -exponent)
  count = units.top.div_rounded(units.bottom, rounding) else panic("the bottom is positive")
  over_one(count).scaled(base, exponent)
}

// The value of text that's known to be a number.
pub fn value_of(text: Str) -> Fraction {
  lower = text.lower_ascii()
  (mantissa, exponent) = lower.trim_prefix("+").cut('e')
  (before, after) = mantissa.cut('.')
  places = after else ""
  top = Integer.parse_decimal("{before}{places}") else panic("not a number")
  over_one(top).scaled(10, ((exponent else "0").to_int() else panic("not a number")) - places.size)
}

pub fn Fraction.magnitude(self) -> Fraction { Fraction { top: @top.abs(), bottom: @bottom } }

// The smallest n for which the magnitude is below base^n, where the base is 2 or 10.
fn Fraction.width(self, base: Int) -> Int {
  bits = @top.magnitude.bit_length() - @bottom.magnitude.bit_length()
  var width = (if base == 2 { bits } else { bits * 30_103 / 100_000 }) - 2
  while @magnitude().compare(whole(1).scaled(base, width)) >= 0 { width += 1 }
  width
}

// The nearest value in IEEE 754's format of this many bytes, or none if it overflows.
pub fn to_float(value: Fraction, bytes: Int) -> Fraction? {
  if value.top.is_zero() { return value }
  (precision, emax) = match bytes {
    2 => (11, 15)
    4 => (24, 127)
    else => (53, 1023)
  }

  nearest = value.rounded(2, max(value.width(2), 2 - emax) - precision, :half_even)
  if nearest.magnitude().compare(whole(1).scaled(2, emax + 1)) < 0 { nearest } else { none }
}

// The shortest decimal that reads back as the float.
pub fn shortest(float: Fraction, bytes: Int) -> Fraction {
  if float.top.is_zero() { return float }
  var exponent = float.width(10)
  loop {
    exponent -= 1
    for rounding in [Round.half_even, :down, :up] {
      decimal = float.rounded(10, exponent, rounding)
      if to_float(decimal, bytes) is some(back) and back.equals(float) { return decimal }
    }
  }
}

fn number_in(text: Str) -> Int { text.to_int() else panic("not a type") }

fn within(value: Fraction, low: Fraction, end: Fraction) -> Fraction? {
  if value.compare(low) >= 0 and value.compare(end) < 0 { value } else { none }
}

// What the type with this name holds in place of the value, or none if it's out of range.
pub fn held(name: Str, value: Fraction) -> Fraction? {
  if name.strip_prefix("float") is some(bits) { return to_float(value, number_in(bits) / 8) }
  if name.strip_prefix("uint") is some(bits) {
    return within(value.rounded(10, 0, :half_up), whole(0), whole(1).scaled(2, number_in(bits)))
  }

  if name.strip_prefix("int") is some(bits) {
    top = number_in(bits) - 1
    return within(value.rounded(10, 0, :half_up), whole(-1).scaled(2, top), whole(1).scaled(2, top))
  }

  (precision, some(scale)) =
    name.trim_prefix("decimal(").trim_suffix(")").cut(',') else panic("not a type")

  nearest = value.rounded(10, -number_in(scale), :half_up)
  end = whole(1).scaled(10, number_in(precision) - number_in(scale))
  if nearest.magnitude().compare(end) < 0 { nearest } else { none }
}

// What the type prints after it has stored the value.
pub fn printed(name: Str, value: Fraction) -> Fraction? {
  stored = try held(name, value)
  bits = name.strip_prefix("float") else return stored
  shortest(stored, number_in(bits) / 8)
}

pub fn is_exact(name: Str, value: Fraction) -> Bool { held(name, value)?.equals(value) else false }

pub fn prints_back(name: Str, value: Fraction) -> Bool {
  printed(name, value)?.equals(value) else false
}
