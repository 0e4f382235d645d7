// The binary floating-point formats of IEEE 754, worked out in integers.
part proofs/floats

import ./binary { Binary, leading_bits_decide }
import ./digits { Digits }
import ./exact { Value }

// `precision` counts the mantissa's bits. The smallest positive value is 2^min_exponent, and every
// finite one is below 2^max_width. A decimal of up to `safe_digits` prints back from any normal
// float, and no float prints more than `max_digits`.
pub table Format | bytes: Int | precision: Int | min_exponent: Int | max_width: Int
    | safe_digits: Int | max_digits: Int {
  float16 | 2 | 11 | -24   | 16   | 3  | 5
  float32 | 4 | 24 | -149  | 128  | 6  | 9
  float64 | 8 | 53 | -1074 | 1024 | 15 | 17
}

// The magnitude mantissa * 2^exponent. The exponent is the lowest that the format allows, so `==`
// compares values.
pub data Float { mantissa: u64, exponent: Int }

pub data Rounded { float: Float, is_exact: Bool }

pub fn Float.to_digits(self) -> Digits { binary.to_digits(@mantissa, @exponent) }

// Whether the format has this float, though perhaps with a lower exponent.
pub spec fn Format.has_float(self, float: Float) -> Bool {
  float.mantissa < 1 << @precision and @min_exponent <= float.exponent <= @max_width - @precision
}

pub spec fn Format.has(self, value: Value) -> Bool {
  any float: Float {
    @has_float(float) and value.is_binary(float.mantissa, float.exponent)
  }
}

// Whether the value is nearer to this float than to either neighbor, or as near if it's the even
// one. The limits are in quarters of its last bit.
spec fn Format.is_nearest(self, float: Float, value: Value) -> Bool {
  (twos, is_even) = (float.exponent - 2, float.mantissa % 2 == 0)
  is_closer_below = float.mantissa == 1 << (@precision - 1) and float.exponent > @min_exponent
  low = 4 * float.mantissa - if is_closer_below { 1 } else { 2 }
  high = 4 * float.mantissa + 2
  @has_float(float)
    and (float.mantissa >= 1 << (@precision - 1) or float.exponent == @min_exponent)
    and (float.mantissa == 0 or not value.is_under_binary(low, twos))
    and (is_even or not value.is_binary(low, twos))
    and (value.is_under_binary(high, twos) or (is_even and value.is_binary(high, twos)))
}

// From halfway past the largest float, a number rounds to infinity.
spec fn Format.overflows(self, value: Value) -> Bool {
  not value.is_under_binary((2 << @precision) - 1, @max_width - @precision - 1)
}

pub proof fn rounds_to_the_nearest(format: Format, leading: Binary, value: Value) {
  require leading.leads(value)
  claim (format.round(leading) is none) == format.overflows(value)
  claim if format.round(leading) is some(rounded) { format.is_nearest(rounded.float, value) }

  leading_bits_decide(
    leading,
    value,
    u64((2 << format.precision) - 1),
    format.max_width - format.precision - 1,
  )
  overflow_by_bits(format, leading)
  if format.round(leading) is some(rounded) {
    Float { mantissa, exponent } = rounded.float
    nearest_by_bits(format, leading)
    leading_bits_decide(leading, value, 4 * mantissa + 2, exponent - 2)
    if mantissa > 0 {
      leading_bits_decide(leading, value, 4 * mantissa - 1, exponent - 2)
      leading_bits_decide(leading, value, 4 * mantissa - 2, exponent - 2)
    }
  }
}

// Returns the nearest float, or none if the number overflows.
pub inline fn Format.round(self, number: Binary) -> Rounded? {
  exponent = max(number.width - @precision, @min_exponent)
  dropped = 64 - (number.width - exponent)
  if dropped > 64 {
    return Rounded { float: Float { mantissa: 0, exponent }, is_exact: false }
  }

  (mantissa, is_exact) = drop_bits(number.top, dropped, number.is_cut)
  carry = Int(mantissa >> @precision)
  if exponent + carry + @precision > @max_width { return none }
  Rounded { float: Float { mantissa: mantissa >> carry, exponent: exponent + carry }, is_exact }
}

// Divides by 2^count, rounding to the nearest and a tie to even. Also says whether that was exact.
inline fn drop_bits(word: u64, count: Int, is_cut: Bool) -> (u64, Bool) {
  require 2 <= count <= 64

  // The bits that were cut count as a half, since they're between 0 and 1.
  spec error = 2 * (word - result.0 * (1 << count)) + Int(is_cut)
  claim error.abs() < 1 << count or (error.abs() == 1 << count and result.0 % 2 == 0)
  claim result.1 == (error == 0)

  halves = word >> (count - 1)
  has_rest = is_cut | ((word <<% (65 - count)) != 0)
  kept = halves >> 1
  (kept + (halves & (kept | u64(has_rest)) & 1), ((halves & 1) == 0) & (not has_rest))
}

pub fn Format.is_normal(self, float: Float) -> Bool { (float.mantissa >> (@precision - 1)) != 0 }

// Whether the float below is only half as far away as the one above, as it is at a power of two.
pub fn Format.has_near_neighbor(self, float: Float) -> Bool {
  float.mantissa == u64(1) << (@precision - 1) and float.exponent > @min_exponent
}

// Returns what the float prints as: the shortest decimal that reads back as it. Of two such, that's
// the nearer, and of two that are as near, the even one.
pub fn Format.printed(self, float: Float) -> Digits {
  value = binary.to_leading_digits(float.mantissa, float.exponent)
  if value.is_zero() { return value }

  // The numbers that round to this float reach halfway to each neighbor.
  quarters_down: u64 = if @has_near_neighbor(float) { 1 } else { 2 }
  low = binary.to_leading_digits(4 * float.mantissa - quarters_down, float.exponent - 2)
  high = binary.to_leading_digits(4 * float.mantissa + 2, float.exponent - 2)
  wins_ties = float.mantissa % 2 == 0

  for count in 1..value.digits.size {
    (down, up) = (value.truncated(count), value.raised(count))
    down_reads_back = low.is_below(down) or (wins_ties and low == down)
    up_reads_back = up.is_below(high) or (wins_ties and up == high)
    if down_reads_back and up_reads_back {
      is_tie = value.digits[count..] == [5]
      goes_up = if is_tie { value.digits[count - 1] % 2 == 1 } else { value.digits[count] >= 5 }
      return if goes_up { up } else { down }
    }

    if down_reads_back { return down }
    if up_reads_back { return up }
  }

  value  // It's short, so these are all of its digits.
}
