// A number's leading bits, which are all that it takes to round it to any binary type.
part proofs/binary

import ./digits { Digit, Digits, spelled }
import ./exact {
  Value, cancel, is_quotient, is_scaled, pow5, quotients_chain, rescale, tens_are_fives_and_twos,
}
import ./natural { Natural }

// A positive number that's top * 2^(width - 64), or less than a unit of `top` more if it's cut.
// So `width` is how many bits it has before the point.
pub data Binary { top: u64, width: Int, is_cut: Bool } where top >= 1 << 63

pub spec fn Binary.leads(self, value: Value) -> Bool {
  is_scaled(@top, @is_cut, value.top(), value.bottom(), 64 - @width)
}

// Whether the number that it leads is mantissa * 2^twos, for a mantissa that fits in a word.
pub spec fn Binary.is_exactly(self, mantissa: Int, twos: Int) -> Bool {
  twos + 64 - @width >= 0 and @top == mantissa * pow2(twos + 64 - @width) and not @is_cut
}

// And whether it's below that.
pub spec fn Binary.is_under(self, mantissa: Int, twos: Int) -> Bool {
  twos + 64 - @width >= 0 and @top < mantissa * pow2(twos + 64 - @width)
}

// Every candidate overflows above 10^400 and rounds to 0 below 10^-400, so a number that's further
// out has the same fate as one that's just there.
const max_point = 400

// Within that range, a number with 64 bits has fewer digits than this. So later digits can't change
// the leading bits, and only show that they're cut.
const deciding_digits = 1000

// Converts the number's magnitude.
pub fn Binary.of(number: Digits) -> Binary {
  require not number.is_zero()
  claim if is_within_reach(number) { result.leads(number.value()) }
  claim number.point <= 400 or result.width > 1100
  claim number.point >= -400 or result.width < -1100
  claim number.digits.size <= 1000 or result.is_cut

  deciding = number.digits.first_items(deciding_digits)
  exponent = number.point.clamp(-max_point, max_point) - deciding.size
  leading = Binary.of_decimal(deciding, exponent)
  spec nearer = Value { negative: false, digits: spelled(deciding), exponent }
  proof if number.point > max_point {
    large_is_wide(nearer, deciding.size, 399)
    width_is_exact(leading, nearer, 3 * 399)
  } else if number.point < -max_point {
    small_is_narrow(nearer, deciding.size, 400)
    width_is_exact(leading, nearer, -3 * 400)
  }

  Binary { ..leading, is_cut: leading.is_cut or deciding.size < number.digits.size }
}

pub spec fn is_within_reach(number: Digits) -> Bool {
  number.digits.size <= 1000 and -400 <= number.point <= 400
}

// Converts DIGITS times 10^exponent.
fn Binary.of_decimal(decimal: [Digit], exponent: Int) -> Binary {
  proved require spelled(decimal) > 0
  spec value = Value { negative: false, digits: spelled(decimal), exponent }
  claim result.leads(value)

  var scaled = Natural.from_digits(decimal)
  if exponent >= 0 {
    scaled.multiply_by_fives(exponent)
    (top, is_cut) = scaled.leading_bits()
    width = scaled.bit_width()
    proof fives_suffice(
      Binary { top, width: width + exponent, is_cut },
      value,
      max(64 - width, 0),
      max(width - 64, 0),
    )
    return Binary { top, width: width + exponent, is_cut }
  }

  // A five takes less than 7/3 bits, so this leaves at least 64 in the quotient.
  shift = max(66 - exponent * 7 / 3 - scaled.bit_width(), 0)
  proof shift_is_enough(scaled.value(), scaled.bit_width(), shift, -exponent)
  scaled.multiply_by_twos(shift)
  has_remainder = scaled.divide_by_fives(-exponent)
  proof cancel(pow2(63), scaled.value() + 1, pow5(-exponent))
  (top, has_more) = scaled.leading_bits()
  width = scaled.bit_width()
  prove width >= 64
  prove is_quotient(top, has_more, scaled.value(), pow2(width - 64))
  leading = Binary { top, width: width + exponent - shift, is_cut: has_remainder or has_more }
  proof fives_suffice(leading, value, shift, width - 64)
  leading
}

// Returns mantissa * 2^exponent, exactly.
pub fn to_digits(mantissa: u64, exponent: Int) -> Digits {
  var scaled = Natural(mantissa)
  if exponent >= 0 {
    scaled.multiply_by_twos(exponent)
  } else {
    scaled.multiply_by_fives(-exponent)
  }

  decimal = scaled.into_digits()
  point = decimal.size + min(exponent, 0)
  Digits(false, decimal, point)
}

// Like `to_digits`, but after the first 20 or so digits, it may have just a 1 in place of the rest.
// That compares with any shorter number as they would, and a tiny float has hundreds of digits.
pub fn to_leading_digits(mantissa: u64, exponent: Int) -> Digits {
  // A bit is worth just under 0.302 digits.
  places = 22 - (mantissa.bit_width() + exponent) * 302 / 1000
  if exponent >= 0 or places >= -exponent { return to_digits(mantissa, exponent) }

  var scaled = Natural(mantissa)
  scaled.multiply_by_fives(places)
  has_more = scaled.divide_by_twos(-exponent - places)
  var decimal = scaled.into_digits()
  point = decimal.size - places
  if has_more { decimal.push(1) }
  Digits(false, decimal, point)
}
