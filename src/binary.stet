// A number's leading bits, which are all that it takes to round it to any binary type.
import ./digits { Digits }
import ./natural { Natural }

// A positive number that's top * 2^(width - 64), or less than a unit of `top` more if it's cut.
// So `width` is how many bits it has before the point.
pub data Binary { top: u64, width: Int, is_cut: Bool } where top >= 1 << 63

// Every candidate overflows above 10^400 and rounds to 0 below 10^-400, so a number that's further
// out has the same fate as one that's just there.
const max_point = 400

// Within that range, a number with 64 bits has fewer digits than this. So later digits can't change
// the leading bits, and only show that they're cut.
const deciding_digits = 1000

// Converts the number's magnitude.
pub fn Binary.of(number: Digits) -> Binary {
  require not number.is_zero()

  deciding = number.digits.first_items(deciding_digits)
  exponent = number.point.clamp(-max_point, max_point) - deciding.size
  var scaled = Natural.from_digits(deciding), twos = exponent
  var is_cut = deciding.size < number.digits.size
  if exponent >= 0 {
    scaled.multiply_by_fives(exponent)
  } else {
    // A five takes less than 7/3 bits, so this leaves at least 64 in the quotient.
    shift = max(66 - exponent * 7 / 3 - scaled.bit_width(), 0)
    scaled.multiply_by_twos(shift)
    twos -= shift
    if scaled.divide_by_fives(-exponent) { is_cut = true }
  }

  (top, has_more) = scaled.leading_bits()
  Binary { top, width: scaled.bit_width() + twos, is_cut: is_cut or has_more }
}

// Returns mantissa * 2^exponent, exactly.
pub fn to_digits(mantissa: u64, exponent: Int) -> Digits {
  var scaled = Natural(mantissa)
  if exponent >= 0 {
    scaled.multiply_by_twos(exponent)
  } else {
    scaled.multiply_by_fives(-exponent)
  }

  decimal = scaled.into_digits()
  point = decimal.size + min(exponent, 0)
  Digits(false, decimal, point)
}

// Like `to_digits`, but after the first 20 or so digits, it may have just a 1 in place of the rest.
// That compares with any shorter number as they would, and a tiny float has hundreds of digits.
pub fn to_leading_digits(mantissa: u64, exponent: Int) -> Digits {
  // A bit is worth just under 0.302 digits.
  places = 22 - (mantissa.bit_width() + exponent) * 302 / 1000
  if exponent >= 0 or places >= -exponent { return to_digits(mantissa, exponent) }

  var scaled = Natural(mantissa)
  scaled.multiply_by_fives(places)
  has_more = scaled.divide_by_twos(-exponent - places)
  var decimal = scaled.into_digits()
  point = decimal.size - places
  if has_more { decimal.push(1) }
  Digits(false, decimal, point)
}
