// What a number is, for claims: a fraction whose top and bottom have no limit. Nothing here is
// compiled.

// The magnitude is digits * 10^exponent.
pub spec data Value { negative: Bool, digits: Int, exponent: Int }

// It's also top / bottom.
pub spec fn Value.top(self) -> Int { @digits * pow10(@exponent) }

pub spec fn Value.bottom(self) -> Int { pow10(-@exponent) }

pub spec fn Value.equals(self, other: Value) -> Bool {
  @negative == other.negative and @top() * other.bottom() == other.top() * @bottom()
}

pub spec fn Value.is_whole(self, whole: Int) -> Bool {
  whole * @bottom() == if @negative { -@top() } else { @top() }
}

pub spec fn Value.is_below(self, other: Value) -> Bool {
  (if @negative { -@top() } else { @top() }) * other.bottom()
    < (if other.negative { -other.top() } else { other.top() }) * @bottom()
}

pub spec fn Value.is_nearer_zero(self, other: Value) -> Bool {
  @top() * other.bottom() < other.top() * @bottom()
}

// Whether it can be written with this many digits after the point.
pub spec fn Value.fits_places(self, places: Int) -> Bool { @top() * pow10(places) % @bottom() == 0 }

// These compare its magnitude with a whole number.
pub spec fn Value.is_under(self, limit: Int) -> Bool { @top() < limit * @bottom() }

pub spec fn Value.is_at_most(self, limit: Int) -> Bool { @top() <= limit * @bottom() }

// These compare it with 2^twos, and with mantissa * 2^twos.
pub spec fn Value.is_under_power(self, twos: Int) -> Bool {
  @top() * pow2(-twos) < @bottom() * pow2(twos)
}

pub spec fn Value.is_under_binary(self, mantissa: Int, twos: Int) -> Bool {
  @top() * pow2(-twos) < mantissa * @bottom() * pow2(twos)
}

pub spec fn Value.is_binary(self, mantissa: Int, twos: Int) -> Bool {
  @top() * pow2(-twos) == mantissa * @bottom() * pow2(twos)
}

// Whether it has this many digits, and the last of them isn't 0.
pub spec fn Value.has_digits(self, count: Int) -> Bool {
  count >= 1 and pow10(count - 1) <= @digits < pow10(count) and @digits % 10 != 0
}

// Returns digits * 10^exponent, without the zeros that end its digits.
pub spec fn shortest(negative: Bool, digits: Int, exponent: Int) -> Value {
  decreases max(digits, 0)

  if digits <= 0 { return Value { negative: false, digits: 0, exponent: 0 } }
  if digits % 10 == 0 {
    shortest(negative, digits / 10, exponent + 1)
  } else {
    Value { negative, digits, exponent }
  }
}

pub proof fn shortest_is_the_same(negative: Bool, digits: Int, exponent: Int) {
  require digits > 0
  decreases digits
  claim shortest(negative, digits, exponent).equals(Value { negative, digits, exponent })

  if digits % 10 == 0 {
    shortest_is_the_same(negative, digits / 10, exponent + 1)
    if exponent < 0 {} else { prove pow10(exponent + 1) == 10 * pow10(exponent) }
  }
}

pub proof fn places_needed(value: Value, count: Int, places: Int) {
  require value.has_digits(count), places >= 0
  claim value.fits_places(places) == (value.exponent + places >= 0)

  (digits, exponent) = (value.digits, value.exponent)
  if exponent >= 0 {} else if exponent + places >= 0 {
    pow10_of_sum(exponent + places, -exponent)
  } else {
    pow10_of_sum(-exponent - places, places)
    prove value.top() == digits
  }
}

pub proof fn whole_digits_needed(value: Value, count: Int, whole: Int) {
  require value.has_digits(count), whole >= 0
  claim value.is_under(pow10(whole)) == (count + value.exponent <= whole)

  (up, down) = (max(value.exponent, 0), max(-value.exponent, 0))
  pow10_of_sum(whole, down)
  pow10_of_sum(count, up)
  if count + up <= whole + down {
    pow10_grows(count + up, whole + down)
  } else {
    pow10_grows(whole + down, count - 1 + up)
  }
}

// Whether top / bottom rounds down to `whole`, and `is_cut` says if that loses anything.
pub spec fn is_quotient(whole: Int, is_cut: Bool, top: Int, bottom: Int) -> Bool {
  whole * bottom <= top < (whole + 1) * bottom and is_cut == (top != whole * bottom)
}

// The same, for top / bottom * 2^twos.
pub spec fn is_scaled(whole: Int, is_cut: Bool, top: Int, bottom: Int, twos: Int) -> Bool {
  is_quotient(whole, is_cut, top * pow2(twos), bottom * pow2(-twos))
}

pub proof fn common_factor(whole: Int, is_cut: Bool, top: Int, bottom: Int, factor: Int) {
  require factor > 0
  claim is_quotient(whole, is_cut, top * factor, bottom * factor)
    == is_quotient(whole, is_cut, top, bottom)
}

pub proof fn rescale(whole: Int, is_cut: Bool, top: Int, bottom: Int, up: Int, down: Int) {
  require up >= 0, down >= 0
  claim is_quotient(whole, is_cut, top * pow2(up), bottom * pow2(down))
    == is_scaled(whole, is_cut, top, bottom, up - down)

  shared = min(up, down)
  pow2_of_sum(up - shared, shared)
  pow2_of_sum(down - shared, shared)
  prove pow2(up - shared) == pow2(up - down) and pow2(down - shared) == pow2(down - up)
  common_factor(whole, is_cut, top * pow2(up - down), bottom * pow2(down - up), pow2(shared))
}

// Dividing by one number and then by another is dividing by their product.
pub proof fn quotients_chain(
  top: Int,
  first: Int,
  middle: Int,
  was_cut: Bool,
  second: Int,
  whole: Int,
  is_cut: Bool,
) {
  require first > 0, second > 0
  require is_quotient(middle, was_cut, top, first), is_quotient(whole, is_cut, middle, second)
  claim is_quotient(whole, was_cut or is_cut, top, first * second)
}

pub spec fn pow5(n: Int) -> Int {
  claim result > 0

  if n <= 0 { 1 } else { 5 * pow5(n - 1) }
}

pub proof fn pow5_of_sum(m: Int, n: Int) {
  require m >= 0, n >= 0
  claim pow5(m + n) == pow5(m) * pow5(n)
}

pub proof fn tens_are_fives_and_twos(n: Int) { claim pow10(n) == pow5(n) * pow2(n) }

// Two magnitudes compare as their digits do, once both are written in units of 10^unit.
proof fn compare_in_units(a: Value, b: Value, unit: Int) {
  require unit <= a.exponent, unit <= b.exponent
  claim a.is_nearer_zero(b)
    == (a.digits * pow10(a.exponent - unit) < b.digits * pow10(b.exponent - unit))

  (left, right) =
    (max(a.exponent, 0) + max(-b.exponent, 0), max(b.exponent, 0) + max(-a.exponent, 0))
  (shared, least) = (min(left, right), min(a.exponent, b.exponent))
  (x, y) = (a.digits * pow10(a.exponent - least), b.digits * pow10(b.exponent - least))
  tens_gather(a.digits, a.exponent, -b.exponent, a.exponent - least, shared)
  tens_gather(b.digits, b.exponent, -a.exponent, b.exponent - least, shared)
  tens_gather(a.digits, a.exponent - unit, 0, a.exponent - least, least - unit)
  tens_gather(b.digits, b.exponent - unit, 0, b.exponent - least, least - unit)
  cancel(x, y, pow10(shared))
}

proof fn tens_gather(factor: Int, a: Int, b: Int, c: Int, d: Int) {
  require c >= 0, d >= 0, max(a, 0) + max(b, 0) == c + d
  claim factor * pow10(a) * pow10(b) == factor * pow10(c) * pow10(d)

  pow10_of_sum(max(a, 0), max(b, 0))
  pow10_of_sum(c, d)
}

// The place of the first digit decides, and then the digits, filled out with zeros to one `length`.
pub proof fn compare_by_point(a: Value, a_count: Int, b: Value, b_count: Int, length: Int) {
  require a.has_digits(a_count), b.has_digits(b_count), length >= a_count, length >= b_count

  spec (a_point, b_point) = (a_count + a.exponent, b_count + b.exponent)
  claim a.is_nearer_zero(b)
    == if a_point != b_point {
      a_point < b_point
    } else {
      a.digits * pow10(length - a_count) < b.digits * pow10(length - b_count)
    }

  unit = min(a_point, b_point) - length
  compare_in_units(a, b, unit)
  zeros_add_digits(a.digits, a_count, a.exponent - unit)
  zeros_add_digits(b.digits, b_count, b.exponent - unit)
  if a_point < b_point { pow10_grows(a_point - unit, b_point - unit - 1) }
  if b_point < a_point { pow10_grows(b_point - unit, a_point - unit - 1) }
}

proof fn zeros_add_digits(digits: Int, count: Int, zeros: Int) {
  require count >= 1, zeros >= 0, pow10(count - 1) <= digits < pow10(count)
  claim pow10(count + zeros - 1) <= digits * pow10(zeros) < pow10(count + zeros)
}

pub proof fn same_binary(a: Value, b: Value, mantissa: Int, twos: Int) {
  require a.negative == b.negative, a.is_binary(mantissa, twos), b.is_binary(mantissa, twos)
  claim a.equals(b)
}

pub proof fn cancel(a: Int, b: Int, factor: Int) {
  require factor > 0
  claim (a * factor < b * factor) == (a < b) and (a * factor == b * factor) == (a == b)
}
