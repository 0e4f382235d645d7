// What a number is, for claims: a fraction whose top and bottom have no limit. Nothing here is
// compiled.

// The magnitude is digits * 10^exponent.
pub spec data Value { negative: Bool, digits: Int, exponent: Int }

// It's also top / bottom.
pub spec fn Value.top(self) -> Int { @digits * pow10(@exponent) }

pub spec fn Value.bottom(self) -> Int { pow10(-@exponent) }

// Whether it can be written with this many digits after the point.
pub spec fn Value.fits_places(self, places: Int) -> Bool { @top() * pow10(places) % @bottom() == 0 }

// These compare its magnitude with a whole number.
pub spec fn Value.is_under(self, limit: Int) -> Bool { @top() < limit * @bottom() }

pub spec fn Value.is_at_most(self, limit: Int) -> Bool { @top() <= limit * @bottom() }

// Whether it has this many digits, and the last of them isn't 0.
pub spec fn Value.has_digits(self, count: Int) -> Bool {
  count >= 1 and pow10(count - 1) <= @digits < pow10(count) and @digits % 10 != 0
}

pub proof fn places_needed(value: Value, count: Int, places: Int) {
  require value.has_digits(count), places >= 0
  claim value.fits_places(places) == (value.exponent + places >= 0)

  (digits, exponent) = (value.digits, value.exponent)
  if exponent >= 0 {
    prove value.bottom() == 1
  } else if exponent + places >= 0 {
    pow10_of_sum(exponent + places, -exponent)
    division_is_unique(
      digits * pow10(places),
      pow10(-exponent),
      digits * pow10(exponent + places),
      0,
    )
  } else {
    short = pow10(-exponent - places - 1)
    pow10_of_sum(-exponent - places, places)
    prove value.bottom() == 10 * short * pow10(places)
    prove value.top() == digits
    if value.fits_places(places) {
      quotient = digits * pow10(places) / value.bottom()
      prove digits * pow10(places) == quotient * value.bottom()
      cancel(digits, 10 * (quotient * short), pow10(places))
    }
  }
}

pub proof fn whole_digits_needed(value: Value, count: Int, whole: Int) {
  require value.has_digits(count), whole >= 0
  claim value.is_under(pow10(whole)) == (count + value.exponent <= whole)

  (up, down) = (max(value.exponent, 0), max(-value.exponent, 0))
  prove pow10(value.exponent) == pow10(up) and pow10(-value.exponent) == pow10(down)
  pow10_of_sum(whole, down)
  pow10_of_sum(count, up)
  pow10_of_sum(count - 1, up)
  cancel(pow10(count - 1), value.digits, pow10(up))
  cancel(value.digits, pow10(count), pow10(up))
  if count + up <= whole + down {
    pow10_grows(count + up, whole + down)
  } else {
    pow10_grows(whole + down, count - 1 + up)
  }
}

pub proof fn cancel(a: Int, b: Int, factor: Int) {
  require factor > 0
  claim (a * factor < b * factor) == (a < b) and (a * factor == b * factor) == (a == b)
}
