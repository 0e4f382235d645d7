part of binary

// Only the fives of a power of ten take any work, since its twos just move the point.
pub proof fn fives_suffice(leading: Binary, value: Value, up: Int, down: Int) {
  require up >= 0, down >= 0, up - down == value.exponent + 64 - leading.width
  require is_quotient(
    leading.top,
    leading.is_cut,
    value.digits * pow5(value.exponent) * pow2(up),
    pow5(-value.exponent) * pow2(down),
  )
  claim leading.leads(value)

  (exponent, twos) = (value.exponent, 64 - leading.width)
  (top, bottom) = (value.digits * pow5(exponent), pow5(-exponent))
  rescale(leading.top, leading.is_cut, top, bottom, up, down)
  (all_up, all_down) = (max(exponent, 0) + max(twos, 0), max(-exponent, 0) + max(-twos, 0))
  rescale(leading.top, leading.is_cut, top, bottom, all_up, all_down)
  twos_gather(value.digits, exponent, twos)
  twos_gather(1, -exponent, -twos)
}

proof fn twos_gather(factor: Int, tens: Int, twos: Int) {
  claim factor * pow10(tens) * pow2(twos) == factor * pow5(tens) * pow2(max(tens, 0) + max(twos, 0))
}

proof fn bits_of_fives(fives: Int) {
  require fives >= 0
  claim pow5(fives) <= pow2(fives * 7 / 3 + 1)

  if fives >= 3 { bits_of_fives(fives - 3) }
}

proof fn shift_is_enough(number: Int, width: Int, shift: Int, fives: Int) {
  require width >= 1, shift >= 0, fives >= 0, number >= pow2(width - 1)
  require width + shift >= 66 + fives * 7 / 3
  claim number * pow2(shift) >= pow2(63) * pow5(fives)

  bits_of_fives(fives)
  pow2_of_sum(width - 1, shift)
  pow2_of_sum(63, fives * 7 / 3 + 1)
  pow2_grows(64 + fives * 7 / 3, width - 1 + shift)
}

// The value and mantissa * 2^twos compare as their leading bits do, at the value's scale.
proof fn compare_at_scale(leading: Binary, value: Value, mantissa: Int, twos: Int) {
  spec gap = twos + 64 - leading.width
  spec left = value.top() * pow2(64 - leading.width) * pow2(-gap)
  spec right = mantissa * pow2(gap) * (value.bottom() * pow2(leading.width - 64))
  claim (value.top() * pow2(-twos) < mantissa * value.bottom() * pow2(twos)) == (left < right)
  claim value.is_binary(mantissa, twos) == (left == right)

  (own, apart) = (64 - leading.width, twos + 64 - leading.width)
  (up, down) = (max(own, 0) + max(-apart, 0), max(-own, 0) + max(apart, 0))
  shared = min(up, down)
  powers_gather(own, -apart)
  powers_gather(-own, apart)
  powers_gather(-twos, shared)
  powers_gather(twos, shared)
  multiply_both_sides(pow2(own) * pow2(-apart), pow2(-twos) * pow2(shared), value.top())
  multiply_both_sides(
    pow2(-own) * pow2(apart),
    pow2(twos) * pow2(shared),
    mantissa * value.bottom(),
  )
}

proof fn powers_gather(m: Int, n: Int) { claim pow2(m) * pow2(n) == pow2(max(m, 0) + max(n, 0)) }

// Leading bits tell how a value compares with any number that has no lower bit than they do.
pub proof fn compare_with_leading(leading: Binary, value: Value, mantissa: Int, twos: Int) {
  require leading.leads(value), twos + 64 - leading.width >= 0

  spec aligned = mantissa * pow2(twos + 64 - leading.width)
  claim (value.top() * pow2(-twos) < mantissa * value.bottom() * pow2(twos))
    == (leading.top < aligned)
  claim value.is_binary(mantissa, twos) == (leading.top == aligned and not leading.is_cut)

  compare_at_scale(leading, value, mantissa, twos)
  prove pow2(-(twos + 64 - leading.width)) == 1
}

// A value is above any number of up to 64 bits that has a lower bit than its leading ones do.
pub proof fn is_above_finer(leading: Binary, value: Value, mantissa: u64, twos: Int) {
  require leading.leads(value), twos + 64 - leading.width < 0
  claim value.top() * pow2(-twos) > mantissa * value.bottom() * pow2(twos)

  compare_at_scale(leading, value, mantissa, twos)
  gap = twos + 64 - leading.width
  (scaled, unit) =
    (value.top() * pow2(64 - leading.width), value.bottom() * pow2(leading.width - 64))
  cancel(1 << 63, leading.top, unit)
  cancel(mantissa, 1 << 64, unit)
  cancel(2, pow2(-gap), scaled)
}

pub proof fn leading_bits_decide(leading: Binary, value: Value, mantissa: u64, twos: Int) {
  require leading.leads(value)
  claim value.is_binary(mantissa, twos) == leading.is_exactly(mantissa, twos)
  claim value.is_under_binary(mantissa, twos) == leading.is_under(mantissa, twos)

  if twos + 64 - leading.width < 0 {
    is_above_finer(leading, value, mantissa, twos)
  } else {
    compare_with_leading(leading, value, mantissa, twos)
  }
}

pub proof fn width_is_exact(leading: Binary, value: Value, twos: Int) {
  require leading.leads(value)
  claim value.is_under_power(twos) == (leading.width <= twos)
  claim value.is_binary(1, twos)
    == (leading.width == twos + 1 and leading.top == 1 << 63 and not leading.is_cut)

  gap = twos + 64 - leading.width
  if gap < 0 {
    is_above_finer(leading, value, 1, twos)
  } else {
    compare_with_leading(leading, value, 1, twos)
    pow2_is_shift(gap)
    if gap >= 64 { pow2_grows(64, gap) }
    if gap <= 62 { pow2_grows(gap, 62) }
  }
}

// So the single-word path and the multiword one find the same bits for the same value.
pub proof fn leading_bits_are_unique(a: Binary, b: Binary, value: Value) {
  require a.leads(value), b.leads(value)
  claim a == b

  width_is_exact(a, value, a.width)
  width_is_exact(b, value, a.width)
  width_is_exact(a, value, b.width)
  width_is_exact(b, value, b.width)
  compare_with_leading(b, value, a.top, a.width - 64)
  compare_with_leading(a, value, b.top, a.width - 64)
}

// A digit is worth more than three bits.
proof fn bits_of_tens(tens: Int) {
  require tens >= 0
  claim pow2(3 * tens) <= pow10(tens)

  if tens > 0 { bits_of_tens(tens - 1) }
}

pub proof fn large_is_wide(value: Value, count: Int, tens: Int) {
  require count >= 1, value.digits >= pow10(count - 1), 0 <= tens < count + value.exponent
  claim not value.is_under_power(3 * tens)

  (up, down) = (max(value.exponent, 0), max(-value.exponent, 0))
  prove pow10(value.exponent) == pow10(up) and pow10(-value.exponent) == pow10(down)
  bits_of_tens(tens)
  pow10_of_sum(count - 1, up)
  pow10_of_sum(tens, down)
  pow10_grows(tens + down, count - 1 + up)
}

proof fn small_is_narrow(value: Value, count: Int, tens: Int) {
  require count >= 0,
    0 <= value.digits < pow10(count),
    tens >= 0,
    count + value.exponent + tens == 0
  claim value.is_under_power(-3 * tens)

  bits_of_tens(tens)
  pow10_of_sum(count, tens)
  cancel(value.digits, pow10(count), pow10(tens))
}

pub proof fn is_within_reach_if_binary(value: Value, count: Int, mantissa: u64, twos: Int) {
  require value.has_digits(count), value.is_binary(mantissa, twos), -1074 <= twos <= 1024
  claim count <= 1000 and -400 <= count + value.exponent <= 400

  point = count + value.exponent
  prove value.top() > 0
  leading = Binary {
    top: mantissa <<% mantissa.leading_zeros(),
    width: mantissa.bit_width() + twos,
    is_cut: false,
  }

  binary_leads(value, mantissa, twos, leading)
  if point > 400 {
    large_is_wide(value, count, 399)
    width_is_exact(leading, value, 3 * 399)
  } else if point < -400 {
    small_is_narrow(value, count, -point)
    width_is_exact(leading, value, 3 * point)
  } else if count > 1000 {
    fraction_is_short(value.digits, -value.exponent, mantissa, twos, 1074)
    bits_of_tens(900)
    pow2_grows(64 + 1074 * 7 / 3 + 1, 3 * 900)
    pow10_grows(900, count - 1)
  }
}

proof fn binary_leads(value: Value, mantissa: u64, twos: Int, leading: Binary) {
  require mantissa > 0, value.is_binary(mantissa, twos), not leading.is_cut
  require leading.top == mantissa <<% mantissa.leading_zeros(),
    leading.width == mantissa.bit_width() + twos
  claim leading.leads(value)

  gap = twos + 64 - leading.width
  pow2_is_shift(gap)
  prove leading.top == mantissa * pow2(gap) and pow2(-gap) == 1
  compare_at_scale(leading, value, mantissa, twos)
}

// A binary fraction ends within as many places as it has bits after the point.
proof fn fraction_is_short(digits: Int, places: Int, mantissa: u64, twos: Int, most: Int) {
  require digits > 0, digits % 10 != 0, places > 0, most >= 0, twos >= -most
  require digits * pow2(-twos) == mantissa * pow10(places) * pow2(twos)
  claim digits < pow2(64 + most * 7 / 3 + 1)

  bits = max(-twos, 0)
  prove pow2(-twos) == pow2(bits)
  if places > bits {
    pow10_of_sum(places - bits - 1, bits)
    tenth = mantissa * pow10(places - bits - 1) * pow5(bits) * pow2(twos)
    cancel(digits, 10 * tenth, pow2(bits))
  } else {
    tens_are_fives_and_twos(places)
    pow2_grows(places, bits)
    prove pow2(twos) == 1
    cancel(pow2(places), pow2(bits), digits)
    prove digits * pow2(places) <= mantissa * pow5(places) * pow2(places)
    bits_of_fives(places)
    pow2_grows(places * 7 / 3 + 1, most * 7 / 3 + 1)
    pow2_of_sum(64, most * 7 / 3 + 1)
    cancel(mantissa, 1 << 64, pow5(places))
  }
}
