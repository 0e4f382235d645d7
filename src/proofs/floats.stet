part of floats

proof fn overflow_by_bits(format: Format, leading: Binary) {
  claim (format.round(leading) is none)
    == not leading.is_under((2 << format.precision) - 1, format.max_width - format.precision - 1)

  gap = format.max_width - format.precision + 63 - leading.width
  if gap >= 0 { pow2_is_shift(gap) }
  if gap > 64 { pow2_grows(64, gap) }
}

proof fn nearest_by_bits(format: Format, leading: Binary) {
  claim if format.round(leading) is some(rounded) {
    is_nearest_by_bits(format, leading, rounded.float)
  }

  claim if format.round(leading) is some(rounded) {
    rounded.is_exact == leading.is_exactly(rounded.float.mantissa, rounded.float.exponent)
  }

  if format.round(leading) is some(rounded) {
    gap = rounded.float.exponent + 62 - leading.width
    pow2_is_shift(gap)
    pow2_is_shift(gap + 2)
    if gap > 62 { pow2_grows(63, gap) }
  }
}

spec fn is_nearest_by_bits(format: Format, leading: Binary, float: Float) -> Bool {
  (twos, is_even) = (float.exponent - 2, float.mantissa % 2 == 0)
  is_closer_below =
    float.mantissa == 1 << (format.precision - 1) and float.exponent > format.min_exponent
  low = 4 * float.mantissa - if is_closer_below { 1 } else { 2 }
  high = 4 * float.mantissa + 2
  format.has_float(float)
    and (float.mantissa >= 1 << (format.precision - 1) or float.exponent == format.min_exponent)
    and (float.mantissa == 0 or not leading.is_under(low, twos))
    and (is_even or not leading.is_exactly(low, twos))
    and (leading.is_under(high, twos) or (is_even and leading.is_exactly(high, twos)))
}

proof fn exact_by_bits(format: Format, leading: Binary, float: Float) {
  require format.has_float(float), leading.is_exactly(float.mantissa, float.exponent)
  claim format.round(leading)?.is_exact == true

  gap = float.exponent + 64 - leading.width
  if gap > 63 { pow2_grows(64, gap) }
  pow2_is_shift(gap)
  prove gap >= 64 - format.precision
  exponent = max(leading.width - format.precision, format.min_exponent)
  dropped = 64 - (leading.width - exponent)
  prove 64 - format.precision <= dropped <= gap
  kept = float.mantissa * (1 << (gap - dropped))
  drops_nothing(leading.top, dropped, kept)
  prove kept < 1 << format.precision
}

proof fn drops_nothing(word: u64, count: Int, kept: Int) {
  require 2 <= count <= 63, word == kept * (1 << count)
  claim drop_bits(word, count, false).0 == kept and drop_bits(word, count, false).1
}

// So the digits and the exponents that Binary.of leaves out can't belong to a float.
pub proof fn floats_are_within_reach(format: Format, value: Value, count: Int) {
  require value.has_digits(count)
  claim if format.has(value) { count <= 1000 and -400 <= count + value.exponent <= 400 }

  prove every float: Float {
    if format.has_float(float) and value.is_binary(float.mantissa, float.exponent) {
      count <= 1000 and -400 <= count + value.exponent <= 400
    }
  } by {
    binary.is_within_reach_if_binary(value, count, float.mantissa, float.exponent)
  }
}

pub proof fn exact_just_if_held(format: Format, leading: Binary, value: Value) {
  require leading.leads(value)
  claim (format.round(leading)?.is_exact == true) == format.has(value)
  claim if format.round(leading) is some(rounded) and rounded.is_exact {
    rounded.float.mantissa > 0 and value.is_binary(rounded.float.mantissa, rounded.float.exponent)
  }

  nearest_by_bits(format, leading)
  if format.round(leading) is some(rounded) {
    leading_bits_decide(leading, value, rounded.float.mantissa, rounded.float.exponent)
  }

  prove every float: Float {
    if format.has_float(float) and value.is_binary(float.mantissa, float.exponent) {
      format.round(leading)?.is_exact == true
    }
  } by {
    leading_bits_decide(leading, value, float.mantissa, float.exponent)
    exact_by_bits(format, leading, float)
  }
}
