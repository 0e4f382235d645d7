part of shapes

proof fn digits_are_counted(shape: Shape, value: Value, count: Int) {
  require value.has_digits(count)
  require shape.places == min(max(-value.exponent, 0), 255)
  require shape.whole_digits == min(max(count + value.exponent, 0), 255)
  claim shape.counts_digits_of(value)

  prove every n in 0..255 {
    (shape.places <= n) == value.fits_places(n)
      and (shape.whole_digits <= n) == value.is_under(pow10(n))
  } by {
    places_needed(value, count, n)
    whole_digits_needed(value, count, n)
  }
}

proof fn bits_are_counted(shape: Shape, value: Value, leading: Binary) {
  require leading.leads(value), shape.negative == value.negative, shape.places == 0
  require shape.bits == min(
    leading.width - Int(value.negative and leading.top == 1 << 63 and not leading.is_cut),
    255,
  )
  claim shape.counts_bits_of(value)

  prove every n in 0..255 { (shape.bits <= n) == fits_bits(value, n) } by {
    width_is_exact(leading, value, n)
  }
}

proof fn bits_overflow(shape: Shape, value: Value, count: Int) {
  require value.has_digits(count), count + value.exponent > 400, shape.negative == value.negative
  require shape.bits == if shape.places > 0 { 0 } else { 255 }
  claim shape.counts_bits_of(value)

  large_is_wide(value, count, 85)
  prove every n in 0..255 { not fits_bits(value, n) } by { pow2_grows(n + 1, 255) }
}

proof fn floats_are_found(shape: Shape, value: Value, leading: Binary) {
  require leading.leads(value), every format: Format { format.round(leading) returns _ }
  require every format: Format {
    (shape.as_float(format) is :exact | :misprinted) == (format.round(leading)?.is_exact == true)
  }

  claim shape.finds_floats_of(value)

  prove every format: Format {
    format.has(value) == (format.round(leading)?.is_exact == true)
  } by {
    exact_just_if_held(format, leading, value)
  }
}

proof fn no_float_is_found(shape: Shape, value: Value, count: Int) {
  require value.has_digits(count), count > 1000 or not (-400 <= count + value.exponent <= 400)
  require every format: Format { shape.as_float(format) is :prints_back | :damaged }
  claim shape.finds_floats_of(value)

  prove every format: Format { not format.has(value) } by {
    floats_are_within_reach(format, value, count)
  }
}

proof fn one_shape_fits(a: Shape, b: Shape, value: Value) {
  require a.counts_digits_of(value),
    a.counts_bits_of(value),
    b.counts_digits_of(value),
    b.counts_bits_of(value)
  claim a.negative == b.negative
    and a.places == b.places
    and a.whole_digits == b.whole_digits
    and a.bits == b.bits

  (places, whole, bits) =
    (min(a.places, b.places), min(a.whole_digits, b.whole_digits), min(a.bits, b.bits))
  prove places == 255 or value.fits_places(places)
}
