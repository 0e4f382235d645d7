part of shapes

proof fn digits_are_counted(shape: Shape, value: Value, count: Int) {
  require value.has_digits(count)
  require shape.places == min(max(-value.exponent, 0), 255)
  require shape.whole_digits == min(max(count + value.exponent, 0), 255)
  claim shape.counts_digits_of(value)

  prove every n in 0..255 {
    (shape.places <= n) == value.fits_places(n)
      and (shape.whole_digits <= n) == value.is_under(pow10(n))
  } by {
    places_needed(value, count, n)
    whole_digits_needed(value, count, n)
  }
}

proof fn bits_are_counted(shape: Shape, value: Value, leading: Binary) {
  require leading.leads(value), shape.negative == value.negative
  require shape.bits == min(
    leading.width - Int(value.negative and leading.top == 1 << 63 and not leading.is_cut),
    255,
  )
  claim shape.counts_bits_of(value)

  prove every n in 0..255 { (shape.bits <= n) == fits_bits(value, n) } by {
    width_is_exact(leading, value, n)
    prove pow2(-n) == 1
  }
}

proof fn bits_overflow(shape: Shape, value: Value, count: Int) {
  require value.has_digits(count), count + value.exponent > 400, shape.negative == value.negative
  require shape.places > 0 or shape.bits == 255
  claim shape.counts_bits_of(value)

  large_is_wide(value, count, 85)
  prove every n in 0..255 { not fits_bits(value, n) } by {
    pow2_grows(n + 1, 255)
    cancel(pow2(n), pow2(255), value.bottom())
  }
}
