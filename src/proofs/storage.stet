part of storage

pub proof fn is_judged_by_value(storage: Storage, number: Number) {
  claim if number.shape() returns shape {
    (storage.verdict(shape) is :exact | :misprinted) == storage.has(number.value())
      and (storage is :float(_) or storage.verdict(shape) is :exact | :damaged)
  }

  if storage is :integer(integer) { integers_are_judged_by_value(integer, number) }
}

proof fn integers_are_judged_by_value(integer: IntegerType, number: Number) {
  claim if number.shape() returns shape {
    Storage.integer(integer).verdict(shape)
      == if integer.has(number.value()) { Verdict.exact } else { :damaged }
  }

  if number.shape() returns shape {
    value = number.value()
    prove pow2(8 * integer.bytes) == 2 * pow2(8 * integer.bytes - 1)
    prove value.top() >= 0 and (value.top() > 0 or not value.negative)
    prove (shape.places == 0) == value.fits_places(0)
  }
}

spec fn is_held(storage: Storage, number: Number) -> Bool {
  number.shape() returns _ and storage.verdict(number.shape()) is :exact | :misprinted
}

proof fn a_held_value_is_its_slot(storage: Storage, number: Number) {
  require is_held(storage, number)
  claim if storage.slot(number) returns slot {
    (slot is some(:exactly(held)) and held.value() == number.value())
      or (slot is some(:float(_, negative, float))
        and negative == number.value().negative
        and number.value().is_binary(float.mantissa, float.exponent))
  }

  is_judged_by_value(storage, number)
  if storage is :float(format) and number.to_binary() returns some((_, leading)) {
    if number is :long(long) {
      floats.floats_are_within_reach(format, long.value(), long.digits.size)
    }

    prove leading.leads(number.value())
    floats.exact_just_if_held(format, leading, number.value())
  }
}

pub proof fn held_values_stay_apart(storage: Storage, a: Number, b: Number) {
  require is_held(storage, a), is_held(storage, b)
  claim if storage.slot(a) returns first and storage.slot(b) returns second {
    first is not none and (first != second or a.value().equals(b.value()))
  }

  a_held_value_is_its_slot(storage, a)
  if storage.slot(a) returns some(:float(format, negative, float))
      and storage.slot(b) returns second
      and second == :float(format, negative, float) {
    exact.same_binary(a.value(), b.value(), float.mantissa, float.exponent)
  }
}

pub proof fn room_is_counted_in_digits(storage: Storage, digits: Int) {
  require digits >= 1
  claim if storage is :integer(integer) {
    storage.has_wholes(digits) == (digits <= integer.safe_digits)
  }

  claim if storage is :decimal(decimal) {
    storage.has_wholes(digits) == (digits <= decimal.precision - decimal.scale)
  }

  if storage is :integer(integer) { an_integer_has_its_safe_digits(integer, digits) }
  if storage is :decimal(decimal) { a_decimal_has_its_whole_digits(decimal, digits) }
}

proof fn an_integer_has_its_safe_digits(integer: IntegerType, digits: Int) {
  require digits >= 1
  claim Storage.integer(integer).has_wholes(digits) == (digits <= integer.safe_digits)

  // The least positive number that it lacks has one digit more than is safe.
  (most, end) = (integer.safe_digits, pow2(8 * integer.bytes - Int(integer.is_signed)))
  prove pow10(most) <= end < pow10(most + 1) by { cases integer }

  if digits <= most { pow10_grows(digits, most) }
}

proof fn a_decimal_has_its_whole_digits(decimal: DecimalType, digits: Int) {
  require digits >= 1
  claim Storage.decimal(decimal).has_wholes(digits) == (digits <= decimal.precision - decimal.scale)

  most = decimal.precision - decimal.scale
  if digits <= most { pow10_grows(digits, most) }
}
