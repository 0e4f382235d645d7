// A value's shape is all that any type's verdict on it depends on. A column has few shapes however
// many rows it has, so counting them judges every type in one pass, even a decimal whose scale is
// only chosen at the end.
part proofs/shapes

import ./binary { Binary, large_is_wide, width_is_exact }
import ./digits { Digits }
import ./exact { Value, cancel, places_needed, whole_digits_needed }
import ./floats { Float, Format, exact_just_if_held, floats_are_within_reach }
import ./word { Word }

pub type Verdict =
  | exact        // It's held exactly, and prints back.
  | misprinted   // It's held exactly, but prints as a shorter number.
  | prints_back  // It's held as another number, but prints back.
  | damaged      // It comes back as another number, or can't be stored.

// A count stops at 255, which is more than any type has room for.
pub data Shape {
  negative: Bool = false,
  bits: u8 = 0,  // What a whole number needs in two's complement, apart from the sign.
  whole_digits: u8 = 0,
  places: u8 = 0,
  as_floats: [Verdict; 3] = [:exact; 3],
}

// Whether its counts of digits are the fewest that the value can be written with.
pub spec fn Shape.counts_digits_of(self, value: Value) -> Bool {
  every n in 0..255 {
    (@places <= n) == value.fits_places(n) and (@whole_digits <= n) == value.is_under(pow10(n))
  }
}

// Whether it has the value's sign, and if that's whole, the fewest bits that it can be written
// with.
pub spec fn Shape.counts_bits_of(self, value: Value) -> Bool {
  @negative == value.negative
    and if @places > 0 {
      @bits == 0
    } else {
      every n in 0..255 { (@bits <= n) == fits_bits(value, n) }
    }
}

// Whether it's at least -2^n, and below 2^n.
pub spec fn fits_bits(value: Value, n: Int) -> Bool {
  if value.negative { value.is_at_most(pow2(n)) } else { value.is_under(pow2(n)) }
}

// Whether it says of just the formats that have the value that they hold it.
pub spec fn Shape.finds_floats_of(self, value: Value) -> Bool {
  every format: Format {
    (@as_float(format) is :exact | :misprinted) == format.has(value)
  }
}

pub fn Shape.as_float(self, format: Format) -> Verdict { @as_floats[Int(format)] }

pub fn Shape.of_digits(number: Digits) -> Shape {
  claim result.finds_floats_of(number.value()) by {
    if not binary.is_within_reach(number) {
      no_float_is_found(result, number.value(), number.digits.size)
    } else if not number.is_zero() {
      floats_are_found(result, number.value(), Binary.of(number))
    }
  }

  claim result.counts_bits_of(number.value()) by {
    if number.point > 400 {
      bits_overflow(result, number.value(), number.digits.size)
    } else if not number.is_zero() and result.places == 0 {
      bits_are_counted(result, number.value(), Binary.of(number))
    }
  }

  claim result.counts_digits_of(number.value()) by {
    if not number.is_zero() {
      digits_are_counted(result, number.value(), number.digits.size)
    }
  }

  if number.is_zero() { return Shape {} }
  measure(number.negative, number.digits.size, number.point, Binary.of(number), (format, float) => {
    printed = format.printed(float)
    printed.point == number.point and printed.digits == number.digits
  })
}

pub inline fn Shape.of_word(number: Word) -> Shape {
  claim result.finds_floats_of(number.value()) by {
    if number.digits != 0 { floats_are_found(result, number.value(), number.to_binary()) }
  }

  claim result.counts_bits_of(number.value()) by {
    if number.digits != 0 and result.places == 0 {
      bits_are_counted(result, number.value(), number.to_binary())
    }
  }

  claim result.counts_digits_of(number.value()) by {
    if number.digits != 0 { digits_are_counted(result, number.value(), number.count) }
  }

  if number.digits == 0 { return Shape {} }
  measure(number.negative, number.count, number.point(), number.to_binary(), (format, float) => {
    number.is_printed_by(format, float)
  })
}

// The two paths read the same value, and find the same shape, except perhaps for whether a float
// prints it back.
pub proof fn both_paths_agree(text: [u8]) {
  claim if Word.parse(text) returns some(short) and Digits.parse(text) returns parsed {
    parsed is some(long) and long.value() == short.value()
  }

  claim if Word.parse(text) returns some(short)
      and Digits.parse(text) returns some(long)
      and Shape.of_word(short) returns fast
      and Shape.of_digits(long) returns slow {
    Shape { ..fast, as_floats: slow.as_floats } == slow and every format: Format {
      (fast.as_float(format) is :exact | :misprinted)
        == (slow.as_float(format) is :exact | :misprinted)
    }
  }

  if Word.parse(text) returns some(short)
      and Digits.parse(text) returns some(long)
      and Shape.of_word(short) returns fast
      and Shape.of_digits(long) returns slow {
    one_shape_fits(fast, slow, short.value())
  }
}

// Finds the shape of a number that has `count` significant digits, the first of them `point` places
// before the point. `prints_as` says whether a float prints as that number.
inline fn measure(
  negative: Bool,
  count: Int,
  point: Int,
  magnitude: Binary,
  prints_as: fn(Format, Float) -> Bool,
) -> Shape {
  places = max(count - point, 0)
  is_power_of_two = (magnitude.top == 1 << 63) & (not magnitude.is_cut)
  Shape {
    negative,
    bits: if places > 0 { 0 } else { capped(magnitude.width - Int(negative & is_power_of_two)) },
    whole_digits: capped(max(point, 0)),
    places: capped(places),
    as_floats: [
      float_verdict(:float16, count, magnitude, prints_as),
      float_verdict(:float32, count, magnitude, prints_as),
      float_verdict(:float64, count, magnitude, prints_as),
    ],
  }
}

fn capped(count: Int) -> u8 { u8(min(count, 255)) }

inline fn float_verdict(
  format: Format,
  count: Int,
  magnitude: Binary,
  prints_as: fn(Format, Float) -> Bool,
) -> Verdict {
  claim (result is :exact | :misprinted) == (format.round(magnitude)?.is_exact == true)

  nearest = format.round(magnitude) else return :damaged
  prints_back = (count <= format.safe_digits and format.is_normal(nearest.float))
    or (count <= format.max_digits and prints_as(format, nearest.float))

  verdict(nearest.is_exact, prints_back)
}

table verdict(is_exact: Bool, prints_back: Bool) -> Verdict {
  true  | true  => :exact
  true  | false => :misprinted
  false | true  => :prints_back
  false | false => :damaged
}
