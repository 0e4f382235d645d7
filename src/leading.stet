// Finds the leading bits of sixteen numerals. A lane that isn't a number goes through every step
// too, so the arithmetic wraps.
import ./numerals { Numerals }
import ./vectors { Lanes, lanes, load, look_up, table_of }

// A value is about (top, next, last) * 2^(width - bias - 96), where `top` has its highest bit set.
pub data Leading { width: Lanes, top: Lanes, next: Lanes, last: Lanes }

// Entry i of these tables is about 10^(i - 23): how many bits it has before the point, plus `bias`,
// and its first 96 bits, rounded up.
pub const unit_power: u32 = 23
pub const bias: u32 = 128
pub const power_widths = table_of(at => u32(power_of_ten(at - unit_power).0 + bias))
pub const power_tops = table_of(at => u32(power_of_ten(at - unit_power).1 >> 64))
const power_middles = table_of(at => u32.wrap(power_of_ten(at - unit_power).1 >> 32))
const power_bottoms = table_of(at => u32.wrap(power_of_ten(at - unit_power).1))

fn power_of_ten(exponent: Int) -> (Int, i128) {
  var power: i128 = 1
  for _ in 0..exponent.abs() { power *= 10 }
  var (numerator, denominator) = if exponent < 0 { (i128(1), power) } else { (power, i128(1)) }
  var width = 0, bits: i128 = 0
  while numerator >= denominator { (denominator, width) = (2 * denominator, width + 1) }
  while 2 * numerator < denominator { (numerator, width) = (2 * numerator, width - 1) }
  for _ in 0..96 {
    bits = 2 * bits + 2 * numerator / denominator
    numerator = 2 * numerator % denominator
  }

  (width, bits + Int(numerator != 0))
}

// Returns the lowest 32 bits of the number that the digits spell.
pub inline fn low_bits(numbers: Numerals, vector: Int, is_short: Bool) -> Lanes {
  (low, middle) = (load(numbers.low, vector), load(numbers.middle, vector))
  high = if is_short { [u32(0); 16] } else { load(numbers.high, vector) }
  lanes(k => (high[k] *% u32.wrap(10_000_000_000_000_000)) +% (middle[k] *% 100_000_000) +% low[k])
}

// A short numeral has up to nine digits. A whole one's bits are exact.
pub inline fn Leading.of_short_wholes(numbers: Numerals, vector: Int) -> Leading {
  digits = low_bits(numbers, vector, true)
  shift = lanes(k => u32(digits[k].leading_zeros()) & 31)
  top = lanes(k => digits[k] <<% (shift[k] & 31))
  Leading { width: lanes(k => bias + 32 - shift[k]), top, next: [0; 16], last: [0; 16] }
}

// A product of 64 bits is precise enough.
pub inline fn Leading.of_short(numbers: Numerals, vector: Int) -> Leading {
  (digits, places) = (low_bits(numbers, vector, true), load(numbers.places, vector))
  power = lanes(k => unit_power -% places[k])
  (tops, middles) = (look_up(power_tops, power), look_up(power_middles, power))
  shift = lanes(k => u32(digits[k].leading_zeros()) & 31)
  scaled = lanes(k => digits[k] <<% (shift[k] & 31))

  // Adding 2 makes up for the bits that are left out, so that the product is never too low.
  part = lanes(k => high_half(scaled[k], middles[k]) +% 2)
  next = lanes(k => (scaled[k] *% tops[k]) +% part[k])
  top = lanes(k => high_half(scaled[k], tops[k]) +% u32(next[k] < part[k]))
  widths = look_up(power_widths, power)
  width = lanes(k => widths[k] +% 32 -% shift[k])
  normalized(Leading { width, top, next, last: [0; 16] })
}

// The digits make a number of three words, which move up until the first isn't 0.
pub inline fn Leading.of_long_wholes(numbers: Numerals, vector: Int) -> Leading {
  (low, middle) = (load(numbers.low, vector), load(numbers.middle, vector))
  (upper_high, upper_low) = append_group(load(numbers.high, vector), middle)
  (carry, third) = append_group(upper_low, low)
  (first, second) = append_group(upper_high, carry)
  a = lanes(k => by_length(first[k], second[k], first[k], second[k], third[k]))
  b = lanes(k => by_length(first[k], second[k], second[k], third[k], 0))
  c = lanes(k => by_length(first[k], second[k], third[k], 0, 0))
  shift = lanes(k => u32(a[k].leading_zeros()) & 31)
  Leading {
    width: lanes(k => by_length(first[k], second[k], bias + 96, bias + 64, bias + 32) -% shift[k]),
    top: lanes(k => shift_in(a[k], b[k], shift[k])),
    next: lanes(k => shift_in(b[k], c[k], shift[k])),
    last: lanes(k => c[k] <<% (shift[k] & 31)),
  }
}

// Picks a result by how many words the number has.
inline fn by_length(first: u32, second: u32, if_three: u32, if_two: u32, if_one: u32) -> u32 {
  if first != 0 { if_three } else if second != 0 { if_two } else { if_one }
}

// Returns the high and low words of number * 10^8 + group.
inline fn append_group(number: Lanes, group: Lanes) -> (Lanes, Lanes) {
  low = lanes(k => (number[k] *% 100_000_000) +% group[k])
  (lanes(k => high_half(number[k], 100_000_000) +% u32(low[k] < group[k])), low)
}

inline fn shift_in(word: u32, next: u32, count: u32) -> u32 {
  (word <<% (count & 31)) | (next >> 1 >> (~count & 31))
}

// From this value of `high` on, the digits may not fit in 64 bits, so the last eight are left out.
pub const too_high: u32 = 1844

pub inline fn Leading.of_long(numbers: Numerals, vector: Int) -> Leading {
  (low, middle) = (load(numbers.low, vector), load(numbers.middle, vector))
  (high, places) = (load(numbers.high, vector), load(numbers.places, vector))
  power = lanes(k => (if high[k] >= too_high { unit_power + 8 } else { unit_power }) -% places[k])
  (tops, middles) = (look_up(power_tops, power), look_up(power_middles, power))
  (bottoms, widths) = (look_up(power_bottoms, power), look_up(power_widths, power))

  var product = Leading { width: [0; 16], top: [0; 16], next: [0; 16], last: [0; 16] }
  for k in 0..16 {
    upper = u64(high[k]) * 100_000_000 + u64(middle[k])
    whole = (upper *% 100_000_000) +% u64(low[k])
    digits = if u64(high[k]) >= too_high { upper } else { whole }
    shift = u64(digits.leading_zeros()) & 63
    scaled = digits <<% shift
    (a, b) = (scaled >> 32, scaled & 0xffff_ffff)
    (left, right) = (a * u64(middles[k]), b * u64(tops[k]))

    // Adding 4 makes up for the bits that are left out, so that the product is never too low.
    small = ((a * u64(bottoms[k])) >> 32) + ((b * u64(middles[k])) >> 32) + 4
    last = (left & 0xffff_ffff) + (right & 0xffff_ffff) + small
    first = (a * u64(tops[k])) +% ((left >> 32) + (right >> 32) + (last >> 32))
    product.width[k] = u32.wrap(64 - shift)
    product.top[k] = u32(first >> 32)
    product.next[k] = u32.wrap(first)
    product.last[k] = u32.wrap(last)
  }

  product.width = lanes(k => product.width[k] +% widths[k])
  normalized(product)
}

inline fn high_half(a: u32, b: u32) -> u32 { u32((u64(a) * u64(b)) >> 32) }

// A product's highest bit may be 0, but then the next one isn't.
inline fn normalized(product: Leading) -> Leading {
  Leading { width, top, next, last } = product
  Leading {
    width: lanes(k => if top[k] < 1 << 31 { width[k] -% 1 } else { width[k] }),
    top: lanes(k => if top[k] < 1 << 31 { (top[k] <<% 1) | (next[k] >> 31) } else { top[k] }),
    next: lanes(k => if top[k] < 1 << 31 { (next[k] <<% 1) | (last[k] >> 31) } else { next[k] }),
    last: lanes(k => if top[k] < 1 << 31 { last[k] <<% 1 } else { last[k] }),
  }
}
