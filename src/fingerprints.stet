// Gives each numeral a fingerprint, sixteen at a time. Two numerals with the same one have the same
// shape, and both or neither have leading zeros, so only one of them needs to be judged.
//
// This works from a value's leading bits, which are approximate. Wherever the error could matter,
// and for some rare kinds of value, the answer is `unsure`. The arithmetic wraps, since a lane goes
// through every step even if it's unsure or isn't a number.
import masks
import ./floats { Format }
import ./numerals { Numerals, negative, not_plain, padded }
import ./vectors { Lanes, Vectors, lanes, load, strip_size }

pub type Fingerprint = u16

pub type Fingerprints = [Fingerprint; strip_size]

pub const unsure: Fingerprint = 0xffff

// No cell has this one.
pub const unused: Fingerprint = 0xfffe

// A table has an entry for every value that five bits can have.
type Table = [u32; 32]

fn table_of(entry: fn(Int) -> u32) -> Table {
  var entries = [u32(0); 32]
  for at in 0..32 { entries[at] = entry(at) }
  entries
}

inline fn look_up(entries: Table, index: Lanes) -> Lanes { lanes(k => entries[Int(index[k] & 31)]) }

// Entry i of these tables is about 10^(i - 23): how many bits it has before the point, plus `bias`,
// and its first 96 bits, rounded up.
const unit_power: u32 = 23
const bias: u32 = 128
const power_widths = table_of(at => u32(power_of_ten(at - unit_power).0 + bias))
const power_tops = table_of(at => u32(power_of_ten(at - unit_power).1 >> 64))
const power_middles = table_of(at => u32.wrap(power_of_ten(at - unit_power).1 >> 32))
const power_bottoms = table_of(at => u32.wrap(power_of_ten(at - unit_power).1))

fn power_of_ten(exponent: Int) -> (Int, i128) {
  var power: i128 = 1
  for _ in 0..exponent.abs() { power *= 10 }
  var (numerator, denominator) = if exponent < 0 { (i128(1), power) } else { (power, i128(1)) }
  var width = 0, bits: i128 = 0
  while numerator >= denominator { (denominator, width) = (2 * denominator, width + 1) }
  while 2 * numerator < denominator { (numerator, width) = (2 * numerator, width - 1) }
  for _ in 0..96 {
    bits = 2 * bits + 2 * numerator / denominator
    numerator = 2 * numerator % denominator
  }

  (width, bits + Int(numerator != 0))
}

// n is a multiple of 5^i just if n *% inverse_fives[i] <= most_fives[i]. These stop at 5^8, which
// is as much as a number's last eight digits decide.
const inverse_fives = table_of(at => {
  var inverse: u32 = 1
  for _ in 0..min(at, 8) { inverse = inverse *% 0xcccc_cccd }
  inverse
})

const most_fives = table_of(at => u32(0xffff_ffff / 5.pow(min(at, 8))))

// By a number's count of significant digits, how many formats are sure to print it back.
const safe_formats = table_of(count => u32(Format.all.count(it => count <= it.safe_digits)) << 2)

// By that count, the precision of the format that has to be tried, or 0.
const tried_precisions = table_of(count => {
  u32(Format.all.first_where(it => it.safe_digits < count <= it.max_digits)?.precision else 0)
})

// By how many bits a binary fraction has from its highest 1 to its lowest, how many formats hold
// it.
const holding_formats = table_of(span => u32(Format.all.count(it => span <= it.precision)) << 4)

// A value is about (top, next, last) * 2^(width - bias - 96), where `top` has its highest bit set.
data Leading { width: Lanes, top: Lanes, next: Lanes, last: Lanes }

pub fn find(numbers: Numerals, vectors: Vectors, edit out: Fingerprints) {
  match (numbers.most_digits <= 9, numbers.are_whole) {
    (true, true) => find_short_wholes(numbers, vectors, edit out)
    (true, false) => find_short(numbers, vectors, edit out)
    (false, true) => find_long_wholes(numbers, vectors, edit out)
    (false, false) => find_long(numbers, vectors, edit out)
  }
}

// What a kernel may assume: that the digits fit in 32 bits, or that the numbers are whole, so that
// their leading bits are exact.
data Known { is_short: Bool, is_whole: Bool }

inline fn save(edit out: Fingerprints, vector: Int, keys: Lanes) {
  for k in 0..16 { out[16 * vector + k] = u16.wrap(keys[k]) }
}

inline fn short_digits(numbers: Numerals, vector: Int) -> Lanes {
  (low, middle) = (load(numbers.low, vector), load(numbers.middle, vector))
  lanes(k => (middle[k] *% 100_000_000) +% low[k])
}

simd fn find_short_wholes(numbers: Numerals, vectors: Vectors, edit out: Fingerprints) {
  for vector in 0..vectors {
    digits = short_digits(numbers, vector)
    shift = lanes(k => u32(digits[k].leading_zeros()) & 31)
    top = lanes(k => digits[k] <<% (shift[k] & 31))
    value = Leading {
      width: lanes(k => (bias + 32) -% shift[k]),
      top,
      next: [0; 16],
      last: [0; 16],
    }

    save(edit out, vector, fingerprint(numbers, vector, digits, value, Known {
      is_short: true,
      is_whole: true,
    }))
  }
}

// A product of 64 bits is precise enough.
simd fn find_short(numbers: Numerals, vectors: Vectors, edit out: Fingerprints) {
  for vector in 0..vectors {
    (digits, places) = (short_digits(numbers, vector), load(numbers.places, vector))
    power = lanes(k => unit_power -% places[k])
    (tops, middles) = (look_up(power_tops, power), look_up(power_middles, power))
    shift = lanes(k => u32(digits[k].leading_zeros()) & 31)
    scaled = lanes(k => digits[k] <<% (shift[k] & 31))

    // Adding 2 makes up for the bits that are left out, so that the product is never too low.
    part = lanes(k => high_half(scaled[k], middles[k]) +% 2)
    next = lanes(k => (scaled[k] *% tops[k]) +% part[k])
    top = lanes(k => high_half(scaled[k], tops[k]) +% u32(next[k] < part[k]))
    widths = look_up(power_widths, power)
    value = normalized(Leading {
      width: lanes(k => widths[k] +% 32 -% shift[k]),
      top,
      next,
      last: [0; 16],
    })

    save(edit out, vector, fingerprint(numbers, vector, digits, value, Known {
      is_short: true,
      is_whole: false,
    }))
  }
}

// The digits make a number of three words, of which the first may be 0, or the first two.
simd fn find_long_wholes(numbers: Numerals, vectors: Vectors, edit out: Fingerprints) {
  for vector in 0..vectors {
    (low, middle) = (load(numbers.low, vector), load(numbers.middle, vector))
    (upper_high, upper_low) = append_group(load(numbers.high, vector), middle)
    (carry, third) = append_group(upper_low, low)
    (first, second) = append_group(upper_high, carry)
    a = lanes(k => if first[k] != 0 {
      first[k]
    } else if second[k] != 0 {
      second[k]
    } else {
      third[k]
    })

    b = lanes(k => if first[k] != 0 { second[k] } else if second[k] != 0 { third[k] } else { 0 })
    c = lanes(k => if first[k] != 0 { third[k] } else { 0 })
    word_bits = lanes(k => if first[k] != 0 {
      bias + 96
    } else if second[k] != 0 {
      bias + 64
    } else {
      bias + 32
    })

    shift = lanes(k => u32(a[k].leading_zeros()) & 31)
    value = Leading {
      width: lanes(k => word_bits[k] -% shift[k]),
      top: lanes(k => shift_in(a[k], b[k], shift[k])),
      next: lanes(k => shift_in(b[k], c[k], shift[k])),
      last: lanes(k => c[k] <<% (shift[k] & 31)),
    }

    save(edit out, vector, fingerprint(numbers, vector, third, value, Known {
      is_short: false,
      is_whole: true,
    }))
  }
}

// Returns the high and low words of number * 10^8 + group.
inline fn append_group(number: Lanes, group: Lanes) -> (Lanes, Lanes) {
  low = lanes(k => (number[k] *% 100_000_000) +% group[k])
  (lanes(k => high_half(number[k], 100_000_000) +% u32(low[k] < group[k])), low)
}

inline fn shift_in(word: u32, next: u32, count: u32) -> u32 {
  (word <<% (count & 31)) | (next >> 1 >> (~count & 31))
}

// From this value of `high` on, the digits may not fit in 64 bits, so the last eight are left out.
const too_high: u32 = 1844

simd fn find_long(numbers: Numerals, vectors: Vectors, edit out: Fingerprints) {
  for vector in 0..vectors {
    (low, middle) = (load(numbers.low, vector), load(numbers.middle, vector))
    (high, places) = (load(numbers.high, vector), load(numbers.places, vector))
    power = lanes(k => (if high[k] >= too_high { unit_power + 8 } else { unit_power }) -% places[k])
    (tops, middles) = (look_up(power_tops, power), look_up(power_middles, power))
    (bottoms, widths) = (look_up(power_bottoms, power), look_up(power_widths, power))

    var product = Leading { width: [0; 16], top: [0; 16], next: [0; 16], last: [0; 16] }
    var low_bits = [u32(0); 16]
    for k in 0..16 {
      upper = u64(high[k]) * 100_000_000 + u64(middle[k])
      whole = (upper *% 100_000_000) +% u64(low[k])
      digits = if u64(high[k]) >= too_high { upper } else { whole }
      shift = u64(digits.leading_zeros()) & 63
      scaled = digits <<% shift
      (a, b) = (scaled >> 32, scaled & 0xffff_ffff)
      (left, right) = (a * u64(middles[k]), b * u64(tops[k]))

      // Adding 4 makes up for the bits that are left out, so that the product is never too low.
      small = ((a * u64(bottoms[k])) >> 32) + ((b * u64(middles[k])) >> 32) + 4
      last = (left & 0xffff_ffff) + (right & 0xffff_ffff) + small
      first = (a * u64(tops[k])) +% ((left >> 32) + (right >> 32) + (last >> 32))
      product.width[k] = u32.wrap(64 - shift)
      product.top[k] = u32(first >> 32)
      product.next[k] = u32.wrap(first)
      product.last[k] = u32.wrap(last)
      low_bits[k] = u32.wrap(whole)
    }

    product.width = lanes(k => product.width[k] +% widths[k])
    known = Known { is_short: false, is_whole: false }
    save(edit out, vector, fingerprint(numbers, vector, low_bits, normalized(product), known))
  }
}

inline fn high_half(a: u32, b: u32) -> u32 { u32((u64(a) * u64(b)) >> 32) }

// A product's highest bit may be 0, but then the next one isn't.
inline fn normalized(product: Leading) -> Leading {
  Leading { width, top, next, last } = product
  Leading {
    width: lanes(k => if top[k] < 1 << 31 { width[k] -% 1 } else { width[k] }),
    top: lanes(k => if top[k] < 1 << 31 { (top[k] <<% 1) | (next[k] >> 31) } else { top[k] }),
    next: lanes(k => if top[k] < 1 << 31 { (next[k] <<% 1) | (last[k] >> 31) } else { next[k] }),
    last: lanes(k => if top[k] < 1 << 31 { last[k] <<% 1 } else { last[k] }),
  }
}

// From its highest bits, a fingerprint has five for the count of whole digits, and five for the
// places plus 7 or else a whole number's bits modulo 8, which with its digits is enough to tell
// them. Then come two for how many formats hold it, two for how many print it, and two for its
// flags.
//
// `low_bits` are the lowest 32 of the number that the digits spell.
inline fn fingerprint(
  numbers: Numerals,
  vector: Int,
  low_bits: Lanes,
  value: Leading,
  known: Known,
) -> Lanes {
  (low, flags) = (load(numbers.low, vector), load(numbers.flags, vector))
  (digits, ending) = (load(numbers.digits, vector), load(numbers.ending, vector))
  places = if known.is_whole { [u32(0); 16] } else { load(numbers.places, vector) }
  count = lanes(k => digits[k] -% (ending[k] >> 4))
  last_power = lanes(k => (ending[k] >> 4) +% unit_power -% places[k])
  precision = look_up(tried_precisions, count)

  // Any bit that's set above a fingerprint's makes it unsure.
  var key = look_up(safe_formats, count)
  key = lanes(k => {
    whole_digits = max(digits[k], places[k]) - places[k]
    extent = if (not known.is_whole) & (last_power[k] < unit_power) {
      (7 + unit_power) -% last_power[k]
    } else {
      0
    }

    key[k] | (whole_digits <<% 11) | (extent <<% 6) | flags[k]
  })

  // A float holds it exactly if the fives divide out, and few enough bits are left.
  (inverse, most) = (look_up(inverse_fives, places), look_up(most_fives, places))
  quotient = lanes(k => low[k] *% inverse[k])
  if known.is_whole or masks.bitmask_x16(k => quotient[k] <= most[k]) != 0 {
    span = lanes(k => {
      lowest_bit = low_bits[k] & (0 -% low_bits[k])
      value.width[k] +% places[k] +% u32(lowest_bit.leading_zeros()) -% (bias + 31)
    })

    holding = look_up(holding_formats, lanes(k => min(span[k], 31)))
    key = lanes(k => {
      is_negative_power = ((flags[k] & negative) != 0) & (span[k] == 1)
      bits = if is_negative_power { value.width[k] -% 1 } else { value.width[k] }
      extent = if known.is_whole | (last_power[k] >= unit_power) { (bits & 7) << 6 } else { 0 }
      formats = if (not known.is_short) & (span[k] > u32(Format.float64.precision)) {
        0
      } else {
        holding[k]
      }

      if (low[k] == 0) | (places[k] > 8) | ((not known.is_short) & (low_bits[k] == 0)) {
        if known.is_whole | (quotient[k] <= most[k]) { u32(unsure) } else { key[k] }
      } else if known.is_whole | (quotient[k] <= most[k]) {
        key[k] | formats | extent
      } else {
        key[k]
      }
    })
  }

  if masks.bitmask_x16(k => precision[k] != 0) != 0 {
    trial = try_printing(value, precision, last_power, lanes(k => ending[k] & 15), known)
    key = lanes(k => if precision[k] != 0 { key[k] +% trial[k] } else { key[k] })
  }

  high = load(numbers.high, vector)
  lanes(k => {
    is_subnormal = (value.width[k] <= bias - 14) & (count[k] <= u32(Format.float16.max_digits))
    is_cut = (not known.is_short)
      & (high[k] >= too_high)
      & ((precision[k] != 0) | ((value.top[k] <<% 1) +% 256 <= 512))
    found = if digits[k] == 0 {
      flags[k] & padded
    } else if (not known.is_whole) & (is_subnormal | is_cut) {
      u32(unsure)
    } else {
      min(key[k], unsure)
    }

    if (not known.is_whole) & (flags[k] >= not_plain) { u32(unsure) } else { found }
  })
}

// A trial adds one of these to a fingerprint, or 0.
const prints_back: u32 = 4
const too_close: u32 = 1 << 16

// Distances are in the float's last bit, which is 2^25. Errors add up to less than `tolerance`.
const half_bit: i32 = 1 << 24
const tolerance: i32 = 16

// Makes the test in `Word.is_printed_by`, for a last digit that's worth 10^(last_power - 23).
inline fn try_printing(
  value: Leading,
  precision: Lanes,
  last_power: Lanes,
  last_digit: Lanes,
  known: Known,
) -> Lanes {
  (tops, widths) = (look_up(power_tops, last_power), look_up(power_widths, last_power))
  lanes(k => {
    is_double = (not known.is_short) & (precision[k] > 32)
    upper = if is_double { value.next[k] } else { value.top[k] }
    lower = if is_double { value.last[k] } else { value.next[k] }
    kept = precision[k] & 31
    fraction = (upper <<% kept) | (lower >> ((32 - kept) & 31))
    is_odd = (((upper >> ((32 - kept) & 31)) ^ (fraction >> 31)) & 1) != 0
    error = i32.wrap(fraction) >> 7

    // Any step of more than one bit has the same result.
    shift = value.width[k] +% 7 -% precision[k] -% widths[k]
    step = i32(min(tops[k] >> (shift & 31), 1 << 26))
    below = error -% (step *% i32.wrap(last_digit[k]))
    shorter = min(0 -% below, below +% (8 * step + 2 * step)) -% half_bit
    nearer = step - 2 * max(error, -error)

    is_printed = (shorter > (if is_odd { -tolerance } else { tolerance }))
      & (nearer > (if (last_digit[k] & 1) != 0 { tolerance } else { -tolerance }))

    // From 10^-7 to 10^4, distances that differ at all do so by much more than the tolerance.
    is_tie = (u32.wrap(shorter +% tolerance) <= u32(2 * tolerance))
      | (u32.wrap(nearer +% tolerance) <= u32(2 * tolerance))
    is_doubtful = is_tie & ((last_power[k] -% (unit_power - 7)) > 11)

    // The floats are unevenly spaced at a power of two.
    reach = (u32(1) << 31) >> ((min(precision[k], 30) -% 1) & 31)
    is_near_power = ((value.top[k] <<% 1) +% reach) <= (reach <<% 1)
    if is_doubtful | is_near_power { too_close } else if is_printed { prints_back } else { 0 }
  })
}
