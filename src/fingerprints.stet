// Gives each numeral a fingerprint, sixteen at a time. Two numerals with the same one have the same
// shape, and both or neither have leading zeros, so only one of them needs to be judged.
//
// This works from a value's leading bits, which are approximate. Wherever the error could matter,
// and for some rare kinds of value, the answer is `unsure`. The arithmetic wraps, since a lane goes
// through every step even if it's unsure or isn't a number.
part proofs/fingerprints

import masks
import ./exact { cancel }
import ./floats { Float, Format }
import ./leading { Leading, bias, power_tops, power_widths, too_high, unit_power }
import ./numerals { Numerals, negative, not_simple, padded }
import ./vectors { Lanes, Vectors, lanes, load, look_up, strip_size, table_of }
import ./word { Distances, Word }

pub type Fingerprint = u16

pub type Fingerprints = [Fingerprint; strip_size]

pub const unsure: Fingerprint = 0xffff

// No cell has this one.
pub const unused: Fingerprint = 0xfffe

// n is a multiple of 5^i just if n *% inverse_fives[i] <= most_fives[i]. These stop at 5^8, which
// is as much as a number's last eight digits decide.
const inverse_fives = table_of(at => {
  var inverse: u32 = 1
  for _ in 0..min(at, 8) { inverse = inverse *% 0xcccc_cccd }
  inverse
})

const most_fives = table_of(at => u32(0xffff_ffff / 5.pow(min(at, 8))))

// By a number's count of significant digits, how many formats are sure to print it back.
const safe_formats = table_of(count => u32(Format.all.count(it => count <= it.safe_digits)) << 2)

// By that count, the precision of the format that has to be tried, or 0.
const tried_precisions = table_of(count => {
  u32(Format.all.first_where(it => it.safe_digits < count <= it.max_digits)?.precision else 0)
})

// By how many bits a binary fraction has from its highest 1 to its lowest, how many formats hold
// it.
const holding_formats = table_of(span => u32(Format.all.count(it => span <= it.precision)) << 4)

pub simd fn find(numbers: Numerals, vectors: Vectors, edit out: Fingerprints) {
  match (numbers.most_digits <= 9, numbers.are_whole) {
    (true, true) => find_all(numbers, vectors, Known { is_short: true, is_whole: true }, edit out)
    (true, false) => find_all(numbers, vectors, Known { is_short: true, is_whole: false }, edit out)
    (false, true) => find_all(numbers, vectors, Known { is_short: false, is_whole: true }, edit out)
    else => find_all(numbers, vectors, Known { is_short: false, is_whole: false }, edit out)
  }
}

// What's known of all the numerals. Each combination gets code of its own.
data Known { is_short: Bool, is_whole: Bool }

inline fn find_all(numbers: Numerals, vectors: Vectors, known: Known, edit out: Fingerprints) {
  for vector in 0..vectors {
    keys = fingerprint(numbers, vector, leading_bits(numbers, vector, known), known)
    for k in 0..16 { out[16 * vector + k] = u16.wrap(keys[k]) }
  }
}

inline fn leading_bits(numbers: Numerals, vector: Int, known: Known) -> Leading {
  match (known.is_short, known.is_whole) {
    (true, true) => Leading.of_short_wholes(numbers, vector)
    (true, false) => Leading.of_short(numbers, vector)
    (false, true) => Leading.of_long_wholes(numbers, vector)
    (false, false) => Leading.of_long(numbers, vector)
  }
}

// From its highest bits, a fingerprint has five for the count of whole digits, and five for the
// places plus 7 or else a whole number's bits modulo 8, which with its digits is enough to tell
// them. Then come two for how many formats hold it, two for how many print it, and two for its
// flags.
inline fn fingerprint(numbers: Numerals, vector: Int, value: Leading, known: Known) -> Lanes {
  (low, flags) = (load(numbers.low, vector), load(numbers.flags, vector))
  (digits, ending) = (load(numbers.digits, vector), load(numbers.ending, vector))
  places = if known.is_whole { [u32(0); 16] } else { load(numbers.places, vector) }
  count = lanes(k => digits[k] -% (ending[k] >> 4))
  last_power = lanes(k => (ending[k] >> 4) +% unit_power -% places[k])
  precision = look_up(tried_precisions, count)

  // Any bit that's set above a fingerprint's makes it unsure.
  var key = look_up(safe_formats, count)
  key = lanes(k => {
    whole_digits = max(digits[k], places[k]) - places[k]
    extent = if (not known.is_whole) & (last_power[k] < unit_power) {
      (7 + unit_power) -% last_power[k]
    } else {
      0
    }

    key[k] | (whole_digits <<% 11) | (extent <<% 6) | flags[k]
  })

  // A float holds it exactly if the fives divide out, and few enough bits are left.
  (inverse, most) = (look_up(inverse_fives, places), look_up(most_fives, places))
  quotient = lanes(k => low[k] *% inverse[k])
  if known.is_whole or masks.bitmask_x16(k => quotient[k] <= most[k]) != 0 {
    low_bits = leading.low_bits(numbers, vector, known.is_short)
    span = lanes(k => {
      lowest_bit = low_bits[k] & (0 -% low_bits[k])
      value.width[k] +% places[k] +% u32(lowest_bit.leading_zeros()) -% (bias + 31)
    })

    holding = look_up(holding_formats, lanes(k => min(span[k], 31)))
    key = lanes(k => {
      is_negative_power = ((flags[k] & negative) != 0) & (span[k] == 1)
      bits = if is_negative_power { value.width[k] -% 1 } else { value.width[k] }
      extent = if known.is_whole | (last_power[k] >= unit_power) { (bits & 7) << 6 } else { 0 }
      formats = if (not known.is_short) & (span[k] > u32(Format.float64.precision)) {
        0
      } else {
        holding[k]
      }

      if (low[k] == 0) | (places[k] > 8) | ((not known.is_short) & (low_bits[k] == 0)) {
        if known.is_whole | (quotient[k] <= most[k]) { u32(unsure) } else { key[k] }
      } else if known.is_whole | (quotient[k] <= most[k]) {
        key[k] | formats | extent
      } else {
        key[k]
      }
    })
  }

  if masks.bitmask_x16(k => precision[k] != 0) != 0 {
    trial = try_printing(value, precision, last_power, lanes(k => ending[k] & 15), known)
    key = lanes(k => if precision[k] != 0 { key[k] +% trial[k] } else { key[k] })
  }

  high = load(numbers.high, vector)
  lanes(k => {
    is_subnormal = (value.width[k] <= bias - 14) & (count[k] <= u32(Format.float16.max_digits))
    is_cut = (not known.is_short)
      & (high[k] >= too_high)
      & ((precision[k] != 0) | ((value.top[k] <<% 1) +% 256 <= 512))
    found = if digits[k] == 0 {
      flags[k] & padded
    } else if (not known.is_whole) & (is_subnormal | is_cut) {
      u32(unsure)
    } else {
      min(key[k], unsure)
    }

    if (not known.is_whole) & (flags[k] >= not_simple) { u32(unsure) } else { found }
  })
}

// A trial adds one of these to a fingerprint, or 0.
const prints_back: u32 = 4
const too_close: u32 = 1 << 16

// A word's Distances, in a unit that makes the float's last bit 2^25. Rounding errors add up to
// less than `tolerance`.
data Estimate { error: i32, step: i32, is_odd: Bool }

const half_bit: i32 = 1 << 24
const tolerance: i32 = 16

// Any step of more than one bit has the same result.
const longest_step: u32 = 1 << 26

// Makes the test in `Word.is_printed_by`, for a last digit that's worth 10^(last_power - 23).
inline fn try_printing(
  value: Leading,
  precision: Lanes,
  last_power: Lanes,
  last_digit: Lanes,
  known: Known,
) -> Lanes {
  (tops, widths) = (look_up(power_tops, last_power), look_up(power_widths, last_power))
  lanes(k => {
    found = estimate(value, k, precision[k], tops[k], widths[k], known)
    answer = trial(found, last_digit[k], trusts_ties(last_power[k]))
    if is_near_power(value.top[k], precision[k]) { too_close } else { answer }
  })
}

// `top` and `width` are the leading bits of what the last digit in lane `k` is worth.
inline fn estimate(
  value: Leading,
  k: Int,
  precision: u32,
  top: u32,
  width: u32,
  known: Known,
) -> Estimate {
  is_double = (not known.is_short) & (precision > 32)
  upper = if is_double { value.next[k] } else { value.top[k] }
  lower = if is_double { value.last[k] } else { value.next[k] }
  kept = precision & 31
  fraction = (upper <<% kept) | (lower >> ((32 - kept) & 31))
  shift = value.width[k] +% 7 -% precision -% width
  Estimate {
    error: i32.wrap(fraction) >> 7,
    step: i32(min(top >> (shift & 31), longest_step)),
    is_odd: (((upper >> ((32 - kept) & 31)) ^ (fraction >> 31)) & 1) != 0,
  }
}

inline fn trial(found: Estimate, last_digit: u32, is_trusted: Bool) -> u32 {
  Estimate { error, step, is_odd } = found
  below = error -% (step *% i32.wrap(last_digit))
  shorter = min(0 -% below, below +% (8 * step + 2 * step)) -% half_bit
  nearer = step - 2 * max(error, -error)

  is_printed = (shorter > (if is_odd { -tolerance } else { tolerance }))
    & (nearer > (if (last_digit & 1) != 0 { tolerance } else { -tolerance }))

  is_tie = (u32.wrap(shorter +% tolerance) <= u32(2 * tolerance))
    | (u32.wrap(nearer +% tolerance) <= u32(2 * tolerance))
  if is_tie & (not is_trusted) { too_close } else if is_printed { prints_back } else { 0 }
}

// From 10^-7 to 10^4, distances that differ at all do so by much more than the tolerance.
inline fn trusts_ties(last_power: u32) -> Bool { (last_power -% (unit_power - 7)) <= 11 }

// The floats are unevenly spaced at a power of two.
inline fn is_near_power(top: u32, precision: u32) -> Bool {
  reach = (u32(1) << 31) >> ((min(precision, 30) -% 1) & 31)
  ((top <<% 1) +% reach) <= (reach <<% 1)
}
