import random { Rng }
import ./floats { Float }
import ./identity { leading_zeros }
import ./model
import ./number { Number }
import ./samples
import ./shapes { Shape, Verdict }
import ./ties
import ./word { Word }

// A fingerprint stands for just one shape, and says whether there are leading zeros.
fn meaning(key: Int) -> (Shape, Bool) {
  (whole_digits, extent) = (key >> 11, (key >> 6) & 31)
  fewest_bits = max(3 * whole_digits - 3, whole_digits * 10 / 3 - 5)
  bits = if whole_digits > 0 and extent < 8 {
    fewest_bits + (extent - fewest_bits).floor_mod(8)
  } else {
    0
  }

  var shape = Shape {
    negative: key & 2 != 0,
    bits: u8(bits),
    whole_digits: u8(whole_digits),
    places: u8(max(extent - 7, 0)),
  }

  verdicts: [Verdict; 4] = [:damaged, :prints_back, :misprinted, :exact]
  for at in 0..3 {
    (is_exact, prints) = (at + key / 16 % 4 >= 3, at + key / 4 % 4 >= 3)
    if key >= 4 {
      shape.as_floats[at] = verdicts[2 * Int(is_exact) + Int(prints)]
    }
  }

  if bits > Format.float16.max_width { shape.as_floats[0] = :damaged }
  (shape, key & 1 != 0)
}

// Runs each kernel that applies, and visits the cells that it's sure of, with their fingerprints,
// their vectors' leading bits and their lanes. Returns how many the last kernel is sure of.
fn each_sure(cells: [Text], visit: fn(Str, Fingerprint, Leading, Int, Known)) -> Int {
  var count = 0, numbers = Numerals {}, found = [unused; strip_size]
  for strip in cells.chunks(strip_size) {
    (sheet, vectors) = (samples.sheet_of(strip), strip.size.ceil_div(16))
    longest = max(strip.map(cell => cell.size).max() else 0, numerals.max_bytes)
    numbers.read(sheet.text, sheet.spans, vectors, longest, true)
    (most_digits, are_whole) = (numbers.most_digits, numbers.are_whole)
    for kernel in [
      (u32(24), false),
      (u32(24), are_whole),
      (most_digits, false),
      (most_digits, are_whole),
    ] {
      (numbers.most_digits, numbers.are_whole) = kernel
      find(numbers, vectors, edit found)
      known = Known { is_short: kernel.0 <= 9, is_whole: kernel.1 }
      values = List.filled_by(vectors, vector => leading_bits(numbers, vector, known))
      for at, cell in strip {
        if found[at] != unsure { visit(cell, found[at], values[at / 16], at % 16, known) }
      }
    }

    count += found[..strip.size].count(it => it != unsure)
  }

  count
}

// Compares each kernel that applies with the slow path, and returns how many cells they're sure
// of.
fn sure_count(cells: [Text]) -> Int {
  each_sure(cells, (cell, key, _, _, _) => {
    (shape, is_padded) = meaning(key)
    expect (cell, Number.parse(cell)?.shape(), leading_zeros(cell) > 0) == (cell, shape, is_padded)
  })
}

fn is_sure(cell: Str) -> Bool { sure_count([cell]) == 1 }

test is_sure {
  "-0.00"                   => true
  "007"                     => true
  "-128"                    => true
  "0.50"                    => true
  "256.2"                   => true
  "16777219.0"              => true
  "63735663"                => true
  "65500"                   => true
  "65600"                   => true
  "9223372036854775807"     => true
  "-9223372036854775808"    => false
  "0.44477920072436344"     => true
  "89440142944619185267"    => true
  "9690.990900533250463099" => true
  "4096"                    => false
  "65520"                   => false
  "0.00006"                 => false
  "0.001953125"             => false
  "100000000"               => false
  "18446744073709551616"    => false
  "1e5"                     => false
}

// Writes digits * 10^exponent without an exponent, and sometimes with zeros that it doesn't need.
fn written(edit rng: Rng, digits: Text, exponent: Int) -> Text {
  extra = rng.below(2) * rng.below(5)
  places = max(-exponent, 0) + extra
  all = "{digits}{"0".repeat(max(exponent, 0) + extra)}".pad_start(places + rng.below(3), '0')
  point = if places > 0 { "." } else { "" }
  "{["", "-"][rng.below(2)]}{all[..all.size - places]}{point}{all[all.size - places..]}"
}

test "generated numbers" (seed: u64) {
  var rng = random.new(seed)
  limit = 1 + rng.below(24)
  cells = samples.numbers(seed, 32).map(text => {
    (mantissa, exponent) = text.cut('e')
    digits = "{mantissa.trim_start_chars(ascii_set("+-")).replace(".", "").first_bytes(limit)}"
    written(edit rng, digits, (exponent?.to_int() else -rng.below(limit)) % 24)
  })

  _ = sure_count(cells)
}

test "numbers beside what a float prints as" (seed: u64, format: Format) {
  var rng = random.new(seed), cells = List<Text>()
  for _ in 0..8 {
    least = 1 << (format.precision - 1)
    mantissa = u64(least + [rng.below(least), rng.below(3), least - 1 - rng.below(3)][rng.below(3)])
    width = rng.below(min(format.max_width, 80) + 12) - 12
    printed = format.printed(Float { mantissa, exponent: width - format.precision })
    short = Word.from_digits(printed) else panic("these floats are within a word's reach")
    for digits in short.digits - 1..=short.digits + 1 {
      cells.push(written(edit rng, "{digits}", short.exponent))
    }
  }

  _ = sure_count(cells)
}

// These ranges are full of exact ties.
test "runs of consecutive numbers" (seed: u64) {
  var rng = random.new(seed)
  first = [1 << 11, 1 << 24, 1 << 53][rng.below(3)] / 2 * (1 + rng.below(50)) + rng.below(1 << 10)
  exponent = rng.below(16) - 10
  _ = sure_count(List.filled_by(32, at => written(edit rng, "{first + at}", exponent)))
}

test "ordinary values hardly ever need the slow path" {
  var rng = random.new(1)
  cells = List.filled_by(1000, at => {
    digits = 1 + at % 18
    written(edit rng, "{1 + rng.below(10.pow(digits))}", -rng.below(digits))
  })

  expect sure_count(cells) > 950
}

test "whole numbers that have few bits set, and their neighbors" (seed: u64) {
  var rng = random.new(seed)
  most_bits = [12, 29, 64, 79][rng.below(4)]
  _ = sure_count(List.filled_by(32, _ => {
    width = 1 + rng.below(most_bits)
    span = min([1, 10, 11, 12, 23, 24, 25, 52, 53, 54][rng.below(10)], width)
    number = (i128((1 << (span - 1)) + rng.below(1 << (span - 1))) << (width - span))
      + [0, 0, 1, -1][rng.below(4)]
    unit = 10.pow(rng.below(2) * rng.below(8))
    "{["", "-"][rng.below(2)]}{number / unit * unit}"
  }))
}

// Each list is short, so that its cells often suit a kernel for short or whole numbers.
fn close_calls(edit rng: Rng, format: Format, exponent: Int) -> List<Text> {
  has_no_exponent = rng.below(2) == 0
  ties.near_a_tie(edit rng, format, exponent).map(digits => {
    if has_no_exponent {
      without_exponent("{digits}", exponent)
    } else {
      written(edit rng, "{digits}", exponent)
    }
  })
}

fn without_exponent(digits: Str, exponent: Int) -> Text {
  if exponent >= 0 { return "{digits}{"0".repeat(exponent)}" }
  all = digits.pad_start(-exponent, '0')
  "{all[..all.size + exponent]}.{all[all.size + exponent..]}"
}

// These are on both sides of the range in which ties are trusted.
test "close calls at every power of ten" {
  set_time_limit(120s)
  (format, exponent) = (each(Format.all), each(-23..=8))
  var rng = random.new(u64(exponent + 23))
  for _ in 0..100 { _ = sure_count(close_calls(edit rng, format, exponent)) }
}

fn any_close_calls(seed: u64, format: Format) -> List<Text> {
  var rng = random.new(seed)
  close_calls(
    edit rng,
    format,
    if format is :float16 { rng.below(11) - 9 } else { rng.below(32) - 23 },
  )
}

test "close calls" (seed: u64, format: Format) { _ = sure_count(any_close_calls(seed, format)) }

// The proof of `trial` starts from this.
test "an estimate is within one unit" (seed: u64, format: Format) {
  var estimates = List<(Estimate, Distances)>()
  _ = each_sure(any_close_calls(seed, format), (cell, _, value, lane, known) => {
    some(:word(number)) = Number.parse(cell) else panic("these fit in a word")
    if not (format.safe_digits < number.count <= format.max_digits) { return }
    nearest = format.round(number.to_binary()) else return
    expect not format.has_near_neighbor(nearest.float)

    power = number.exponent + Int(unit_power)
    found =
      estimate(value, lane, u32(format.precision), power_tops[power], power_widths[power], known)
    estimates.push((found, number.distances(nearest.float)))
  })

  claim every (found, exact) in estimates { is_plausible(exact) and is_close(found, exact) }
}

test "leading bits are never too low, and only their last few can be too high" (seed: u64) {
  var rng = random.new(seed)
  limit = [9, 19, 23][rng.below(3)]
  cells = List.filled_by(16, _ => {
    // A multiple of a power of five has few bits, so the least shortfall would change them all.
    places = rng.below(2) * rng.below(limit + 1)
    fives = i128(5.pow(rng.below(2) * places))
    var digits = i128(0)
    for _ in 0..=rng.below(limit) { digits = 10 * digits + rng.below(10) }
    without_exponent("{max(digits / fives, 1) * fives}", -places)
  })

  sheet = samples.sheet_of(cells)
  var numbers = Numerals {}
  numbers.read(sheet.text, sheet.spans, 1, numerals.max_bytes, false)
  for known in [
    Known { is_short: false, is_whole: false },
    Known { is_short: numbers.most_digits <= 9, is_whole: false },
  ] {
    value = leading_bits(numbers, 0, known)
    for k, cell in cells {
      if numbers.high[k] >= too_high { continue }
      bits = (i128(value.top[k]) << 64) + (i128(value.next[k]) << 32) + value.last[k]
      twos = Int(value.width[k]) - bias - 96
      least = bits - if known.is_short { i128(4) << 32 } else { 10 }
      exact = model.value_of(cell).scaled(2, -twos)
      expect value.top[k] >= 1 << 31
      expect model.value_of("{least}").compare(exact)
        <= 0
        <= model.value_of("{bits}").compare(exact)
    }
  }
}
