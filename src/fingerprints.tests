import random { Rng }
import ./floats { Float }
import ./identifiers { leading_zeros }
import ./number { Number }
import ./samples
import ./shapes { Shape, Verdict }
import ./word { Word }

// A fingerprint stands for just one shape, and says whether there are leading zeros.
fn meaning(key: Int) -> (Shape, Bool) {
  (whole_digits, extent) = (key >> 11, (key >> 6) & 31)
  fewest_bits = max(3 * whole_digits - 3, whole_digits * 10 / 3 - 5)
  bits = if whole_digits > 0 and extent < 8 {
    fewest_bits + (extent - fewest_bits).floor_mod(8)
  } else {
    0
  }

  var shape = Shape {
    negative: key & 2 != 0,
    bits: u8(bits),
    whole_digits: u8(whole_digits),
    places: u8(max(extent - 7, 0)),
  }

  verdicts: [Verdict; 4] = [:damaged, :prints_back, :misprinted, :exact]
  for at in 0..3 {
    (is_exact, prints) = (at + key / 16 % 4 >= 3, at + key / 4 % 4 >= 3)
    if key >= 4 {
      shape.as_floats[at] = verdicts[2 * Int(is_exact) + Int(prints)]
    }
  }

  if bits > Format.float16.max_width { shape.as_floats[0] = :damaged }
  (shape, key & 1 != 0)
}

// Compares each kernel that applies with the plain path, and returns how many cells they're sure
// of.
fn sure_count(cells: [Text]) -> Int {
  var count = 0, numbers = Numerals {}, found = [unused; strip_size]
  for strip in cells.chunks(strip_size) {
    (sheet, vectors) = (samples.sheet_of(strip), strip.size.ceil_div(16))
    numbers.read(sheet.text, sheet.spans, vectors, numerals.max_bytes, true)
    (most_digits, are_whole) = (numbers.most_digits, numbers.are_whole)
    for kernel in [
      (u32(24), false),
      (u32(24), are_whole),
      (most_digits, false),
      (most_digits, are_whole),
    ] {
      (numbers.most_digits, numbers.are_whole) = kernel
      find(numbers, vectors, edit found)
      for at, cell in strip {
        if found[at] == unsure { continue }
        (shape, is_padded) = meaning(found[at])
        expect (cell, Number.parse(cell)?.shape(), leading_zeros(cell) > 0)
          == (cell, shape, is_padded)
      }
    }

    count += found[..strip.size].count(it => it != unsure)
  }

  count
}

fn is_sure(cell: Str) -> Bool { sure_count([cell]) == 1 }

test is_sure {
  "-0.00"                   => true
  "007"                     => true
  "-128"                    => true
  "0.50"                    => true
  "256.2"                   => true
  "16777219.0"              => true
  "63735663"                => true
  "65500"                   => true
  "65600"                   => true
  "9223372036854775807"     => true
  "-9223372036854775808"    => false
  "0.44477920072436344"     => true
  "89440142944619185267"    => true
  "9690.990900533250463099" => true
  "4096"                    => false
  "65520"                   => false
  "0.00006"                 => false
  "0.001953125"             => false
  "100000000"               => false
  "18446744073709551616"    => false
  "1e5"                     => false
}

// Writes digits * 10^exponent without an exponent, and sometimes with zeros that it doesn't need.
fn written(edit rng: Rng, digits: Text, exponent: Int) -> Text {
  extra = rng.below(2) * rng.below(5)
  places = max(-exponent, 0) + extra
  all = "{digits}{"0".repeat(max(exponent, 0) + extra)}".pad_start(places + rng.below(3), '0')
  point = if places > 0 { "." } else { "" }
  "{["", "-"][rng.below(2)]}{all[..all.size - places]}{point}{all[all.size - places..]}"
}

test "generated numbers" (seed: u64) {
  var rng = random.new(seed)
  limit = 1 + rng.below(24)
  cells = samples.numbers(seed, 32).map(text => {
    (mantissa, exponent) = text.cut('e')
    digits = "{mantissa.trim_start_chars(ascii_set("+-")).replace(".", "").first_bytes(limit)}"
    written(edit rng, digits, (exponent?.to_int() else -rng.below(limit)) % 24)
  })

  _ = sure_count(cells)
}

test "numbers beside what a float prints as" (seed: u64, format: Format) {
  var rng = random.new(seed), cells = List<Text>()
  for _ in 0..8 {
    least = 1 << (format.precision - 1)
    mantissa = u64(least + [rng.below(least), rng.below(3), least - 1 - rng.below(3)][rng.below(3)])
    width = rng.below(min(format.max_width, 80) + 12) - 12
    printed = format.printed(Float { mantissa, exponent: width - format.precision })
    short = Word.from_digits(printed) else panic("these floats are within a word's reach")
    for digits in short.digits - 1..=short.digits + 1 {
      cells.push(written(edit rng, "{digits}", short.exponent))
    }
  }

  _ = sure_count(cells)
}

// These ranges are full of exact ties.
test "runs of consecutive numbers" (seed: u64) {
  var rng = random.new(seed)
  first = [1 << 11, 1 << 24, 1 << 53][rng.below(3)] / 2 * (1 + rng.below(50)) + rng.below(1 << 10)
  exponent = rng.below(16) - 10
  _ = sure_count(List.filled_by(32, at => written(edit rng, "{first + at}", exponent)))
}

test "ordinary values hardly ever need the plain path" {
  var rng = random.new(1)
  cells = List.filled_by(1000, at => {
    digits = 1 + at % 18
    written(edit rng, "{1 + rng.below(10.pow(digits))}", -rng.below(digits))
  })

  expect sure_count(cells) > 950
}

test "whole numbers that have few bits set, and their neighbors" (seed: u64) {
  var rng = random.new(seed)
  most_bits = [12, 29, 64, 79][rng.below(4)]
  _ = sure_count(List.filled_by(32, _ => {
    width = 1 + rng.below(most_bits)
    span = min([1, 10, 11, 12, 23, 24, 25, 52, 53, 54][rng.below(10)], width)
    number = (i128((1 << (span - 1)) + rng.below(1 << (span - 1))) << (width - span))
      + [0, 0, 1, -1][rng.below(4)]
    unit = 10.pow(rng.below(2) * rng.below(8))
    "{["", "-"][rng.below(2)]}{number / unit * unit}"
  }))
}
