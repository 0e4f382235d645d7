import random
import ./samples
import ./shapes { Shape }
import ./ties

// Checks the single-word path against the multiword one, and returns whether it took the text.
fn is_short(text: Str) -> Bool {
  short = Word.parse(text) else return false
  long = short.to_digits()
  expect Digits.parse(text) == long
  expect Word.from_digits(long) == short
  expect long.is_zero() or short.to_binary() == Binary.of(long)
  expect Shape.of_word(short) == Shape.of_digits(long)
  true
}

test is_short {
  "-0.00"                    => true
  "+19.90"                   => true
  "9999999999999999999"      => true
  "0.0001234567890123456789" => true
  "1E23"                     => true
  "99999999999999999e27"     => true
  "1e-27"                    => true
  "1e-28"                    => false
  "18446744073709551617"     => false
  "1844674407.3709551617"    => false
  "1234567:"                 => false
  "1234567/"                 => false
  "-."                       => false
  "1e"                       => false
  "1e-9223372036854775808"   => false
}

test "both paths agree on generated numbers" (seed: u64) {
  expect samples.numbers(seed, 100).count(text => is_short(text)) > 0
}

test "both paths agree on any text" (text: Text) { _ = is_short(text) }

// Whether these print back is decided by the last digit.
test "both paths agree beside what a float prints as" (seed: u64, format: Format) {
  var rng = random.new(seed)
  for _ in 0..10 {
    least = 1 << (format.precision - 1)
    mantissa = u64(least + rng.below(2) * rng.below(least))
    printed = format.printed(Float { mantissa, exponent: rng.below(110) - 30 - format.precision })
    short = Word.from_digits(printed) else panic("these floats are within a word's reach")
    for digits in short.digits - 1..=short.digits + 1 {
      expect is_short("{digits}e{short.exponent}")
    }
  }
}

// These are so far apart that several decimals of one digit read back as the same float.
test "both paths agree on the smallest float16 values" {
  for digits in 1..1000 {
    expect is_short("{digits}e-9") and is_short("{digits}e-8") and is_short("{digits}e-7")
  }
}

test "both paths agree on close calls" (seed: u64, format: Format) {
  var rng = random.new(seed)
  for _ in 0..12 {
    exponent = if format is :float16 { rng.below(11) - 9 } else { rng.below(53) - 27 }
    for digits in ties.near_a_tie(edit rng, format, exponent) {
      _ = is_short("{digits}e{exponent}")
    }
  }
}
