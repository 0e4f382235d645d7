import random
import ./model { value_of }
import ./samples
import ./binary
import ./natural
import ./ties

const money = Storage.decimal(DecimalType { precision: 5, scale: 2 })

fn parsed(text: Str) -> Number { Number.parse(text) else panic("not a number") }

fn outcome(storage: Storage, text: Str) -> (Verdict, Text) {
  number = parsed(text)
  stored = storage.store(number).map(it => "{it.value}") else "out of range"
  (storage.verdict(number.shape()), stored)
}

test outcome {
  :integer(:int8), "-128.00"                => (:exact, "-128")
  :integer(:int8), "128"                    => (:damaged, "out of range")
  :integer(:int8), "127.4"                  => (:damaged, "127")
  :integer(:int8), "127.5"                  => (:damaged, "out of range")
  :integer(:uint8), "-0"                    => (:exact, "0")
  :integer(:uint8), "-0.4"                  => (:damaged, "0")
  :integer(:uint64), "18446744073709551615" => (:exact, "18446744073709551615")
  :integer(:uint64), "18446744073709551616" => (:damaged, "out of range")
  money, "-999.990"                         => (:exact, "-999.99")
  money, "999.995"                          => (:damaged, "out of range")
  money, "1e-900"                           => (:damaged, "0")
  :float(:float32), "0.375"                 => (:exact, "0.375")
  :float(:float32), "-0.1"                  => (:prints_back, "-0.100000001490116119384765625")
  :float(:float32), "1073741824"            => (:misprinted, "1073741824")
  :float(:float32), "16777217"              => (:damaged, "16777216")
  :float(:float32), "1.2e-45"               => (:damaged, "{binary.to_digits(1, -149)}")
}

test "every type's verdict and stored value agree with the model" (
  seed: u64,
  decimal: DecimalType,
) {
  types = IntegerType.all.map(integer => Storage.integer(integer))
    + Format.all.map(format => Storage.float(format))
    + [money, :decimal(decimal)]

  for text in samples.numbers(seed, 5) {
    (number, value) = (parsed(text), value_of(text))
    shape = number.shape()
    for storage in types {
      (name, verdict) = ("{storage}", storage.verdict(shape))
      expect (verdict is :exact | :misprinted) == model.is_exact(name, value)
      expect (verdict is :exact | :prints_back) == model.prints_back(name, value)
      if storage.store(number) is some(stored) {
        expect model.held(name, value)?.equals(value_of("{stored.value}")) == true
        expect model.printed(name, value)?.equals(value_of("{stored.printed}")) == true
      } else {
        expect model.held(name, value) is none
      }
    }
  }
}

// Every path takes its limits on digits from the same table, so only the model can show a slip
// there.
fn check_printing(format: Format, text: Str) {
  (verdict, value) = (parsed(text).shape().as_float(format), value_of(text))
  expect (text, verdict is :exact | :prints_back) == (text, model.prints_back(format.name, value))
}

test "a format prints back some of its longest decimals, and not all that are past the safe ones" {
  (format, longest, unsafe) = each(
    (Format.float16, "1000.5", "2049"),
    (Format.float32, "1000.00006", "8.589973e9"),
    (Format.float64, "0.30000000000000004", "9007199254740993"),
  )

  expect parsed(longest).shape().as_float(format) is :exact | :prints_back
  expect parsed(unsafe).shape().as_float(format) == :damaged
  check_printing(format, longest)
  check_printing(format, unsafe)
}

test "what a float prints as, and its neighbors, are judged as in the model" (
  seed: u64,
  format: Format,
) {
  var rng = random.new(seed)
  least = 1 << (format.precision - 1)
  exponent =
    format.min_exponent + rng.below(format.max_width - format.precision - format.min_exponent + 1)
  mantissa =
    [least + rng.below(least), least, 1 + rng.below(least)][rng.below(2 + Int(rng.below(4) == 0))]
  float = Float {
    mantissa: u64(mantissa),
    exponent: if mantissa < least { format.min_exponent } else { exponent },
  }

  printed = format.printed(float)
  digits = Int(natural.to_word(printed.digits))
  for near in max(digits - 1, 1)..=digits + 1 {
    check_printing(format, "{near}e{printed.point - printed.digits.size}")
  }
}

test "close calls are judged as in the model" (seed: u64, format: Format) {
  var rng = random.new(seed)
  exponent = if format is :float16 { rng.below(11) - 9 } else { rng.below(53) - 27 }
  for digits in ties.near_a_tie(edit rng, format, exponent) {
    check_printing(format, "{digits}e{exponent}")
  }
}
