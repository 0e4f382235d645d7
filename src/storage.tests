import ./model { value_of }
import ./samples
import ./binary

const money = Storage.decimal(DecimalType { precision: 5, scale: 2 })

fn parsed(text: Str) -> Number { Number.parse(text) else panic("not a number") }

fn outcome(storage: Storage, text: Str) -> (Verdict, Text) {
  number = parsed(text)
  stored = storage.store(number).map(it => "{it.value}") else "out of range"
  (storage.verdict(number.shape()), stored)
}

test outcome {
  :integer(:int8), "-128.00"                => (:exact, "-128")
  :integer(:int8), "128"                    => (:damaged, "out of range")
  :integer(:int8), "127.4"                  => (:damaged, "127")
  :integer(:int8), "127.5"                  => (:damaged, "out of range")
  :integer(:uint8), "-0"                    => (:exact, "0")
  :integer(:uint8), "-0.4"                  => (:damaged, "0")
  :integer(:uint64), "18446744073709551615" => (:exact, "18446744073709551615")
  :integer(:uint64), "18446744073709551616" => (:damaged, "out of range")
  money, "-999.990"                         => (:exact, "-999.99")
  money, "999.995"                          => (:damaged, "out of range")
  money, "1e-900"                           => (:damaged, "0")
  :float(:float32), "0.375"                 => (:exact, "0.375")
  :float(:float32), "-0.1"                  => (:prints_back, "-0.100000001490116119384765625")
  :float(:float32), "1073741824"            => (:misprinted, "1073741824")
  :float(:float32), "16777217"              => (:damaged, "16777216")
  :float(:float32), "1.2e-45"               => (:damaged, "{binary.to_digits(1, -149)}")
}

test "every type's verdict and stored value agree with the model" (
  seed: u64,
  decimal: DecimalType,
) {
  types = IntegerType.all.map(integer => Storage.integer(integer))
    + Format.all.map(format => Storage.float(format))
    + [money, :decimal(decimal)]

  for text in samples.numbers(seed, 5) {
    (number, value) = (parsed(text), value_of(text))
    shape = number.shape()
    for storage in types {
      (name, verdict) = ("{storage}", storage.verdict(shape))
      expect (verdict is :exact | :misprinted) == model.is_exact(name, value)
      expect (verdict is :exact | :prints_back) == model.prints_back(name, value)
      if storage.store(number) is some(stored) {
        expect model.held(name, value)?.equals(value_of("{stored.value}")) == true
        expect model.printed(name, value)?.equals(value_of("{stored.printed}")) == true
      } else {
        expect model.held(name, value) is none
      }
    }
  }
}
