import ./model { value_of }
import ./samples

fn nearest(format: Format, text: Str) -> Rounded? {
  format.round(Binary.of(Digits.parse(text) else panic("not a number")))
}

fn read_and_print(format: Format, text: Str) -> Text {
  rounded = nearest(format, text) else return "overflow"
  "{format.printed(rounded.float)}"
}

test read_and_print {
  :float16, "2049"                    => "2048"
  :float16, "2051"                    => "2052"
  :float16, "0.15625"                 => "0.1562"
  :float16, "65519.999"               => "65500"
  :float16, "65520"                   => "overflow"
  :float32, "16777217"                => "16777216"
  :float32, "1073741824"              => "1073741800"
  :float32, "3.4028235e38"            => "3.4028235e38"
  :float32, "1.4e-45"                 => "1e-45"
  :float64, "0.10000000000000001"     => "0.1"
  :float64, "9007199254740993"        => "9007199254740992"
  :float64, "1e23"                    => "100000000000000000000000"
  :float64, "2.2250738585072011e-308" => "2.225073858507201e-308"
  :float64, "2.4703282292062327e-324" => "0"
  :float64, "2.4703282292062328e-324" => "5e-324"
  :float64, "1.7976931348623158e308"  => "1.7976931348623157e308"
  :float64, "1.7976931348623159e308"  => "overflow"
  :float64, "1e999999999999999999"    => "overflow"
  :float64, "1e-999999999999999999"   => "0"
}

test "a digit far past the deciding ones still breaks a tie" {
  tie = "9007199254740993.{"0".repeat(5000)}"
  expect read_and_print(:float64, tie) == "9007199254740992"
  expect read_and_print(:float64, "{tie}1") == "9007199254740994"
}

test "the float with the most digits is exact only with all of them" {
  longest = binary.to_digits((1 << 53) - 1, -1074)
  expect longest.digits.size == 767
  expect nearest(:float64, "{longest}")?.is_exact == true
  expect nearest(:float64, "{longest.truncated(766)}")?.is_exact == false
}

test "rounding and printing agree with the model" (seed: u64, format: Format) {
  for text in samples.numbers(seed, 10) {
    value = value_of(text).magnitude()
    if value.top.is_zero() { continue }
    expected = model.to_float(value, format.bytes)
    actual = nearest(format, text)
    expect (actual is none) == (expected is none)
    if actual is some(rounded) and expected is some(float) {
      expect value_of("{rounded.float.to_digits()}").equals(float)
      expect rounded.is_exact == float.equals(value)
      expect value_of("{format.printed(rounded.float)}").equals(model.shortest(float, format.bytes))
    }
  }
}
