import ./model { value_of }
import ./samples

fn parsed(text: Str) -> Digits { Digits.parse(text) else panic("not a number") }

fn tidied(text: Str) -> Text { "{parsed(text)}" }

test tidied {
  "12"                          => "12"
  "+0012.500"                   => "12.5"
  "-.05"                        => "-0.05"
  "5."                          => "5"
  "-0.000e7"                    => "0"
  "1.5E+3"                      => "1500"
  "15e-400"                     => "1.5e-399"
  "1e999999999999999999"        => "1e999999999999999999"
  "1e0000000000000000000000002" => "100"
}

test "text that isn't a decimal number is refused" {
  text =
    each("", "-", ".", "e5", "1e", "1e+", "1.2.3", "1e2.0", "--1", "1 2", "1,000", "0x1", "NaN")
  expect Digits.parse(text) is none
  expect Digits.parse("1e1000000000000000000") is none
}

test "a difference in the ten thousandth digit counts, and zeros there don't" {
  zeros = "0".repeat(10_000)
  expect parsed("{zeros}1.{zeros}") == parsed("1")
  expect parsed("1").is_below(parsed("1.{zeros}1"))
}

fn to_places(text: Str, places: Size) -> Text { "{parsed(text).rounded(places)}" }

test to_places {
  "9.995", 2  => "10"
  "-2.5", 0   => "-3"
  "0.5", 0    => "1"
  "-0.05", 0  => "0"
  "1.2349", 3 => "1.235"
}

test "reading, printing, ordering and rounding agree with the model" (seed: u64) {
  var previous = "0"
  for at, text in samples.numbers(seed, 20) {
    (number, value) = (parsed(text), value_of(text))
    expect value_of("{number}").equals(value)
    expect value_of("{number.rounded(at)}").equals(value.rounded(10, -at, :half_up))
    expect number.is_below(parsed(previous)) == (value.compare(value_of(previous)) < 0)
    previous = text
  }
}
