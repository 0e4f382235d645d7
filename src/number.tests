import ./samples

test "a number acts the same in either form" (seed: u64) {
  var previous = Number.from_int(0)
  for at, text in samples.numbers(seed, 60) {
    number = Number.parse(text) else panic("not a number")
    long = Digits.parse(text) else panic("not a number")
    expect number == Number.of(long) and number.to_digits() == long
    whole = number.to_whole(24)
    expect (whole is not none) == (long.digits.size <= long.point <= 24)
    expect whole is none or whole.map(it => ("{it}", Number.from_whole(it))) == ("{long}", number)

    rounded = number.rounded(at % 30)
    expect rounded == Number.of(long.rounded(at % 30))
    for other in [previous, rounded] {
      expect number.is_below(other) == long.is_below(other.to_digits())
    }

    previous = number
  }
}

test "an Int reads back" (value: Int) { expect Number.from_int(value).to_whole(19) == i128(value) }

test "rounding can drop all of a word's digits" {
  expect Number.parse("0.9999999999999999999")?.rounded(0) == Number.from_int(1)
  expect Number.parse("-0.09999999999999999999")?.rounded(0) == Number.from_int(0)
}
