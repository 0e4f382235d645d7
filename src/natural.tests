import big { Nat }

fn Natural.model(self) -> Nat { Nat { limbs: @words } }

fn natural_of(words: [u64]) -> Natural { Natural { words: Nat.from_limbs(words).limbs } }

test "multiplying and dividing agree with the library" (words: List<u64>, count: u8) {
  start = natural_of(words)
  power = Nat.from_u64(5).pow(count)
  var doubled = copy start, product = copy start, quotient = copy start

  doubled.multiply_by_twos(count)
  expect doubled.model() == start.model().shl(count)

  var halved = copy start
  expect halved.divide_by_twos(count) == not start.model().low_bits(count).is_zero()
  expect halved.model() == start.model().shr(count)

  product.multiply_by_fives(count)
  expect product.model() == start.model().mul(power)
  expect not product.divide_by_fives(count) and product == start

  division = start.model().div_rem(power) else panic("a power isn't 0")
  expect quotient.divide_by_fives(count) == not division.remainder.is_zero()
  expect quotient.model() == division.quotient
}

test "decimal digits agree with the library, and read back" (words: List<u64>) {
  number = natural_of(words)
  decimal = number.into_digits()
  written = decimal.map(digit => "{digit}").join("")
  expect Nat.parse_decimal("0{written}", written.size + 1) == number.model()
  expect Natural.from_digits(decimal) == number
}

test "the leading bits agree with the library" (words: List<u64>) {
  number = natural_of(words)
  width = number.model().bit_length()
  expect number.bit_width() == width
  if width == 0 { return }

  (top, has_more) = number.leading_bits()
  padded = number.model().shl(64)
  expect padded.shr(width).to_u64() == top
  expect has_more == not padded.low_bits(width).is_zero()
}
