part of binary

// Only the fives of a power of ten take any work, since its twos just move the point.
pub proof fn fives_suffice(leading: Binary, value: Value, up: Int, down: Int) {
  require up >= 0, down >= 0, up - down == value.exponent + 64 - leading.width
  require is_quotient(
    leading.top,
    leading.is_cut,
    value.digits * pow5(value.exponent) * pow2(up),
    pow5(-value.exponent) * pow2(down),
  )
  claim leading.leads(value)

  (exponent, twos) = (value.exponent, 64 - leading.width)
  (top, bottom) = (value.digits * pow5(exponent), pow5(-exponent))
  rescale(leading.top, leading.is_cut, top, bottom, up, down)
  (all_up, all_down) = (max(exponent, 0) + max(twos, 0), max(-exponent, 0) + max(-twos, 0))
  rescale(leading.top, leading.is_cut, top, bottom, all_up, all_down)
  twos_gather(value.digits, exponent, twos)
  twos_gather(1, -exponent, -twos)
}

proof fn twos_gather(factor: Int, tens: Int, twos: Int) {
  claim factor * pow10(tens) * pow2(twos) == factor * pow5(tens) * pow2(max(tens, 0) + max(twos, 0))

  tens_are_fives_and_twos(tens)
  pow2_of_sum(max(tens, 0), max(twos, 0))
  prove pow2(max(tens, 0)) == pow2(tens) and pow2(max(twos, 0)) == pow2(twos)
}

proof fn bits_of_fives(fives: Int) {
  require fives >= 0
  claim pow5(fives) <= pow2(fives * 7 / 3 + 1)

  if fives >= 3 {
    bits_of_fives(fives - 3)
    pow2_of_sum((fives - 3) * 7 / 3 + 1, 7)
    prove pow5(fives) == 125 * pow5(fives - 3) by { unfold pow5(fives) 3 }
  } else {
    prove pow5(fives) <= pow2(fives * 7 / 3 + 1) by { cases fives }
  }
}

proof fn shift_is_enough(number: Int, width: Int, shift: Int, fives: Int) {
  require width >= 1, shift >= 0, fives >= 0, number >= pow2(width - 1)
  require width + shift >= 66 + fives * 7 / 3
  claim number * pow2(shift) >= pow2(63) * pow5(fives)

  bits_of_fives(fives)
  pow2_of_sum(width - 1, shift)
  pow2_of_sum(63, fives * 7 / 3 + 1)
  pow2_grows(64 + fives * 7 / 3, width - 1 + shift)
  cancel(pow2(width - 1), number, pow2(shift))
}
