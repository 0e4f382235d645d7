part of natural

proof fn one_word_changes(before: [u64], after: [u64], at: Int) {
  require 0 <= at < before.size, after.size == before.size
  require every i in 0..before.size { i == at or after[i] == before[i] }
  claim value_of(after) == value_of(before) + (after[at] - before[at]) * weight(at)

  last = before.size - 1
  if at < last { one_word_changes(before[..last], after[..last], at) }
}

pub proof fn tables_hold_powers(n: Int) {
  require 0 <= n <= word_fives
  claim powers_of_five[n] == pow5(n)
  claim n > word_digits or powers_of_ten[n] == pow10(n)
}

proof fn spelled_in_two(decimal: [Digit], at: Int) {
  require 0 <= at <= decimal.size
  claim spelled(decimal)
    == spelled(decimal[..at]) * pow10(decimal.size - at) + spelled(decimal[at..])

  if at < decimal.size { spelled_in_two(decimal[..decimal.size - 1], at) }
}

proof fn low_word_added(words: [u64]) {
  claim value_of([0] + words) == value_of(words) * (1 << 64)

  if words.size > 0 { low_word_added(words[..words.size - 1]) }
}

proof fn weight_is_power(position: Int) {
  require position >= 0
  claim weight(position) == pow2(64 * position)

  if position > 0 {
    weight_is_power(position - 1)
    pow2_of_sum(64 * (position - 1), 64)
  }
}

pub proof fn width_of_word(word: u64) {
  require word > 0
  claim pow2(word.bit_width() - 1) <= word < pow2(word.bit_width())

  pow2_is_shift(word.bit_width() - 1)
}

proof fn width_of(words: [u64]) {
  require words.size > 0, words[words.size - 1] != 0

  spec width = 64 * (words.size - 1) + words[words.size - 1].bit_width()
  claim pow2(width - 1) <= value_of(words) < pow2(width)

  (last, highest) = (words.size - 1, words[words.size - 1])
  weight_is_power(last)
  width_of_word(highest)
  pow2_of_sum(64 * last, highest.bit_width() - 1)
}

proof fn is_zero_throughout(words: [u64]) {
  claim (value_of(words) == 0) == every word in words { word == 0 }

  if words.size > 0 { is_zero_throughout(words[..words.size - 1]) }
}

// The two highest words, moved up by `shift` bits, are `top` and `rest`.
proof fn two_words_lead(words: [u64], shift: Int, top: u64, rest: u64) {
  require words.size >= 2, 0 <= shift < 64
  require (words[words.size - 1] * (1 << 64) + words[words.size - 2]) * pow2(shift)
    == top * (1 << 64) + rest
  require rest + pow2(shift) <= 1 << 64
  claim is_scaled(
    top,
    rest != 0 or value_of(words[..words.size - 2]) != 0,
    value_of(words),
    1,
    shift - 64 * (words.size - 1),
  )

  last = words.size - 1
  (lower, unit) = (value_of(words[..last - 1]), weight(last - 1))
  two = words[last] * (1 << 64) + words[last - 1]
  moved_up(two, unit, lower, pow2(shift), top, rest)
  weight_is_power(last)
  rescale(top, rest != 0 or lower != 0, value_of(words), 1, shift, 64 * last)
}

proof fn moved_up(two: Int, unit: Int, lower: Int, factor: Int, top: Int, rest: Int) {
  require 0 <= lower < unit, factor > 0, rest >= 0, rest + factor <= 1 << 64
  require two * factor == top * (1 << 64) + rest
  claim is_quotient(top, rest != 0 or lower != 0, (two * unit + lower) * factor, unit * (1 << 64))
}
