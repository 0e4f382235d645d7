part of digits

proof fn zeros_spell_nothing(digits: [Digit], count: Int) {
  require 0 <= count <= digits.size, every at in 0..count { digits[at] == 0 }
  claim spelled(digits) == spelled(digits[count..])

  if digits.size > 0 {
    zeros_spell_nothing(digits[..digits.size - 1], min(count, digits.size - 1))
  }
}

// Cutting a text at its first e, and then at its first point, finds the parts that `written` does.
proof fn read_in_parts(text: [u8], start: Int, point: Int, end: Int) {
  require start == Int(text.first() is some('-' | '+')), start <= point <= end <= text.size
  require every at in start..end {
    text[at] != 'e' and text[at] != 'E' and (at >= point or text[at] != '.')
  }

  require end == text.size or text[end] == 'e' or text[end] == 'E'
  require point == end or text[point] == '.'

  spec has_digits = end - start > Int(point < end)
    and every at in start..end { at == point or '0' <= text[at] <= '9' }
  spec exponent = if end == text.size { some(0) } else { parsed_int(text[end + 1..]) }
  claim if has_digits and exponent is some(tens) and tens.abs() <= max_exponent {
    written(text)
      == shortest(text[0] == '-', digits_in(text, start, end), tens - max(end - point - 1, 0))
  } else {
    written(text) is none
  }
}

proof fn first_digit_weighs_most(digits: [Digit]) {
  require digits.size > 0
  claim spelled(digits) == digits[0] * pow10(digits.size - 1) + spelled(digits[1..])

  if digits.size > 1 { first_digit_weighs_most(digits[..digits.size - 1]) }
}

spec fn filled_out(digits: [Digit], length: Int) -> Int {
  spelled(digits) * pow10(length - digits.size)
}

proof fn first_digit_leads(digits: [Digit], length: Int) {
  require 0 < digits.size <= length
  claim filled_out(digits, length)
    == digits[0] * pow10(length - 1) + filled_out(digits[1..], length - 1)
  claim 0 <= filled_out(digits[1..], length - 1) < pow10(length - 1)

  first_digit_weighs_most(digits)
  pow10_of_sum(digits.size - 1, length - digits.size)
}

proof fn lists_compare_as_numbers(a: [Digit], b: [Digit], length: Int) {
  require a.size <= length, b.size <= length, b.last() != 0
  claim (a < b) == (filled_out(a, length) < filled_out(b, length))

  if a.size > 0 and b.size > 0 {
    first_digit_leads(a, length)
    first_digit_leads(b, length)
    lists_compare_as_numbers(a[1..], b[1..], length - 1)
  }
}
