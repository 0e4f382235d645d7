part of digits

proof fn zeros_spell_nothing(digits: [Digit], count: Int) {
  require 0 <= count <= digits.size, every at in 0..count { digits[at] == 0 }
  claim spelled(digits) == spelled(digits[count..])

  if digits.size > 0 {
    zeros_spell_nothing(digits[..digits.size - 1], min(count, digits.size - 1))
  }
}

// Cutting a text at its first e, and then at its first point, finds the parts that `written` does.
proof fn read_in_parts(text: [u8], start: Int, point: Int, end: Int) {
  require start == Int(text.first() is some('-' | '+')), start <= point <= end <= text.size
  require every at in start..end {
    text[at] != 'e' and text[at] != 'E' and (at >= point or text[at] != '.')
  }

  require end == text.size or text[end] == 'e' or text[end] == 'E'
  require point == end or text[point] == '.'

  spec has_digits = end - start > Int(point < end)
    and every at in start..end { at == point or '0' <= text[at] <= '9' }
  spec exponent = if end == text.size { some(0) } else { parsed_int(text[end + 1..]) }
  claim if has_digits and exponent is some(tens) and tens.abs() <= max_exponent {
    written(text)
      == shortest(text[0] == '-', digits_in(text, start, end), tens - max(end - point - 1, 0))
  } else {
    written(text) is none
  }

  first_end = end_of_digits(text, start)
  prove first_end <= point
  if first_end == point and point < end { prove end_of_digits(text, point + 1) <= end }
}
