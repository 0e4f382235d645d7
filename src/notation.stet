// What a cell's text means, for claims. Nothing here is compiled.
import ./exact { Value, shortest }

// A number has an optional sign, digits with an optional point, and an optional exponent of up to
// 18 significant digits. Any other text has no value.
pub spec fn written(text: [u8]) -> Value? {
  start = Int(text.first() is some('-' | '+'))
  point = end_of_digits(text, start)
  end = if text.get(point) == '.' { end_of_digits(text, point + 1) } else { point }
  places = max(end - point - 1, 0)
  if point == start and places == 0 { return none }
  if end < text.size and text[end] != 'e' and text[end] != 'E' { return none }

  exponent = if end == text.size { 0 } else { try parsed_int(text[end + 1..]) }
  if exponent.abs() >= 1_000_000_000_000_000_000 { return none }
  shortest(text[0] == '-', digits_in(text, start, end), exponent - places)
}

// Each comma is in the whole part, which doesn't begin with 0. It has exactly three digits after
// it, and one to three before it.
pub spec fn has_proper_commas(text: [u8]) -> Bool {
  start = Int(text.first() is some('-' | '+'))
  every at in 0..text.size {
    if text[at] == ',' {
      '1' <= text[start] <= '9'
        and end_of_digits(text, start) <= start + 3
        and end_of_digits(text, at + 1) == at + 4
        and every i in start..at { '0' <= text[i] <= '9' or text[i] == ',' }
    }
  }
}

pub spec fn without_commas(text: [u8]) -> [u8] { text.filter(byte => byte != ',') }

pub spec fn end_of_digits(text: [u8], from: Int) -> Int {
  require 0 <= from <= text.size
  decreases text.size - from
  claim from <= result <= text.size
  claim every at in from..result { '0' <= text[at] <= '9' }
  claim result == text.size or not ('0' <= text[result] <= '9')

  if from < text.size and '0' <= text[from] <= '9' { end_of_digits(text, from + 1) } else { from }
}

// The whole number that the digits in this range spell, if anything else is left out.
pub spec fn digits_in(text: [u8], from: Int, to: Int) -> Int {
  require 0 <= from, to <= text.size
  decreases max(to - from, 0)
  claim result >= 0

  if to <= from { return 0 }
  before = digits_in(text, from, to - 1)
  if '0' <= text[to - 1] <= '9' { 10 * before + text[to - 1] - '0' } else { before }
}

pub proof fn each_byte_adds_at_most_a_digit(
  text: [u8],
  from: Int,
  middle: Int,
  to: Int,
  count: Int,
) {
  require 0 <= from <= middle <= to <= text.size, count >= 0
  require digits_in(text, from, middle) < pow10(count)
  claim digits_in(text, from, to) < pow10(count + to - middle)

  if to > middle {
    each_byte_adds_at_most_a_digit(text, from, middle, to - 1, count)
  }
}

pub proof fn zeros_add_nothing(text: [u8], from: Int, to: Int) {
  require 0 <= from <= to <= text.size, every at in from..to { text[at] == '0' or text[at] == '.' }
  claim digits_in(text, from, to) == 0

  if to > from { zeros_add_nothing(text, from, to - 1) }
}
