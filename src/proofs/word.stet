part of word

spec fn byte_of(bytes: u64, k: Int) -> Int {
  require 0 <= k < 8

  (bytes >> (8 * k)) & 255
}

spec fn pair_of(bytes: u64, k: Int) -> Int {
  require 0 <= k < 7

  10 * (byte_of(bytes, k) - '0') + (byte_of(bytes, k + 1) - '0')
}

spec fn spelled_by(bytes: u64) -> Int {
  10_000 * (100 * pair_of(bytes, 0) + pair_of(bytes, 2))
    + (100 * pair_of(bytes, 4) + pair_of(bytes, 6))
}

proof fn eight_more(text: [u8], first: Int, at: Size) {
  require 0 <= first <= at, at + 8 <= text.size
  require every k in 0..8 { '0' <= byte_of(text.load_le64(at), k) <= '9' }
  claim every i in at..at + 8 { '0' <= text[i] <= '9' }
  claim digits_in(text, first, at + 8)
    == 100_000_000 * digits_in(text, first, at) + spelled_by(text.load_le64(at))

  bytes = text.load_le64(at)
  prove every k in 0..8 {
    digits_in(text, first, at + k + 1)
      == 10 * digits_in(text, first, at + k) + byte_of(bytes, k) - '0'
  }
}

// Either there are at most 19 digits, or there are only zeros before the last 19 bytes.
proof fn nothing_wrapped(text: [u8], start: Int, point: Int, end: Int, skipped: Int) {
  require 0 <= start <= point <= end <= text.size, end == point or text[point] == '.'
  require start <= skipped <= text.size,
    every at in start..skipped { text[at] == '0' or text[at] == '.' }
  require end - start - Int(end > point) <= 19 or end - skipped <= 19
  claim digits_in(text, start, end) < 1 << 64

  if end - skipped <= 19 {
    notation.each_byte_adds_at_most_a_digit(text, start, min(skipped, end), end, 0)
    pow10_grows(end - min(skipped, end), 19)
  } else {
    notation.each_byte_adds_at_most_a_digit(text, start, start, point, 0)
    notation.each_byte_adds_at_most_a_digit(text, start, point + 1, end, point - start)
    pow10_grows(end - start - 1, 19)
  }
}
