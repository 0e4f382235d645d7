// Reads simple numerals, sixteen at a time. A simple one has up to 24 bytes, which are an optional
// sign, and digits with an optional point. Any other cell leaves nonsense in its lane, apart from
// its flags, so the arithmetic here wraps.
import ./grid { Window }
import ./vectors {
  LaneBytes, Lanes, Plane, Vectors, bytes, lanes, largest, load, store, strip_size, to_bytes,
  to_lanes, union,
}

pub const max_bytes = 24

// These are the flags.
pub const padded: u32 = 1
pub const negative: u32 = 2
pub const not_simple: u32 = 4

// A numeral's digits, without its point, spell high * 10^16 + middle * 10^8 + low.
pub data Numerals {
  high: Plane = [0; strip_size],
  middle: Plane = [0; strip_size],
  low: Plane = [0; strip_size],
  places: Plane = [0; strip_size],  // How many digits were written after the point.
  digits: Plane = [0; strip_size],  // How many there are from the first that isn't 0.
  // How many zeros end `low`, times 16, plus the digit before them.
  ending: Plane = [0; strip_size],
  zeros: Plane = [0; strip_size],  // How many zeros pad it.
  flags: Plane = [0; strip_size],

  most_digits: u32 = 0,
  are_whole: Bool = false,  // Whether all are simple, and have no digits after a point.
  any_flags: u32 = 0,
  has_only_digits: Bool = false,  // Whether they're whole, and have no sign or point.

  // The cells' bytes, from the last word back.
  words: [[u64; strip_size]; 3] = [[0; strip_size]; 3],
}

// Reads the cells at these spans, of which none is empty or has over `longest` bytes. It's quicker
// if `expects_digits` rightly says that they have only digits.
pub fn Numerals.read(
  edit self,
  text: Window,
  spans: Plane,
  vectors: Vectors,
  longest: Int,
  expects_digits: Bool,
) {
  tries_digits = expects_digits and longest <= max_bytes
  match longest {
    0..=4 => read_quads<1>(edit self, text, spans, vectors, tries_digits)
    5..=8 => read_quads<2>(edit self, text, spans, vectors, tries_digits)
    9..=12 => read_quads<3>(edit self, text, spans, vectors, tries_digits)
    13..=16 => read_quads<4>(edit self, text, spans, vectors, tries_digits)
    17..=20 => read_quads<5>(edit self, text, spans, vectors, tries_digits)
    else => read_quads<6>(edit self, text, spans, vectors, tries_digits)
  }
}

pub fn Numerals.has(self, flag: u32) -> Bool { (@any_flags & flag) != 0 }

// A quad is four bytes. They're counted back from a cell's end, as a byte's place is.
simd fn read_quads<quads>(
  edit out: Numerals,
  text: Window,
  spans: Plane,
  vectors: Vectors,
  tries_digits: Bool,
) {
  for vector in 0..vectors {
    for at in 16 * vector..16 * vector + 16 {
      end = grid.end_of(spans[at])
      for word in 0..(quads + 1) / 2 { out.words[word][at] = text.load_le64(end - 8 * word - 8) }
    }
  }

  if tries_digits {
    convert<quads>(edit out, spans, vectors, true)
    if out.has_only_digits { return }
  }

  convert<quads>(edit out, spans, vectors, false)
}

// With `only_digits`, a sign or a point counts as a stray byte.
inline fn convert<quads>(edit out: Numerals, spans: Plane, vectors: Vectors, only_digits: Bool) {
  var most_digits = [u32(0); 16], all_flags = [u32(0); 16], all_places = [u32(0); 16]
  var symbols = [u32(0); 16]
  for vector in 0..vectors {
    size = grid.sizes_of(load(spans, vector))
    var raw = [[u32(0); 16]; quads]
    for q in 0..quads {
      raw[q] = lanes(k => u32.wrap(out.words[q / 2][16 * vector + k] >> (32 - 32 * (q % 2))))
    }

    var first_quad = raw[0]
    for q in 1..quads {
      first_quad = lanes(k => if size[k] > u32(4 * q) { raw[q][k] } else { first_quad[k] })
    }

    first = lanes(k => if only_digits {
      0
    } else {
      (first_quad[k] >> (((0 -% size[k]) <<% 3) & 31)) & 0xff
    })

    unsigned =
      lanes(k => if (first[k] == '-') | (first[k] == '+') { size[k] -% 1 } else { size[k] })

    // Each byte becomes its value as a digit, or 0 if it's before the first.
    reach = in_each_byte(unsigned)
    var values = [[u8(0); 64]; quads], points = [u8(0); 64]
    for q in 0..quads {
      written = to_bytes(raw[q])
      values[q] = bytes(k => (if place(q, k) <= reach[k] { written[k] } else { '0' }) ^ '0')
      points = bytes(k => if values[q][k] == '.' ^ '0' { place(q, k) } else { points[k] })
    }

    // The digits before the point move up into its place.
    point_bytes = largest_in_lane(points)
    point = if only_digits { [u32(0); 16] } else { top_bytes(point_bytes) }
    unmoved = bytes(k => point_bytes[k] -% 1)
    var worst = [u8(0); 64], leading = [u8(0); 64], groups = [[u32(0); 16]; 6]
    var last_two = [[u32(0); 16]; 2]
    for q in 0..quads {
      (this, before) = (to_lanes(values[q]), to_lanes(values[min(q + 1, quads - 1)]))
      moved =
        to_bytes(lanes(k => (this[k] <<% 8) | (if q + 1 < quads { before[k] >> 24 } else { 0 })))

      digits = if only_digits {
        values[q]
      } else {
        bytes(k => if place(q, k) <= unmoved[k] { values[q][k] } else { moved[k] })
      }

      worst = bytes(k => max(worst[k], digits[k]))
      leading = bytes(k => if digits[k] != 0 { place(q, k) } else { leading[k] })
      groups[q] = four_digits(digits)
      if q < 2 { last_two[q] = to_lanes(digits) }
    }

    count = top_bytes(largest_in_lane(leading))
    written = lanes(k => if point[k] != 0 { unsigned[k] -% 1 } else { unsigned[k] })
    places = lanes(k => max(point[k], 1) - 1)
    needed = lanes(k => max(count[k], max(point[k], 1)))
    zeros = lanes(k => max(written[k], needed[k]) - needed[k])
    strays = to_lanes(bytes(k => max(worst[k], 9) - 9))
    flags = lanes(k => {
      is_simple = (strays[k] == 0) & (only_digits | ((written[k] != 0) & (size[k] <= max_bytes)))
      if is_simple {
        min(zeros[k], padded) | (if first[k] == '-' { negative } else { 0 })
      } else {
        not_simple
      }
    })

    store(edit out.low, vector, eight_digits(groups[1], groups[0], quads > 1))
    store(edit out.middle, vector, eight_digits(groups[3], groups[2], quads > 3))
    store(edit out.high, vector, eight_digits(groups[5], groups[4], quads > 5))
    store(edit out.places, vector, places)
    store(edit out.digits, vector, count)
    store(edit out.zeros, vector, zeros)
    store(edit out.ending, vector, lanes(k => ending(last_two[0][k], last_two[1][k])))
    store(edit out.flags, vector, flags)
    most_digits = lanes(k => max(most_digits[k], count[k]))
    all_flags = lanes(k => all_flags[k] | flags[k])
    all_places = lanes(k => all_places[k] | places[k])
    symbols = lanes(k => symbols[k] | (size[k] ^ written[k]))
  }

  out.most_digits = largest(most_digits)
  out.any_flags = union(all_flags)
  out.are_whole = (out.any_flags & not_simple) == 0 and union(all_places) == 0
  out.has_only_digits = out.are_whole and union(symbols) == 0
}

// A byte of a cell that has this size is inside it if its place is at most the result's byte.
pub inline fn reach_of(sizes: Lanes) -> LaneBytes { in_each_byte(lanes(k => min(sizes[k], 255))) }

// A cell's last byte is in place 1.
pub inline fn place(quad: Int, byte: Int) -> u8 { u8(4 * quad + 4 - byte % 4) }

inline fn in_each_byte(row: Lanes) -> LaneBytes {
  own = to_bytes(row)
  bytes(k => own[k - k % 4])
}

// Gives every byte the value of the largest in its lane.
inline fn largest_in_lane(row: LaneBytes) -> LaneBytes {
  var most = row
  for step in 1..=2 {
    whole = to_lanes(most)
    turned = to_bytes(lanes(k => whole[k].rotate_left(8 * step)))
    most = bytes(k => max(most[k], turned[k]))
  }

  most
}

inline fn top_bytes(row: LaneBytes) -> Lanes {
  whole = to_lanes(row)
  lanes(k => whole[k] >> 24)
}

const tens_and_ones: [i8; 64] = {
  var weights = [i8(1); 64]
  for k in 0..64 by 2 { weights[k] = 10 }
  weights
}

// The clamp never acts, but it's part of the instruction that multiplies pairs of bytes.
inline fn four_digits(digits: LaneBytes) -> Lanes {
  var pairs = [i16(0); 32]
  for k in 0..32 {
    tens = i32(digits[2 * k]) * i32(tens_and_ones[2 * k])
    pairs[k] =
      i16((tens + i32(digits[2 * k + 1]) * i32(tens_and_ones[2 * k + 1])).clamp(-32_768, 32_767))
  }

  lanes(k => u32.wrap(i32(pairs[2 * k]) * 100 + i32(pairs[2 * k + 1])))
}

inline fn eight_digits(first: Lanes, last: Lanes, has_first: Bool) -> Lanes {
  if has_first { lanes(k => (first[k] *% 10_000) +% last[k]) } else { last }
}

inline fn ending(last_quad: u32, quad_before: u32) -> u32 {
  quad = if last_quad != 0 { last_quad } else { quad_before }
  zero_bits = u32(quad.leading_zeros()) & 24
  (if last_quad != 0 { u32(0) } else { 64 }) + 2 * zero_bits + ((quad <<% zero_bits) >> 24)
}
