// Reads plain numerals, sixteen at a time. A plain one has up to 24 bytes, which are an optional
// sign, and digits with an optional point. Any other cell leaves nonsense in its lane, apart from
// its flags, so the arithmetic here wraps.
import ./grid { Span, margin }
import ./vectors {
  LaneBytes, Lanes, Plane, Vectors, bytes, lanes, largest, load, store, strip_size, to_bytes,
  to_lanes,
}

pub const max_bytes = 24

// These are the flags.
pub const negative: u32 = 1
pub const padded: u32 = 2
pub const not_plain: u32 = 4

// A numeral's digits, without its point, spell high * 10^16 + middle * 10^8 + low.
pub data Numerals {
  high: Plane = [0; strip_size],
  middle: Plane = [0; strip_size],
  low: Plane = [0; strip_size],
  places: Plane = [0; strip_size],  // How many digits were written after the point.
  digits: Plane = [0; strip_size],  // How many there are from the first that isn't 0.
  // How many zeros end `low`, times 16, plus the digit before them.
  ending: Plane = [0; strip_size],
  zeros: Plane = [0; strip_size],  // How many zeros pad it.
  flags: Plane = [0; strip_size],
  // The cells' bytes, from the last eight back.
  words: [[u64; strip_size]; 3] = [[0; strip_size]; 3],
}

// Reads the cells at these spans, of which none is empty or has over `longest` bytes. Returns the
// most digits that any has.
pub fn Numerals.read(
  edit self,
  text: [u8; 1 << 16],
  spans: Plane,
  vectors: Vectors,
  longest: Int,
) -> u32 {
  match longest {
    0..=4 => read_quads<1>(edit self, text, spans, vectors)
    5..=8 => read_quads<2>(edit self, text, spans, vectors)
    9..=12 => read_quads<3>(edit self, text, spans, vectors)
    13..=16 => read_quads<4>(edit self, text, spans, vectors)
    17..=20 => read_quads<5>(edit self, text, spans, vectors)
    else => read_quads<6>(edit self, text, spans, vectors)
  }
}

// Whether they're all plain, and have no digits after a point.
pub simd fn Numerals.are_whole(self, vectors: Vectors) -> Bool {
  var faults = [u32(0); 16]
  for vector in 0..vectors {
    (flags, places) = (load(@flags, vector), load(@places, vector))
    faults = lanes(k => faults[k] | (flags[k] & not_plain) | places[k])
  }

  largest(faults) == 0
}

// A quad is four bytes. They're counted back from a cell's end, as a byte's place is.
simd fn read_quads<quads>(
  edit out: Numerals,
  text: [u8; 1 << 16],
  spans: Plane,
  vectors: Vectors,
) -> u32 {
  for vector in 0..vectors {
    for at in 16 * vector..16 * vector + 16 {
      end = grid.end_of(spans[at])
      for word in 0..(quads + 1) / 2 { out.words[word][at] = text.load_le64(end - 8 * word - 8) }
    }
  }

  var most_digits = [u32(0); 16]
  for vector in 0..vectors {
    size = grid.sizes_of(load(spans, vector))
    var raw = [[u32(0); 16]; quads]
    for q in 0..quads {
      raw[q] = lanes(k => u32.wrap(out.words[q / 2][16 * vector + k] >> (32 - 32 * (q % 2))))
    }

    var first_quad = raw[0]
    for q in 1..quads {
      first_quad = lanes(k => if size[k] > u32(4 * q) { raw[q][k] } else { first_quad[k] })
    }

    first = lanes(k => (first_quad[k] >> (((0 -% size[k]) <<% 3) & 31)) & 0xff)
    unsigned =
      lanes(k => if (first[k] == '-') | (first[k] == '+') { size[k] -% 1 } else { size[k] })

    // Each byte becomes its value as a digit, or 0 if it's before the first.
    reach = in_each_byte(unsigned)
    var values = [[u8(0); 64]; quads], points = [u8(0); 64]
    for q in 0..quads {
      written = to_bytes(raw[q])
      values[q] = bytes(k => if place(q, k) <= reach[k] { written[k] ^ '0' } else { 0 })
      points = bytes(k => if values[q][k] == '.' ^ '0' { place(q, k) } else { points[k] })
    }

    // The digits before the point move up into its place.
    point = largest_byte(points)
    places = lanes(k => max(point[k], 1) - 1)
    unmoved = in_each_byte(lanes(k => (point[k] -% 1) & 0xff))
    var worst = [u8(0); 64], leading = [u8(0); 64], groups = [[u32(0); 16]; 6]
    var last_two = [[u32(0); 16]; 2]
    for q in 0..quads {
      (this, before) = (to_lanes(values[q]), to_lanes(values[min(q + 1, quads - 1)]))
      moved =
        to_bytes(lanes(k => (this[k] <<% 8) | (if q + 1 < quads { before[k] >> 24 } else { 0 })))
      digits = bytes(k => if place(q, k) <= unmoved[k] { values[q][k] } else { moved[k] })
      worst = bytes(k => max(worst[k], digits[k]))
      leading = bytes(k => if digits[k] != 0 { place(q, k) } else { leading[k] })
      groups[q] = four_digits(digits)
      if q < 2 { last_two[q] = to_lanes(digits) }
    }

    count = largest_byte(leading)
    written = lanes(k => if point[k] != 0 { unsigned[k] -% 1 } else { unsigned[k] })
    needed = lanes(k => max(count[k], places[k] +% 1))
    zeros = lanes(k => max(written[k], needed[k]) - needed[k])
    strays = to_lanes(bytes(k => max(worst[k], 9) - 9))
    store(edit out.flags, vector, lanes(k => {
      is_plain = (strays[k] == 0) & (written[k] != 0) & (size[k] <= max_bytes)
      u32(first[k] == '-')
        | (if zeros[k] != 0 { padded } else { 0 })
        | (if is_plain { 0 } else { not_plain })
    }))

    store(edit out.low, vector, lanes(k => (groups[1][k] *% 10_000) +% groups[0][k]))
    store(edit out.middle, vector, lanes(k => (groups[3][k] *% 10_000) +% groups[2][k]))
    store(edit out.high, vector, lanes(k => (groups[5][k] *% 10_000) +% groups[4][k]))
    store(edit out.places, vector, places)
    store(edit out.digits, vector, count)
    store(edit out.zeros, vector, zeros)
    store(edit out.ending, vector, lanes(k => ending(last_two[0][k], last_two[1][k])))
    most_digits = lanes(k => max(most_digits[k], count[k]))
  }

  largest(most_digits)
}

// A cell's last byte is in place 1.
inline fn place(quad: Int, byte: Int) -> u8 { u8(4 * quad + 4 - byte % 4) }

inline fn in_each_byte(row: Lanes) -> LaneBytes {
  own = to_bytes(row)
  bytes(k => own[k - k % 4])
}

inline fn largest_byte(row: LaneBytes) -> Lanes {
  whole = to_lanes(row)
  upper_half = to_bytes(lanes(k => whole[k] >> 16))
  halves = to_lanes(bytes(k => max(row[k], upper_half[k])))
  lanes(k => max(halves[k] & 0xff, (halves[k] >> 8) & 0xff))
}

// The clamp never acts, but it's part of the instruction that multiplies pairs of bytes.
inline fn four_digits(digits: LaneBytes) -> Lanes {
  var pairs = [i16(0); 32]
  for k in 0..32 {
    pairs[k] = i16((i32(digits[2 * k]) * 10 + i32(digits[2 * k + 1])).clamp(-32_768, 32_767))
  }

  lanes(k => u32.wrap(i32(pairs[2 * k]) * 100 + i32(pairs[2 * k + 1])))
}

inline fn ending(last_quad: u32, quad_before: u32) -> u32 {
  quad = if last_quad != 0 { last_quad } else { quad_before }
  zero_bits = u32(quad.leading_zeros()) & 24
  (if last_quad != 0 { u32(0) } else { 64 }) + 2 * zero_bits + ((quad <<% zero_bits) >> 24)
}
