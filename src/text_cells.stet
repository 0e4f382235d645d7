// Recognizes most cells that aren't numbers, from their last eight bytes.
import masks
import ./grid { Window, sizes_of }
import ./numerals
import ./vectors { Marks, Plane, Vectors, bytes, lanes, load, strip_size, to_bytes, to_lanes }

// Whether its last eight bytes have one that no number has there.
pub fn is_clearly_text(cell: [u8]) -> Bool {
  tail = cell.last_items(8)
  any at in 0..tail.size {
    is_alien(tail[at], if at > 0 { tail[at - 1] } else { 0 })
  }
}

// These are the letters apart from e, some punctuation, and a hyphen after a digit, as in a date.
inline fn is_alien(byte: u8, previous: u8) -> Bool {
  is_letter = (byte > '9') & ((byte | 0x20) != 'e')
  is_letter | (byte == '/') | ((byte == '-') & ((previous ^ '0') <= 9))
}

// Marks the cells that are clearly text. `words` is scratch space.
pub simd fn text_marks(
  text: Window,
  spans: Plane,
  vectors: Vectors,
  edit words: [u64; strip_size],
) -> Marks {
  var marks: Marks = [0; strip_size / 16]
  for vector in 0..vectors {
    for at in 16 * vector..16 * vector + 16 {
      words[at] = text.load_le64(grid.end_of(spans[at]) - 8)
    }
  }

  for vector in 0..vectors {
    reach = numerals.reach_of(sizes_of(load(spans, vector)))
    var signs = [u8(0); 64], before = [u32(0); 16]
    for quad in reverse 0..2 {
      raw = to_bytes(lanes(k => u32.wrap(words[16 * vector + k] >> (32 - 32 * quad))))
      own = bytes(k => if numerals.place(quad, k) <= reach[k] { raw[k] } else { 0 })
      joined = to_lanes(own)
      previous = to_bytes(lanes(k => (joined[k] <<% 8) | (before[k] >> 24)))
      signs = bytes(k => if is_alien(own[k], previous[k]) { 1 } else { signs[k] })
      before = joined
    }

    found = to_lanes(signs)
    marks[vector] = masks.bitmask_x16(k => found[k] != 0)
  }

  marks
}
