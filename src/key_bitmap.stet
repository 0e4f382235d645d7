// A set of short keys that are close together. It has a byte for each value, and in that a bit for
// each count of leading zeros.
import ./keys { Key, Keys, group_bits, group_mask }

pub type Bitmap { least: u32, marks: List<u8> }
  claim every at, mark in @marks { mark == 0 or @least + at <= group_mask }

pub spec fn Bitmap.has(self, key: Key) -> Bool {
  key[1] == 0
    and key[2] == 0
    and @marks.get((key[0] & group_mask) - @least) is some(mark)
    and ((u32(mark) >> (key[0] >> group_bits)) & 1) != 0
}

pub fn Bitmap.new(least: u32, most: u32) -> Bitmap {
  claim every key: Key { not result.has(key) }

  Bitmap { least, marks: List.filled(most - least + 1, 0) }
}

// The range of some keys' first words.
pub data Spread { least: u32 = group_mask, most: u32 = 0, most_zeros: u32 = 0 }

pub simd fn Spread.with_keys(self, keys: Keys) -> Spread {
  var least = @least, most = @most, most_zeros = @most_zeros
  for word in keys.words[0] {
    least = min(least, word & group_mask)
    most = max(most, word & group_mask)
    most_zeros = max(most_zeros, word >> group_bits)
  }

  Spread { least, most, most_zeros }
}

pub const max_bitmap_zeros: u32 = 7

pub fn Bitmap.can_hold(self, keys: Keys) -> Bool {
  spread = Spread {}.with_keys(keys)
  keys.width == 1
    and spread.most_zeros <= max_bitmap_zeros
    and @least <= spread.least
    and spread.most < @least + @marks.size
}

// Returns the positions of the keys that it doesn't have.
pub fn Bitmap.missing(self, keys: Keys) -> List<u32> {
  claim keys.only_drop(result, key => @has(key))

  if keys.width > 1 { return keys.positions() }
  var missed = List<u32>()
  (least, marks) = (Int(@least), @marks[..])
  for at, word in keys.words[0] {
    if not (marks.get(Int(word & group_mask) - least) is some(mark)
        and ((u32(mark) >> (word >> group_bits)) & 1) != 0) {
      missed.push(u32(at))
    }
  }

  missed
}

// Returns how many of them were new.
pub fn Bitmap.insert(edit self, keys: Keys) -> Int {
  require keys.width == 1
  claim every key: Key {
    if @has(key) { (old self).has(key) or keys.has(key) }
  }

  var added = 0
  for word in keys.words[0] {
    edit mark = @marks[Int((word & group_mask) - @least)]
    bit = u8(1) << (word >> group_bits)
    added += Int((mark & bit) == 0)
    mark |= bit
  }

  added
}

pub inline fn Bitmap.each(self, visit: fn(Key)) {
  for at, mark in @marks {
    for zeros in 0..mark.bit_width() {
      if ((mark >> zeros) & 1) != 0 { visit([(@least + u32(at)) | u32(zeros << group_bits), 0, 0]) }
    }
  }
}
