// A batch of whole identifiers, in the form that vectors read them in.
import ./census { Census }
import ./entries { Entry }
import ./numerals { Numerals, negative }
import ./vectors { Plane, lanes, load, store, strip_size }

// These are the three groups of eight digits, from the lowest. The first word also has the count of
// leading zeros, and the second has the sign, so a short identifier's later words are 0.
pub type Key = [u32; 3]

const group: u32 = 100_000_000
const group_bits = 27
const group_mask: u32 = (1 << group_bits) - 1

pub inline fn key_of(entry: Entry) -> Key {
  magnitude = entry.value().abs()
  (upper, low) = u64(magnitude >> 64).div_wide(u64.wrap(magnitude), group)
  [
    u32(low) | u32(entry.zeros() << group_bits),
    u32(upper % group) | (u32(entry.key < 0) << group_bits),
    u32(upper / group),
  ]
}

pub type Keys { pub readonly words: [List<u32>; 3] = [[], [], []], lines: List<Int> = [] }

pub fn Keys.new() -> Keys { Keys {} }

pub inline fn Keys.size(self) -> Size { @lines.size }

pub inline fn Keys.key(self, at: Int) -> Key { [@words[0][at], @words[1][at], @words[2][at]] }

pub inline fn Keys.entry(self, at: Int) -> Entry {
  key = @key(at)
  upper = u64(key[2]) * group + (key[1] & group_mask)
  magnitude = i128(upper) * group + (key[0] & group_mask)
  Entry(if key[1] > group_mask { -magnitude } else { magnitude }, key[0] >> group_bits, @lines[at])
}

// How many words the longest key needs.
pub simd fn Keys.width(self) -> Int {
  var second: u32 = 0, third: u32 = 0
  for word in @words[1] { second |= word }
  for word in @words[2] { third |= word }
  if third != 0 { 3 } else if second != 0 { 2 } else { 1 }
}

// Returns their census, if they never fall.
pub fn Keys.census(self) -> Census? {
  if any at in 1..min(@size(), 8) { @entry(at).key < @entry(at - 1).key } { return none }
  if @rising_words() is some(words) { return Census.of_words(words, at => @entry(at)) }

  var run = List.filled_by(@size(), at => @entry(at))
  if not run.is_sorted_by(entry => entry.key) { return none }
  run.dedup_by(entry => entry.key)
  Census.of(run)
}

// Returns their values, if they rise, and have up to 19 digits and no sign or leading zeros.
simd fn Keys.rising_words(self) -> List<u64>? {
  size = @size()
  (first, second, third) = (@words[0][..size], @words[1][..size], @words[2][..size])
  var marks: u32 = 0, highest: u32 = 0, falls: u64 = 0, words = List<u64>()
  words.reserve(size + 64)
  for at in 0..size {
    marks |= first[at] | second[at]
    highest = max(highest, third[at])
  }

  if marks > group_mask or highest > 999 { return none }
  for at in 0..size {
    words.push(((u64(third[at]) * group + second[at]) *% group) +% u64(first[at]))
  }

  for at in 1..words.size { falls |= u64(words[at] <= words[at - 1]) }
  if falls == 0 { words } else { none }
}

pub inline fn Keys.push(edit self, entry: Entry) { @push_key(key_of(entry), entry.line) }

pub inline fn Keys.push_key(edit self, key: Key, line: Int) {
  for word in 0..3 { @words[word].push(key[word]) }
  @lines.push(line)
}

// Adds the first `lines.size` numerals, which are plain and have no places.
pub simd fn Keys.extend(edit self, numbers: Numerals, lines: [Int]) {
  require lines.size <= strip_size

  var first: Plane = [0; strip_size], second: Plane = [0; strip_size]
  for vector in 0..(lines.size + 15) / 16 {
    (low, zeros) = (load(numbers.low, vector), load(numbers.zeros, vector))
    (middle, flags) = (load(numbers.middle, vector), load(numbers.flags, vector))
    digits = load(numbers.digits, vector)
    store(edit first, vector, lanes(k => low[k] | (zeros[k] <<% group_bits)))
    store(
      edit second,
      vector,
      lanes(
        k => middle[k]
          | (if digits[k] != 0 { ((flags[k] & negative) / negative) << group_bits } else { 0 })
      ),
    )
  }

  @words[0].extend(first[..lines.size])
  @words[1].extend(second[..lines.size])
  @words[2].extend(numbers.high[..lines.size])
  @lines.extend(lines)
}

pub fn Keys.clear(edit self) {
  for edit plane in @words { plane.clear() }
  @lines.clear()
}
