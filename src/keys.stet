// A batch of whole identifiers, in the form that vectors read them in.
import ./census { Census }
import ./entries { Entry }
import ./numerals { Numerals, negative, padded }
import ./vectors { strip_size }

// These are the three groups of eight digits, from the lowest. The first word also has the count of
// leading zeros, and the second has the sign, so a short identifier's later words are 0.
pub type Key = [u32; 3]

// How many words a key needs.
pub type KeyWidth = Int where 1 <= it <= 3

const group: u32 = 100_000_000
pub const group_bits = 27
pub const group_mask: u32 = (1 << group_bits) - 1

// A key has no bits but those, and its first word is never all ones.
pub spec fn is_valid(key: Key) -> Bool { key[0] != 0xffff_ffff and key[1] < 1 << 28 }

inline fn key_of(entry: Entry) -> Key {
  claim is_valid(result) and entry_key(result) == entry.key

  magnitude = entry.value().abs()
  (upper, low) = u64(magnitude >> 64).div_wide(u64.wrap(magnitude), group)
  [
    u32(low) | u32(entry.zeros() << group_bits),
    u32(upper % group) | (u32(entry.key < 0) << group_bits),
    u32(upper / group),
  ]
}

// The entry's key that a key stands for, so no two identifiers have the same one.
pub spec fn entry_key(key: Key) -> Int {
  magnitude = (key[2] * group + key[1] % (1 << 27)) * group + key[0] % (1 << 27)
  32 * (if key[1] >= 1 << 27 { -magnitude } else { magnitude }) + key[0] / (1 << 27)
}

// From this key on, each is on the line after the one before.
data Stretch { first: Int, line: Int }

pub type Keys {
  pub readonly width: KeyWidth = 1,
  pub readonly words: [List<u32>; 3] = [[], [], []],  // Those past the width are empty.
  stretches: List<Stretch> = [],
}
  claim @words[1].size == if @width > 1 { @words[0].size } else { 0 }
  claim @words[2].size == if @width > 2 { @words[0].size } else { 0 }

pub spec fn Keys.has(self, key: Key) -> Bool {
  any at in 0..@size() { @key(at) == key }
}

pub spec fn Keys.are_valid(self) -> Bool {
  every at in 0..@size() { is_valid(@key(at)) }
}

// Whether these are all the positions, except perhaps those of keys that are known.
pub spec fn Keys.only_drop(self, kept: [u32], is_known: fn(Key) -> Bool) -> Bool {
  every at in 0..@size() {
    (any it in kept { it == at }) or not is_valid(@key(at)) or is_known(@key(at))
  }
}

pub fn Keys.new() -> Keys { Keys {} }

pub inline fn Keys.size(self) -> Size { @words[0].size }

pub fn Keys.positions(self) -> List<u32> {
  claim result.size == @size() and every at in 0..@size() { result[at] == at }

  List.filled_by(@size(), at => u32(at))
}

pub inline fn Keys.key(self, at: Int) -> Key {
  [
    @words[0][at],
    if @width > 1 { @words[1][at] } else { 0 },
    if @width > 2 { @words[2][at] } else { 0 },
  ]
}

pub inline fn Keys.entry(self, at: Int) -> Entry {
  claim result.key == entry_key(@key(at))

  key = @key(at)
  upper = u64(key[2]) * group + (key[1] & group_mask)
  magnitude = i128(upper) * group + (key[0] & group_mask)
  stretch = @stretches[@stretches.partition_point(it => it.first <= at) - 1]
  Entry(
    if key[1] > group_mask { -magnitude } else { magnitude },
    key[0] >> group_bits,
    stretch.line + at - stretch.first,
  )
}

pub fn Keys.widen(edit self, width: KeyWidth) {
  claim @width == max(old @width, width) and @size() == (old self).size()
  claim every at in 0..@size() { @key(at) == (old self).key(at) }

  size = @size()
  if width > 1 { @words[1].grow_to(size, 0) }
  if width > 2 { @words[2].grow_to(size, 0) }
  @width = max(@width, width)
}

pub inline fn Keys.push(edit self, entry: Entry) {
  @set_line(@size(), entry.line)
  @push_key(key_of(entry))
}

// These two leave the key's line unknown.
pub inline fn Keys.push_value(edit self, entry: Entry) { @push_key(key_of(entry)) }

pub inline fn Keys.push_key(edit self, key: Key) {
  claim @size() == (old self).size() + 1 and @key(@size() - 1) == key
  claim every at in 0..@size() - 1 { @key(at) == (old self).key(at) }

  width = if key[2] != 0 { 3 } else if key[1] != 0 { 2 } else { 1 }
  if width > @width { @widen(width) }
  @words[0].push(key[0])
  if @width > 1 { @words[1].push(key[1]) }
  if @width > 2 { @words[2].push(key[2]) }
}

// Says which line a key is on. Later keys are on the lines after it, unless they're set too.
pub inline fn Keys.set_line(edit self, at: Int, line: Int) {
  if @stretches.last() is some(last) and line - last.line == at - last.first { return }
  @stretches.push(Stretch { first: at, line })
}

// Adds the first `count` numerals, which are whole. The caller sets their lines.
pub simd fn Keys.extend(edit self, numbers: Numerals, count: Size) {
  require count <= strip_size

  @widen(
    if numbers.most_digits > 16 {
      3
    } else if numbers.most_digits > 8 or numbers.has(negative) {
      2
    } else {
      1
    }
  )
  start = @size()
  @words[0].extend(numbers.low[..count])
  if @width > 1 { @words[1].extend(numbers.middle[..count]) }
  if @width > 2 { @words[2].extend(numbers.high[..count]) }
  if numbers.has(padded) {
    for at, edit word in @words[0][start..start + count] { word |= numbers.zeros[at] << group_bits }
  }

  if numbers.has(negative) {
    for at, edit word in @words[1][start..start + count] {
      word |= u32(((numbers.flags[at] & negative) != 0) & (numbers.digits[at] != 0)) << group_bits
    }
  }
}

pub fn Keys.clear(edit self) {
  claim @size() == 0

  for edit plane in @words { plane.clear() }
  @stretches.clear()
  @width = 1
}

// Returns their census, if they never fall.
pub fn Keys.census(self) -> Census? {
  if any at in 1..min(@size(), 8) { @entry(at).key < @entry(at - 1).key } { return none }
  if @rising_words() is some(words) { return Census.of_words(words, at => @entry(at)) }

  var run = List.filled_by(@size(), at => @entry(at))
  if not run.is_sorted_by(entry => entry.key) { return none }
  run.dedup_by(entry => entry.key)
  Census.of(run)
}

// The digits before a group, in a number that has up to 19.
type Upper = u64 where it < 100_000_000_000

// Returns their values, if they rise, and have up to 19 digits and no sign or leading zeros.
simd fn Keys.rising_words(self) -> List<u64>? {
  if largest(@words[0]) > group_mask
      or largest(@words[1]) > group_mask
      or largest(@words[2]) > 999 {
    return none
  }

  var words = List<u64>(), falls: u64 = 0
  words.reserve(@size())
  for digits in @words[@width - 1] { words.push(digits) }
  for word in reverse 0..@width - 1 {
    groups = @words[word][..words.size]
    for at, edit value in words { value = u64(Upper(value)) * group + groups[at] }
  }

  for at in 1..words.size { falls |= u64(words[at] <= words[at - 1]) }
  if falls == 0 { words } else { none }
}

pub simd fn largest(words: [u32]) -> u32 {
  claim every word in words { word <= result }

  var most: u32 = 0
  for word in words { most = max(most, word) }
  most
}
