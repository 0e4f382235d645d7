// Whole identifiers, packed into a few bytes each.
part proofs/entries

import parallel

// A key is an identifier's value times 32, plus how many zeros pad it. So keys are in the same
// order as identifiers.
pub data Entry { key: i128, line: Int }

pub const max_digits = 24
pub const max_entry_zeros = 31

pub inline fn Entry.new(value: i128, zeros: Int, line: Int) -> Entry {
  require 0 <= zeros <= max_entry_zeros
  claim result.value() == value and result.zeros() == zeros and result.line == line

  Entry { key: 32 * value + zeros, line }
}

pub inline fn Entry.value(self) -> i128 { @key >> 5 }

pub inline fn Entry.zeros(self) -> Int { Int(@key & 31) }

// Sorts them by key, and keeps each key's first line.
pub fn sort_and_dedup(edit entries: List<Entry>) {
  if not entries.is_sorted_by(it => it.key) { sort(edit entries) }
  var kept = 0
  for at in 0..entries.size {
    entry = entries[at]
    if kept > 0 and entries[kept - 1].key == entry.key {
      entries[kept - 1].line = min(entries[kept - 1].line, entry.line)
    } else {
      entries[kept] = entry
      kept += 1
    }
  }

  entries.truncate(kept)
}

// Deals the entries into about as many buckets as there are entries, by their leading bits, and
// then sorts each bucket.
fn sort(edit entries: [Entry]) {
  var least = entries[0].key, most = entries[0].key
  for entry in entries {
    (least, most) = (min(least, entry.key), max(most, entry.key))
  }

  if least == most { return }

  shift = max(bit_width(most - least) - entries.size.bit_width(), 0)
  var starts = List<u32>.filled(Int((most - least) >> shift) + 1, 0)
  for entry in entries { starts[Int((entry.key - least) >> shift)] += 1 }
  var total: u32 = 0, fullest: u32 = 0
  for edit start in starts {
    (total, fullest, start) = (total + start, max(fullest, start), total + start)
  }

  for entry in copy entries {
    edit start = starts[Int((entry.key - least) >> shift)]
    start -= 1
    entries[Int(start)] = entry
  }

  if fullest > small_bucket {
    for at, start in starts {
      end = starts.get(at + 1) else total
      if end - start > small_bucket { sort(edit entries[Int(start)..Int(end)]) }
    }
  }

  // Now no entry is far from its place.
  for next in 1..entries.size {
    var at = next
    while at > 0 and entries[at].key < entries[at - 1].key {
      entries.swap(at - 1, at)
      at -= 1
    }
  }
}

const small_bucket: u32 = 16

inline fn bit_width(number: i128) -> Int {
  require number >= 0

  high = u64(number >> 64)
  if high != 0 { 64 + high.bit_width() } else { u64.wrap(number).bit_width() }
}

// Each number is `least` plus a multiple of 2^shift, and that multiple is kept in `width` bits.
type Packed { least: Int, shift: u8, width: u8, bytes: List<u8> }

// A number of this many bits can be loaded at once, wherever it begins in a byte.
const max_width = 56

fn Packed.new(numbers: [Int]) -> Packed {
  claim every at, number in numbers { result.has(at, number) }

  least = numbers.min() else 0
  var spread = 0
  for at, number in numbers {
    invariant spread >= 0 and every i in 0..at { (numbers[i] - least) & ~spread == 0 }

    spread |= number - least
  }

  if spread == 0 { return Packed { least, shift: 0, width: 0, bytes: [] } }

  shift = spread.trailing_zeros()
  width = (spread >> shift).bit_width()
  if width > max_width { panic("gaps are split to fit, and no input has 2^55 lines") }
  spec multiples = numbers.map(number => u64.wrap((number -% least) >> shift))
  prove every i in 0..numbers.size {
    multiples[i] < 1 << width and least + multiples[i] * (1 << shift) == numbers[i]
  } by {
    is_a_multiple(numbers[i] - least, spread)
  }

  var bytes = List<u8>.filled(numbers.size * width / 8 + 8, 0), waiting: u64 = 0, bit = 0
  for at, number in numbers {
    invariant bit == at * width and is_waiting(waiting, bytes, bit)
    invariant every i in 0..at { has_field(bytes, i * width, width, multiples[i]) }

    spec (before, waited) = (bytes, waiting)
    waiting |= u64((number - least) >> shift) << (bit % 8)
    bytes.store_le64(bit / 8, waiting)
    proof field_is_added(before, bytes, waited, bit, width, multiples[at])
    prove every i in 0..at { has_field(bytes, i * width, width, multiples[i]) } by {
      mul_monotonic(i + 1, at, width)
      field_is_kept(before, bytes, i * width, width, multiples[i], bit)
    }

    waiting >>= (bit % 8 + width) & ~7
    bit += width
  }

  packed = Packed { least, shift: u8(shift), width: u8(width), bytes }
  prove every i in 0..numbers.size { packed.has(i, numbers[i]) } by {
    prove has_field(packed.bytes, i * width, width, multiples[i])
  }

  packed
}

inline fn Packed.get(self, at: Size) -> Int {
  claim every number: Int {
    if @has(at, number) { result == number }
  }

  if @width == 0 { return @least }
  bit = at * @width
  multiple = (@bytes.load_le64(bit / 8) >> (bit % 8)) & ((u64(1) << @width) - 1)
  prove every other: u64 {
    if @width <= max_width and has_field(@bytes, bit, @width, other) { multiple == other }
  } by {
    field_reads_back(@bytes, bit, @width, other)
  }

  @least + Int(multiple << @shift)
}

const block_size = 256

// Entries in order of key, each but the first as its difference from the one before.
pub type EntryBlock {
  pub readonly count: Size,
  first: Entry,
  last_key: i128,
  low_gaps: Packed,
  high_gaps: Packed,
  line_gaps: Packed,
}

fn EntryBlock.new(entries: [Entry]) -> EntryBlock {
  claim result.has(entries)

  var low = [0; block_size], high = [0; block_size], lines = [0; block_size]
  gaps = entries.size - 1
  for at in 0..gaps {
    gap = entries[at + 1].key - entries[at].key
    (low[at], high[at]) = (Int(gap & ((1 << max_width) - 1)), Int(gap >> max_width))
    lines[at] = entries[at + 1].line - entries[at].line
  }

  EntryBlock {
    count: entries.size,
    first: entries[0],
    last_key: entries[gaps].key,
    low_gaps: Packed(low[..gaps]),
    high_gaps: Packed(high[..gaps]),
    line_gaps: Packed(lines[..gaps]),
  }
}

pub inline fn EntryBlock.each<E>(self, visit: fn(Entry) fails E) {
  @each_below(i128.max_value(), visit)
}

inline fn EntryBlock.each_below<E>(self, limit: i128, visit: fn(Entry) fails E) {
  var entry = @first, at = 0
  while entry.key < limit {
    invariant every made_of: List<Entry> {
      if @has(made_of) { 0 <= at < made_of.size and entry == made_of[at] }
    }

    visit(entry)
    if at == @count - 1 { break }
    entry.key += (i128(@high_gaps.get(at)) << max_width) + @low_gaps.get(at)
    entry.line += @line_gaps.get(at)
    at += 1
  }
}

// Its blocks may overlap and repeat each other, until it's sorted.
pub type Store { pub readonly blocks: List<EntryBlock> = [], pub readonly count: Int = 0 }

pub fn Store.new() -> Store { Store {} }

// This leaves `entries` empty.
pub fn Store.add(edit self, edit entries: List<Entry>) {
  sort_and_dedup(edit entries)
  for chunk in entries.chunks(block_size) { @blocks.push(EntryBlock(chunk)) }
  @count += entries.size
  entries.clear()
}

pub fn Store.append(edit self, take other: Store) {
  @count += other.count
  @blocks.append(take other.blocks)
}

pub fn Store.move_down(edit self, lines: Int) {
  for edit block in @blocks { block.first.line += lines }
}

// Puts the entries in order, and keeps each key's first line. Only a range of keys is unpacked at a
// time, with about `part_size` entries or a 64th of them.
pub fn Store.sort(edit self, part_size: Int = 1 << 14) {
  @blocks.sort_by(block => block.first.key)
  if every at in 1..@blocks.size { @blocks[at - 1].last_key < @blocks[at].first.key } { return }

  var bounds: List<i128> = [i128.min_value()], count = 0
  for block in @blocks {
    if count >= max(part_size, @count / 64) {
      bounds.push(block.first.key)
      count = 0
    }

    count += block.count
  }

  bounds.push(i128.max_value())
  parts = parallel.filled_by(bounds.size - 1, at => @part(bounds[at], bounds[at + 1]))
  self = Store()
  for part in take parts { @append(part) }
}

fn Store.part(self, from: i128, to: i128) -> Store {
  var entries = List<Entry>(), part = Store()
  for block in @blocks {
    if block.first.key >= to { break }
    if block.last_key < from { continue }
    block.each_below(to, entry => {
      if entry.key >= from { entries.push(entry) }
    })
  }

  part.add(edit entries)
  part
}
