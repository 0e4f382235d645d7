// Shows that packed numbers read back.
part of entries

spec fn bit_at(bytes: [u8], position: Int) -> Bool {
  position >= 0 and bytes.get(position / 8) is some(byte) and has_bit(u64(byte), position % 8)
}

// Whether the `width` bits from this position on spell the number.
spec fn has_field(bytes: [u8], from: Int, width: Int, number: u64) -> Bool {
  every k in 0..64 {
    has_bit(number, k) == (k < width and bit_at(bytes, from + k))
  }
}

spec fn Packed.has(self, at: Int, number: Int) -> Bool {
  if @width == 0 { return number == @least }
  @width <= max_width and @shift < 64 and any multiple: u64 {
    has_field(@bytes, at * @width, @width, multiple) and number == @least + multiple * (1 << @shift)
  }
}

// Whether it's the bits before this position, in the byte that it's in.
spec fn is_waiting(waiting: u64, bytes: [u8], position: Int) -> Bool {
  has_field(bytes, position - position % 8, position % 8, waiting)
}

proof fn is_a_multiple(number: Int, spread: Int) {
  require 0 <= number < 1 << 63, 0 < spread < 1 << 63, u64(number) & ~u64(spread) == 0

  spec shift = u64(spread).trailing_zeros()
  claim (number >> shift) * (1 << shift) == number by { cases shift }
  claim number >> shift < 1 << u64(spread >> shift).bit_width()
}

proof fn bits_of_word(bytes: [u8], at: Int) {
  require 0 <= at, at + 8 <= bytes.size
  claim every k in 0..64 { has_bit(bytes.load_le64(at), k) == bit_at(bytes, 8 * at + k) }
}

proof fn field_reads_back(bytes: [u8], from: Int, width: Int, number: u64) {
  require from >= 0,
    from / 8 + 8 <= bytes.size,
    0 <= width <= max_width,
    has_field(bytes, from, width, number)
  claim (bytes.load_le64(from / 8) >> (from % 8)) & ((u64(1) << width) - 1) == number

  bits_of_word(bytes, from / 8)
}

proof fn field_is_added(
  before: [u8],
  after: [u8],
  waited: u64,
  from: Int,
  width: Int,
  number: u64,
) {
  require from >= 0, 1 <= width <= max_width, number < 1 << width, is_waiting(waited, before, from)
  require after.size == before.size, from / 8 + 8 <= after.size
  require every at in 0..from / 8 { after[at] == before[at] }
  require after.load_le64(from / 8) == waited | (number <<% (from % 8))
  claim has_field(after, from, width, number)
  claim every position in 0..from { bit_at(after, position) == bit_at(before, position) }
  claim is_waiting(
    (waited | (number <<% (from % 8))) >> ((from % 8 + width) & ~7),
    after,
    from + width,
  )

  bits_of_word(after, from / 8)
  prove every k in 0..64 { k < width or not has_bit(number, k) }
}

proof fn field_is_kept(before: [u8], after: [u8], from: Int, width: Int, number: u64, end: Int) {
  require from >= 0, from + width <= end, has_field(before, from, width, number)
  require every position in 0..end { bit_at(after, position) == bit_at(before, position) }
  claim has_field(after, from, width, number)
}

spec fn gap_between(entry: Entry, next: Entry) -> Int { next.key - entry.key }

spec fn EntryBlock.has(self, entries: [Entry]) -> Bool {
  @count == entries.size
    and entries.first() == @first
    and entries.last()?.key == @last_key
    and every at in 0..entries.size - 1 {
      @low_gaps.has(at, gap_between(entries[at], entries[at + 1]).floor_mod(1 << 56))
        and @high_gaps.has(at, gap_between(entries[at], entries[at + 1]).floor_div(1 << 56))
        and @line_gaps.has(at, entries[at + 1].line - entries[at].line)
    }
}

// Nothing calls this. It's here for its claim: a block gives back just the entries that it was made
// of, in order and with their lines.
pub fn packed_and_unpacked(entries: List<Entry>) -> List<Entry> {
  require every entry in entries { entry.key < i128.max_value() }
  claim result == entries

  var unpacked = List<Entry>()
  EntryBlock(entries).each(entry => {
    invariant unpacked.size <= entries.size and unpacked == entries[..unpacked.size]

    unpacked.push(entry)
  })

  unpacked
}
