// Finds where every cell in a window of CSV ends, 64 bytes at a time, so that the window can be
// read a column at a time. It only takes regular rows. Anything else, such as a blank line, a quote
// in an unquoted cell or a mistake, is left to rows.stet.
import masks
import ./rows { Separator }
import ./vectors { Lanes, lanes }

// A window's text begins this far in, so that whole words can be loaded from before a cell's end.
pub const margin = 64

// Positions count from here. So whatever a position is, it has three words before it.
const origin = 32

pub type Window = [u8; (1 << 16) + margin]

// The most text that a window holds. Any position in it fits in a u16.
pub const capacity = 63 * 1024

const max_blocks = capacity / 64

pub type RowWidth = Int where it >= 1

// A cell is after the position in the low half, and before the one in the high half.
pub type Span = u32

pub inline fn span_of(start: Int, end: Int) -> Span {
  u32(start - 1 - origin) | (u32(end - origin) << 16)
}

pub inline fn start_of(span: Span) -> Int { origin + Int(span & 0xffff) + 1 }

pub inline fn end_of(span: Span) -> Int { origin + Int(span >> 16) }

pub inline fn size_of(span: Span) -> i32 { i32(span >> 16) - i32(span & 0xffff) - 1 }

pub inline fn sizes_of(spans: Lanes) -> Lanes { lanes(k => u32(size_of(spans[k]))) }

// Each mask has a bit for each byte in a block of 64. The window's first block is at index 1, so
// that every block has one before it.
type Masks {
  delimiters: [u64; max_blocks + 1] = [0; max_blocks + 1],
  line_feeds: [u64; max_blocks + 1] = [0; max_blocks + 1],
  returns: [u64; max_blocks + 1] = [0; max_blocks + 1],
  quotes: [u64; max_blocks + 1] = [0; max_blocks + 1],
  // From an opening quote up to its closing one.
  quoted: [u64; max_blocks + 1] = [0; max_blocks + 1],
}

pub type Grid {
  pub bytes: Box<Window> = Box.of([0; (1 << 16) + margin]),
  pub readonly rows: Size = 0,
  pub readonly width: RowWidth,
  separator: Separator,
  masks: Box<Masks> = Box.of(Masks {}),
  ends: List<u8> = [],    // A u16 for where each cell ends, after one for where the first begins.
  lines: List<u16> = [],  // How many lines precede each row, or nothing if each row is one line.
}

pub fn Grid.new(separator: Separator, width: RowWidth) -> Grid { Grid { separator, width } }

// Finds the whole rows among the `size` bytes after the margin, and returns how many bytes they
// take. That's 0 if there are none, or if any is irregular.
pub fn Grid.index(edit self, size: Size) -> Size {
  require size <= capacity

  @rows = 0
  used = 1 + (@bytes[margin..margin + size].find_last('\n') else return 0)
  blocks = used.ceil_div(64)
  @bytes[margin + used..margin + 64 * blocks].fill('0')
  find_marks(@bytes, blocks, @separator, edit @masks)
  (rows, cells, has_tall_rows) = resolve_quotes(edit @masks, blocks) else return 0
  if rows > cells / @width { return 0 }

  @ends.grow_to(2 * (cells + 16), 0)
  list_ends(@masks, blocks, edit @ends)
  if not every_row_ends_a_line(@bytes, @ends, rows, @width) { return 0 }

  @rows = rows
  @lines.clear()
  if has_tall_rows { @number_lines() }
  @row_start(rows) - margin
}

fn Grid.row_start(self, row: Int) -> Int { origin + Int(@ends.load_le16(2 * row * @width)) + 1 }

fn Grid.number_lines(edit self) {
  var line = 0
  @lines.push(0)
  for row in 0..@rows {
    line += rows.count_lines(@bytes[@row_start(row)..@row_start(row + 1)])
    @lines.push(u16(line))
  }
}

// Says how many lines come before a row, or before the end if `row` is the count of rows.
pub inline fn Grid.lines_before(self, row: Int) -> Int {
  if @lines.is_empty() { row } else { @lines[row] }
}

// This includes the cell's quotes, and the CR of a CR LF.
pub inline fn Grid.span(self, row: Int, column: Int) -> Span {
  @ends.load_le32(2 * (row * @width + column))
}

// Copies the spans of a column's cells, from a row on.
pub inline fn Grid.copy_spans(self, column: Int, first_row: Int, edit spans: [Span]) {
  step = 2 * Int(u16(@width))  // A row in a window has no more cells than that.
  ends = @ends[first_row * step + 2 * column..]
  var at = 0, row = 0
  while row + 4 <= spans.size {
    four = ends[at..at + 3 * step + 4]
    for k in 0..4 { spans[row + k] = four.load_le32(k * step) }
    (at, row) = (at + 4 * step, row + 4)
  }

  for last in row..spans.size { spans[last] = ends.load_le32(last * step) }
}

// Leaves those out of a span. Doubled quotes are still doubled.
pub inline fn Grid.inside(self, span: Span) -> Span {
  start = start_of(span)
  end = end_of(span) - Int(@bytes[end_of(span) - 1] == '\r')
  is_quoted = Int(@bytes[start] == '"')
  span_of(start + is_quoted, end - is_quoted)
}

pub inline fn Grid.text(self, span: Span) -> [u8] { @bytes[start_of(span)..end_of(span)] }

// Passes a cell's text to `visit`, as rows.stet would read it.
pub inline fn Grid.with_cell<R: Owned>(self, row: Int, column: Int, visit: fn([u8]) -> R) -> R {
  span = @span(row, column)
  text = @text(@inside(span))
  if @bytes[start_of(span)] == '"' and text.has('"') {
    visit(text.replace(`""`, `"`))
  } else {
    visit(text)
  }
}

// This leaves all ones in `quoted` for a block that begins inside quotes, and otherwise 0.
simd fn find_marks(bytes: Window, blocks: Size, separator: u8, edit found: Masks) {
  require blocks <= max_blocks

  var parity: u64 = 0
  for block in 1..=blocks {
    var text = [u8(0); 64]
    for k in 0..64 { text[k] = bytes[64 * block + k] }
    quotes = masks.bitmask_x64(k => text[k] == '"')
    found.delimiters[block] = masks.bitmask_x64(k => text[k] == separator)
    found.line_feeds[block] = masks.bitmask_x64(k => text[k] == '\n')
    found.returns[block] = masks.bitmask_x64(k => text[k] == '\r')
    found.quotes[block] = quotes
    found.quoted[block] = 0 -% (parity & 1)
    parity ^= u64(quotes.count_ones())
  }
}

// Keeps the separators and line feeds that are outside quotes. Returns how many rows and cells they
// end and whether any row has several lines, or none if a quote or a CR is out of place.
simd fn resolve_quotes(edit found: Masks, blocks: Size) -> (Int, Int, Bool)? {
  require blocks <= max_blocks

  var rows: u64 = 0, cells: u64 = 0, quoted_lines: u64 = 0, misplaced: u64 = 0
  for block in 1..blocks + 1 {
    quoted = found.quoted[block] ^ running_parity(found.quotes[block])
    delimiters = (found.delimiters[block] | found.line_feeds[block]) & ~quoted
    found.quoted[block] = quoted
    found.delimiters[block] = delimiters
    rows += u64((found.line_feeds[block] & ~quoted).count_ones())
    cells += u64(delimiters.count_ones())
    quoted_lines |= found.line_feeds[block] & quoted
  }

  found.delimiters[0] = 1 << 63  // The window begins with a cell.
  for block in 1..blocks + 1 {
    (quotes, quoted) = (found.quotes[block], found.quoted[block])
    after_delimiter = following(found.delimiters[block], found.delimiters[block - 1])
    after_quoted = following(quoted, found.quoted[block - 1])
    after_closing = following(quotes, found.quotes[block - 1]) & ~after_quoted
    after_return = following(found.returns[block], found.returns[block - 1]) & ~after_quoted
    misplaced |= quotes & quoted & ~(after_delimiter | after_closing)
    misplaced |= after_closing & ~(found.delimiters[block] | quotes | found.returns[block])
    misplaced |= after_return & ~found.line_feeds[block]
  }

  if misplaced != 0 { none } else { (Int(rows), Int(cells), quoted_lines != 0) }
}

// Each bit of the result says whether an odd number of bits are set up to and including it.
inline fn running_parity(mask: u64) -> u64 {
  var parity = mask
  for step in 0..6 { parity ^= parity <<% (1 << step) }
  parity
}

// Marks the bytes that come just after a marked one.
inline fn following(mask: u64, block_before: u64) -> u64 { (mask <<% 1) | (block_before >> 63) }

// It finds eight ends in each block, side by side, and the next block overwrites any that were too
// many. A block that has more gets the rest one at a time.
simd fn list_ends(found: Masks, blocks: Size, edit ends: [u8]) {
  require blocks <= max_blocks

  ends.store_le16(0, margin - origin - 1)
  var at: Size = 2, fours = [[u64(0); 48]; 2], others = [u64(0); 48]
  for first in 0..blocks by 48 {
    delimiters = found.delimiters[1 + first..1 + first + 48]
    for eight in 0..48 by 8 {
      var left = [u64(0); 8]
      for k in 0..8 { left[k] = delimiters[eight + k] }
      for half in 0..2 {
        var four = [u64(0); 8]
        for _ in 0..4 {
          for k in 0..8 {
            four[k] = (four[k] >> 16) | (u64(left[k].trailing_zeros()) << 48)
          }

          for k in 0..8 { left[k] &= left[k] -% 1 }
        }

        for k in 0..8 {
          fours[half][eight + k] = four[k]
            + (in_each_quarter(64 * (first + eight)) + in_each_quarter(margin - origin + 64 * k))
        }
      }

      for k in 0..8 { others[eight + k] = left[k] }
    }

    for block in 0..min(48, blocks - first) {
      edit next = ends[at..at + 16]
      next.store_le64(0, fours[0][block])
      next.store_le64(8, fours[1][block])
      var left = others[block], to = at + 16
      while left != 0 {
        ends.store_le16(to, u16(margin - origin + 64 * (first + block) + masks.first_set_bit(left)))
        (left, to) = (masks.clear_first_set_bit(left), to + 2)
      }

      at += 2 * delimiters[block].count_ones()
    }
  }
}

inline fn in_each_quarter(position: Int) -> u64 { u64(u16(position)) * 0x0001_0001_0001_0001 }

fn every_row_ends_a_line(bytes: Window, ends: [u8], rows: Int, width: RowWidth) -> Bool {
  for row in 1..=rows {
    if bytes[origin + Int(ends.load_le16(2 * row * width))] != '\n' { return false }
  }

  true
}
