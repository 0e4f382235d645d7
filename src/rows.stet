// Reads CSV without copying its cells. A Splitter cuts a stream into blocks of whole rows, so that
// each block can be read on a core of its own.
//
// Quoting is as in RFC 4180, except that a quote inside an unquoted cell is an ordinary character.

pub type Separator = Ascii where it != '"' and it != '\r' and it != '\n'

// Each column takes several kilobytes, so a file that has lost its line ends would fill the memory.
pub const max_columns = 100_000

pub table Problem  | message: Str {
  unclosed_quote   | "a quote isn't closed"
  text_after_quote | "there's text after a closing quote"
  wrong_width      | "this row doesn't have as many cells as the first"
  bare_return      | "lines have to end in LF or CR LF, and not in CR alone"
  too_many_columns | "too many columns (the most is 100,000)"
}

pub data Malformed { line: Int, problem: Problem }

pub data RowBlock { bytes: List<u8>, separator: Separator, first_line: Int }

// Passes each cell's line, column and text to `visit`. A cell's line is where its row begins. Blank
// lines are skipped, unless there's just one column, when they're empty cells.
pub inline fn RowBlock.each_cell(self, width: Int, visit: fn(Int, Int, [u8])) {
  var cursor = @cursor()
  while cursor.at < @bytes.size {
    if width > 1 and cursor.skip_line_end() { continue }
    line = cursor.line
    count = cursor.read_row((column, text) => {
      if column < width { visit(line, column, text) }
    })

    if count != width { fail Malformed { line, problem: :wrong_width } }
  }
}

pub fn RowBlock.is_blank(self) -> Bool { @bytes.all(byte => byte is '\n' | '\r') }

// Returns the cells of the first row, trimmed, and a block of the other rows. Blank lines before it
// are skipped, unless there's just one column.
pub fn RowBlock.split_first_row(self) -> (List<List<u8>>, RowBlock) {
  var cursor = @cursor()
  cursor.skip_blank_lines()
  var cells = cursor.read_trimmed()
  if cells.size == 1 {
    cursor = @cursor()
    cells = cursor.read_trimmed()
  }

  (cells, RowBlock { bytes: @bytes[cursor.at..], separator: @separator, first_line: cursor.line })
}

type Cursor { bytes: [u8], separator: Separator, line: Int, at: Size = 0 }

fn RowBlock.cursor(self) -> Cursor {
  Cursor { bytes: @bytes, separator: @separator, line: @first_line }
}

fn Cursor.skip_blank_lines(edit self) {
  while @at < @bytes.size and @skip_line_end() {}
}

fn Cursor.read_trimmed(edit self) -> List<List<u8>> {
  line = @line
  var cells = List<List<u8>>()
  _ = @read_row((_, text) => {
    if cells.size == max_columns { fail Malformed { line, problem: :too_many_columns } }
    cells.push(text.trim())
  })

  cells
}

// Returns how many cells the row has.
inline fn Cursor.read_row<E>(edit self, visit: fn(Int, [u8]) fails E) -> Int {
  bytes = @bytes
  var count = 0
  loop {
    start = @at
    if bytes.get(start) == '"' {
      has_doubled_quotes = @skip_quoted()
      inside = bytes[start + 1..@at - 1]
      if has_doubled_quotes {
        visit(count, inside.replace(`""`, `"`))
      } else {
        visit(count, inside)
      }
    } else {
      @at = end_of_unquoted(bytes, start, @separator)
      visit(count, bytes[start..@at])
    }

    count += 1
    if bytes.get(@at) == @separator {
      @at += 1
    } else if @at == bytes.size or @skip_line_end() {
      return count
    } else {
      problem: Problem = if bytes[@at] == '\r' { :bare_return } else { :text_after_quote }
      fail Malformed { line: @line, problem }
    }
  }
}

inline fn end_of_unquoted(bytes: [u8], start: Size, separator: u8) -> Size {
  var at = start
  while at + 8 <= bytes.size {
    eight = bytes.load_le64(at)
    found = first_match(eight, separator) | first_match(eight, '\n') | first_match(eight, '\r')
    if found != 0 { return at + found.trailing_zeros() / 8 }
    at += 8
  }

  while at < bytes.size and bytes[at] != separator and bytes[at] != '\n' and bytes[at] != '\r' {
    at += 1
  }

  at
}

// The result's lowest 1 is in the first of the eight bytes that matches. It's 0 if none does.
inline fn first_match(eight: u64, byte: u8) -> u64 {
  ones: u64 = 0x0101_0101_0101_0101
  differences = eight ^ (ones * byte)
  (differences -% ones) & ~differences & (ones * 0x80)
}

// Moves past the quoted cell that begins here, and returns whether it has a doubled quote.
fn Cursor.skip_quoted(edit self) -> Bool {
  var end = @at + 1, has_doubled_quotes = false
  loop {
    length = @bytes[end..].find('"') else fail Malformed { line: @line, problem: :unclosed_quote }
    end += length + 1
    if @bytes.get(end) != '"' { break }
    has_doubled_quotes = true
    end += 1
  }

  @line += @bytes[@at..end].count(byte => byte == '\n')
  @at = end
  has_doubled_quotes
}

// Moves past the LF or CR LF that's here, or returns false if there's none.
inline fn Cursor.skip_line_end(edit self) -> Bool {
  end = @at + Int(@bytes[@at] == '\r')
  if @bytes.get(end) != '\n' { return false }
  @at = end + 1
  @line += 1
  true
}

// Where the bytes so far have left off. A quote opens a cell anywhere but in an unquoted one, since
// just after a closing quote, it's the second half of a doubled one.
type Position = quote_may_open | in_unquoted | in_quoted

pub type Splitter {
  separator: Separator,
  pending: List<u8> = [],
  position: Position = :quote_may_open,
  pub readonly ready: Size = 0,  // How many of the pending bytes are whole rows.
  pub readonly line: Int = 1,    // The line on which the pending bytes begin.
}

pub fn Splitter.new(separator: Separator) -> Splitter { Splitter { separator } }

pub fn Splitter.add(edit self, chunk: [u8]) {
  var at = 0
  while at < chunk.size {
    run = chunk[at..at + chunk[at..].find_or_end('"')]
    if @position is not :in_quoted and run.last() is some(last) {
      if run.find_last('\n') is some(offset) { @ready = @pending.size + at + offset + 1 }
      @position = if last == @separator or last == '\n' { :quote_may_open } else { :in_unquoted }
    }

    at += run.size + 1
    if at <= chunk.size { @position = after_quote(@position) }
  }

  @pending.extend(chunk)
}

table after_quote(position: Position) -> Position {
  :quote_may_open => :in_quoted
  :in_quoted      => :quote_may_open
  :in_unquoted    => :in_unquoted
}

// Says that the input has ended, so that a last row needs no line end.
pub fn Splitter.finish(edit self) { @ready = @pending.size }

pub fn Splitter.pending_size(self) -> Size { @pending.size }

// Fails if the first pending row has too many cells already. It may not all be here yet, so any
// other problem is left until it is.
pub fn Splitter.check_width(self) {
  var cursor = Cursor { bytes: @pending, separator: @separator, line: @line }
  cursor.skip_blank_lines()
  _ = cursor.read_trimmed() catch e {
    if e.problem is :too_many_columns { fail e }
    return
  }
}

// Drops what's pending, once the input has been read in some other way up to this line.
pub fn Splitter.skip_to(edit self, line: Int) { self = Splitter { separator: @separator, line } }

// Removes the rows that are ready.
pub fn Splitter.take_block(edit self) -> RowBlock {
  rest = @pending.split_off(@ready)
  block = RowBlock { bytes: replace(edit @pending, rest), separator: @separator, first_line: @line }
  @ready = 0
  @line += count_lines(block.bytes)
  block
}

pub simd fn count_lines(bytes: [u8]) -> Int { bytes.count(byte => byte == '\n') }
