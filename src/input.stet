// Reads the files, one after another, as a single table.
import io
import printf
import ./grouping { Grouping }
import ./names { Name }
import ./rows { RowBlock, Malformed, Separator, Splitter, max_columns }

const byte_order_mark = "\u{feff}"

// A core is given about `batch_bytes` at a time. Only tests change that.
pub data Dialect {
  separator: Separator,
  has_header: Bool,
  grouping: Grouping = :ungrouped,
  batch_bytes: Size = 1 << 19,
}

pub data BadInput { message: Text }

// Lines are numbered on from one file to the next, so that one number says where a cell is.
pub data Source { name: Text, lines_before: Int }

// Returns the name of the file that has this line, and the line's number there.
pub fn locate(sources: [Source], line: Int) -> (Str, Int) {
  source = sources[sources.partition_point(it => it.lines_before < line) - 1]
  (source.name, line - source.lines_before)
}

// Names a line for a person. Whatever its file is called, the result has no line break.
pub fn place(line: Int, sources: [Source]) -> Text {
  if sources.size == 1 { return "line {line}" }
  (file, line_in_file) = locate(sources, line)
  "{printf.replace_control_chars(file)}:{line_in_file}"
}

// Whole rows from one file.
pub type Batch { pub readonly source: Source, pub readonly block: RowBlock, width: Int }

// Passes each cell's line, column and text to `visit`.
pub inline fn Batch.each_cell(self, visit: fn(Int, Int, [u8])) {
  offset = @source.lines_before
  @block.each_cell(@width, (line, column, text) => visit(offset + line, column, text)) catch e {
    fail @source.explain(e)
  }
}

pub fn Source.explain(self, malformed: Malformed) -> BadInput {
  BadInput { message: "{@name}:{malformed.line}: {malformed.problem.message}" }
}

// A regular file, and how it was when it was opened.
type Watched { file: io.File, opened: io.Stat }

// Call this after a read, and before its bytes are trusted.
fn Watched.check_unchanged(self) {
  now = @file.stat()
  if now.size != @opened.size or now.modified != @opened.modified { fail @file.error(:changed) }
}

// What's left of a large file, from the start of a row on the given line.
pub type Remainder {
  pub readonly source: Source,
  pub readonly line: Int,
  pub readonly start: Int,
  pub readonly end: Int,
  pub readonly piece_bytes: Size,
  watched: Watched,
}

// Like a Reader, it fails if the file has become shorter.
pub fn Remainder.read(self, at: Int, edit buffer: [u8]) {
  if @watched.file.read_at(at, edit buffer) < buffer.size { fail @watched.file.error(:busy) }
}

pub fn Remainder.check_unchanged(self) { @watched.check_unchanged() }

pub fn Remainder.changed(self) -> io.Error { @watched.file.error(:changed) }

pub type Input {
  pub readonly names: List<Name>,
  pub readonly sources: List<Source>,  // The files that have been opened so far.
  paths: List<Path?>,                  // None is standard input.
  pub readonly dialect: Dialect,
  file: OpenFile,
}
  claim @names.size <= 100_000  // Each column will take several kilobytes.

pub fn Input.open(take paths: List<Path?>, dialect: Dialect) -> Input {
  require paths.size > 0

  (file, header) = OpenFile.open(paths[0], dialect, 0)
  names = header.map(bytes => Name(bytes))
  Input { names, sources: [file.source], paths, dialect, file }
}

// A batch has a cost for each column, so a wide table's are larger.
fn Input.batch_bytes(self) -> Size { @dialect.batch_bytes * (1 + min(@names.size / 1000, 7)) }

// Like `next`, but it also returns none at the remainder of a large file.
pub fn Input.next_unless_large(edit self) -> Batch? {
  if @file.is_large and @file.first_block is none { none } else { @next() }
}

// The caller has to read it, and then call `end_file`.
pub fn Input.take_remainder(edit self) -> Remainder? {
  if not replace(edit @file.is_large, false) { return none }
  watched = @file.watched.take() else panic("a large file is a regular one")
  Remainder {
    source: @file.source,
    line: @file.splitter.line,
    start: @file.reader.position() - @file.splitter.pending_size(),
    end: watched.opened.size,
    piece_bytes: @batch_bytes(),
    watched,
  }
}

pub fn Input.end_file(edit self, last_line: Int) {
  @file.splitter.skip_to(last_line)
  @file.has_ended = true
}

pub fn Input.next(edit self) -> Batch? {
  loop {
    if @file.next(@batch_bytes()) is some(block) {
      return Batch { source: @file.source, block, width: @names.size }
    }

    if @sources.size == @paths.size { return none }

    lines_before = @file.source.lines_before + @file.splitter.line
    (file, header) = OpenFile.open(@paths[@sources.size], @dialect, lines_before)
    if not @has_names(header) {
      fail BadInput { message: "{file.source.name}: its columns differ from {@sources[0].name}'s" }
    }

    @sources.push(file.source)
    @file = file
  }
}

fn Input.has_names(self, header: [List<u8>]) -> Bool {
  header.size == @names.size and every at, name in @names { name.bytes == header[at] }
}

type OpenFile {
  source: Source,
  reader: io.Reader,
  splitter: Splitter,
  watched: Watched?,              // The reader's file, if it's a regular one.
  is_large: Bool,                 // Whether what's left is worth reading in pieces.
  first_block: RowBlock? = none,  // The rows that were read along with the header.
  has_ended: Bool = false,
}

// Also returns the bytes of the names of the file's columns.
fn OpenFile.open(path: Path?, dialect: Dialect, lines_before: Int) -> (OpenFile, List<List<u8>>) {
  claim if succeeds { result.1.size <= max_columns }

  var (reader, watched) = open_reader(path)
  is_large = watched is some(it) and it.opened.size > 4 * dialect.batch_bytes
  first_bytes = if is_large { 1 } else { dialect.batch_bytes }
  _ = reader.fill(byte_order_mark.size)
  if reader.buffered().starts_with(byte_order_mark) { reader.skip(byte_order_mark.size) }

  source = Source { name: reader.name, lines_before }
  var file = OpenFile { source, reader, splitter: Splitter(dialect.separator), watched, is_large }
  block = file.first_rows(first_bytes) else fail BadInput { message: "{source.name}: it's empty" }
  (cells, rest) = block.split_first_row() catch e { fail source.explain(e) }
  file.first_block = if dialect.has_header { rest } else { block }
  if dialect.has_header { return (file, cells) }
  (file, List.filled_by(cells.size, at => "{at + 1}".into_bytes()))
}

// A path is only opened once, since it may name another file a moment later.
fn open_reader(path: Path?) -> (io.Reader, Watched?) {
  found: io.File? = if path is some(named) { io.open(named) } else { io.open_stdin() }
  file = take found else return (io.stdin(), none)
  opened = file.stat()
  if opened.kind is not :file { return (file.into_reader(), none) }
  (file.reader(), Watched { file, opened })
}

// Reads on past any blank lines, since they don't show how many columns there are.
fn OpenFile.first_rows(edit self, batch_bytes: Int) -> RowBlock? {
  var block = try @next(batch_bytes, is_first: true)
  var is_blank = block.is_blank()
  while is_blank and @next(batch_bytes, is_first: true) is some(more) {
    is_blank = more.is_blank()
    block.bytes.extend(more.bytes)
  }

  block
}

// With `is_first`, the first row's width is checked each time that the pending bytes double, so a
// row that's too wide is refused without being read to its end.
fn OpenFile.next(edit self, batch_bytes: Int, is_first: Bool = false) -> RowBlock? {
  if @first_block is not none { return @first_block.take() }
  var next_check = max_columns
  while @splitter.ready < batch_bytes and not @has_ended {
    size = @reader.fill(1)
    @splitter.add(@reader.buffered())
    @reader.skip(@reader.buffered().size)
    @has_ended = size == 0
    if is_first and @splitter.pending_size() >= next_check {
      @check_unchanged()
      @splitter.check_width() catch e { fail @source.explain(e) }
      next_check = 2 * @splitter.pending_size()
    }
  }

  @check_unchanged()
  if @has_ended { @splitter.finish() }
  if @splitter.ready > 0 { @splitter.take_block() } else { none }
}

fn OpenFile.check_unchanged(self) {
  if @watched is some(it) { it.check_unchanged() }
}
