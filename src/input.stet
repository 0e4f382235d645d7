// Reads the files, one after another, as a single table.
import io
import ./rows { Block, Malformed, Separator, Splitter }

const batch_bytes = 1 << 20
const byte_order_mark = "\u{feff}"

pub data Dialect { separator: Separator, has_header: Bool }

pub data BadInput { message: Text }

// Lines are numbered on from one file to the next, so that one number says where a cell is.
pub data Source { name: Text, lines_before: Int }

// Returns the name of the file that has this line, and the line's number there.
pub fn locate(sources: [Source], line: Int) -> (Str, Int) {
  source = sources.last_where(it => it.lines_before < line) else panic("lines count from 1")
  (source.name, line - source.lines_before)
}

// Whole rows from one file.
pub type Batch { pub readonly source: Source, pub readonly block: Block, width: Int }

// Passes each cell's line, column and text to `visit`.
pub inline fn Batch.each_cell(self, visit: fn(Int, Int, [u8])) {
  offset = @source.lines_before
  @block.each_cell(@width, (line, column, text) => visit(offset + line, column, text)) catch e {
    fail @source.explain(e)
  }
}

pub fn Source.explain(self, malformed: Malformed) -> BadInput {
  BadInput { message: "{@name}:{malformed.line}: {malformed.problem.message}" }
}

pub type Input {
  pub readonly names: List<Text>,
  pub readonly sources: List<Source>,  // The files that have been opened so far.
  paths: List<Path?>,                  // None is standard input.
  dialect: Dialect,
  file: OpenFile,
}

pub fn Input.open(take paths: List<Path?>, dialect: Dialect) -> Input {
  require paths.size > 0

  (file, names) = OpenFile.open(paths[0], dialect, 0)
  Input { names, sources: [file.source], paths, dialect, file }
}

pub fn Input.next(edit self) -> Batch? {
  loop {
    if @file.next() is some(block) {
      return Batch { source: @file.source, block, width: @names.size }
    }

    if @sources.size == @paths.size { return none }

    lines_before = @file.source.lines_before + @file.splitter.line
    (file, names) = OpenFile.open(@paths[@sources.size], @dialect, lines_before)
    if names != @names {
      fail BadInput { message: "{file.source.name}: its columns differ from {@sources[0].name}'s" }
    }

    @sources.push(file.source)
    @file = file
  }
}

type OpenFile {
  source: Source,
  reader: io.Reader,
  splitter: Splitter,
  first_block: Block? = none,  // The rows that were read along with the header.
  has_ended: Bool = false,
}

// Also returns the names of the file's columns.
fn OpenFile.open(path: Path?, dialect: Dialect, lines_before: Int) -> (OpenFile, List<Text>) {
  var reader = io.reader_or_stdin(path)
  _ = reader.fill(byte_order_mark.size)
  if reader.buffered().starts_with(byte_order_mark) { reader.skip(byte_order_mark.size) }

  source = Source { name: reader.name, lines_before }
  var file = OpenFile { source, reader, splitter: Splitter(dialect.separator) }
  block = file.next() else fail BadInput { message: "{source.name}: it's empty" }
  (cells, rest) = block.split_first_row() catch e { fail source.explain(e) }
  file.first_block = if dialect.has_header { rest } else { block }
  (file, if dialect.has_header { cells } else { List.filled_by(cells.size, at => "{at + 1}") })
}

fn OpenFile.next(edit self) -> Block? {
  if @first_block is not none { return @first_block.take() }
  while @splitter.ready < batch_bytes and not @has_ended {
    size = @reader.fill(1)
    @splitter.add(@reader.buffered())
    @reader.skip(@reader.buffered().size)
    @has_ended = size == 0
  }

  if @has_ended { @splitter.finish() }
  if @splitter.ready > 0 { @splitter.take_block() } else { none }
}
