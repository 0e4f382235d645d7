// Tallies a run of rows, a window at a time. It uses a grid wherever the rows are regular, and
// otherwise reads them a cell at a time.
import crc
import ./collector
import ./columns { Column }
import ./counter { Counter }
import ./grid { Grid, RowWidth, capacity, margin }
import ./rows { RowBlock, Malformed, Separator, Splitter }
import ./selection { Selection }
import ./strips { Place, Strip }
import ./vectors { strip_size }

// With fewer rows than this in a full window, strips cost more than they save.
const fewest_rows = 2

// What to read, and the empty columns to begin with.
pub data Plan {
  separator: Separator,
  selection: Selection,
  columns: List<Column>,
  can_reread: Bool = false,
}

pub type Scanner {
  pub readonly lines: Int = 0,  // How many it has read. Its cells' lines count from 0.

  // Of the bytes of those lines. Only identifiers are read twice, so without any it's none.
  pub readonly checksum: u64?,
  separator: Separator,
  selection: Selection,
  can_reread: Bool,
  counters: List<Counter>,
  grid: Grid,
  strip: Box<Strip> = Box.of(Strip()),
  window: Size = capacity / 2,  // It's adjusted to hold about one strip's rows.
}

pub fn Scanner.new(plan: Plan) -> Scanner {
  Scanner {
    checksum: if plan.columns.any(column => column.identifiers is not none) { 0 } else { none },
    separator: plan.separator,
    selection: plan.selection,
    can_reread: plan.can_reread,
    counters: plan.columns.map(column => Counter(column)),
    grid: Grid(plan.separator, plan.columns.size),
  }
}

pub fn Scanner.finish(take self) -> List<Column> {
  var columns = List<Column>()
  @sift(1)
  for counter in take @counters { columns.push(counter.finish()) }
  columns
}

// Reads the next rows from `start`, and returns where they end. It returns `start` if no row ends
// by `end`. If the input ends there, the last row needs no line end. `read` fills a buffer with the
// bytes from an offset.
pub fn Scanner.advance<E>(
  edit self,
  start: Int,
  end: Int,
  is_last: Bool,
  read: fn(Int, edit [u8]) fails E,
) -> Int {
  @sift(collector.batch_size)
  size = min(@window, end - start)
  read(start, edit @grid.bytes[margin..margin + size])
  used = @grid.index(size)
  if used > 0 {
    @window = (used * (strip_size - 4) / @grid.rows).clamp(1024, capacity)
  }

  // A strip matches nulls against the grid's bytes, in which a cell's quotes are still doubled. So
  // it would get a null wrong that has a quote.
  if used > 0
      and (@grid.rows >= fewest_rows or size < capacity)
      and not @selection.has_quoted_null() {
    @checksum = @checksum.map(sum => crc.crc64(sum, @grid.bytes[margin..margin + used]))
    @tally_grid()
    return start + used
  }

  @window = capacity
  var splitter = Splitter(@separator), at = start
  while splitter.ready == 0 and at < end {
    edit buffer = @grid.bytes[margin..margin + min(capacity, end - at)]
    read(at, edit buffer)
    splitter.add(buffer)
    at += buffer.size
  }

  if is_last and at == end { splitter.finish() }
  block = RowBlock { ..splitter.take_block(), first_line: @lines }
  @checksum = @checksum.map(sum => crc.crc64(sum, block.bytes))
  @tally_block(block)
  @lines += splitter.line - 1
  start + block.bytes.size
}

fn Scanner.sift(edit self, at_least: Int) {
  for column, edit counter in @counters { counter.sift(column, at_least, @can_reread) }
}

fn Scanner.tally_grid(edit self) {
  for first_row in 0..@grid.rows by strip_size {
    rows = min(@grid.rows - first_row, strip_size)
    for column, edit counter in @counters {
      if not @selection.is_wanted[column] { continue }
      @strip.tally(
        @grid,
        Place { column, first_row, rows, first_line: @lines },
        @selection,
        edit counter,
      )
    }
  }

  @lines += @grid.lines_before(@grid.rows)
}

fn Scanner.tally_block(edit self, block: RowBlock) {
  block.each_cell(@counters.size, (line, at, cell) => {
    if not @selection.is_wanted[at] { return }
    text = cell.trim()
    edit counter = @counters[at]
    if @selection.is_missing(text) { counter.column.missing += 1 } else { counter.add(line, text) }
  })
}
