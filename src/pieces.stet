// Tallies a large file on all cores, each of which reads pieces of it for itself.
//
// Where a row begins depends on every quote before it, so each cut between pieces is a guess. The
// piece before the cut shows whether it was right, and if not, the piece after it is read again.
import cores
import ./columns { Column, append_all }
import ./filter { Seen }
import ./grid { Grid, margin }
import ./input { Remainder }
import ./rows { Malformed }
import ./scanner { Plan, Scanner }

const sample_bytes = 8 << 10
const most_guesses = 16

pub data Range { start: Int, end: Int }

// The tally of a range's whole rows, which end at `stopped`. Its lines count from 0.
data Piece {
  range: Range,
  stopped: Int,
  lines: Int = 0,
  checksum: u64? = none,
  columns: List<Column> = [],
  malformed: Malformed? = none,
}

// A piece in which the identifiers of these columns were forgotten.
pub data Lapse { range: Range, first_line: Int, checksum: u64, columns: List<Int> }

// The rows before the offset `at` have been added. A row that no piece has ended isn't read again
// before `retry_at`, which doubles, so that a huge row takes linear time.
pub data Progress {
  columns: List<Column>,
  lapses: List<Lapse> = [],
  at: Int,
  line: Int,
  retry_at: Int = 0,
}

// Adds the rest of the file to `columns`.
pub fn tally(rest: Remainder, plan: Plan, take columns: List<Column>) -> Progress {
  (finished, _) = cores.fold_stream(
    Cutter { at: rest.start, grid: Grid(plan.separator, plan.columns.size) },
    (edit cutter) => cutter.next(rest),
    :in_order,
    Progress { columns, at: rest.start, line: rest.line },
    range => scan(rest, range, plan),
    (edit progress, take piece) => {
      if piece.range.start == progress.at { return progress.add(piece, rest) }
      if piece.range.end < min(progress.retry_at, rest.end) { return }
      progress.add(scan(rest, Range { ..piece.range, start: progress.at }, plan), rest)
    },
  )

  finished
}

// Adds those pieces to `columns`, if they forgot anything in a column that the plan wants. It
// fails unless their bytes are the same as before, or the report would mix two states of the file.
pub fn reread(
  rest: Remainder,
  lapses: [Lapse],
  plan: Plan,
  take columns: List<Column>,
) -> List<Column> {
  cores.fold(
    lapses.filter(lapse => lapse.columns.any(at => plan.selection.is_wanted[at])),
    :in_order,
    columns,
    lapse => {
      piece = scan(rest, lapse.range, plan)
      if piece.stopped != lapse.range.end or piece.checksum != lapse.checksum {
        fail rest.changed()
      }

      (take piece.columns, lapse.first_line)
    },
    (edit total, take later) => append_all(edit total, take later.0, later.1),
  )
}

fn scan(rest: Remainder, range: Range, plan: Plan) -> Piece {
  var scanner = Scanner(plan), at = range.start
  while at < range.end {
    next = scanner.advance(
      at,
      range.end,
      range.end == rest.end,
      (from, edit buffer) => rest.read(from, edit buffer),
    ) catch Malformed(malformed) {
      return Piece { range, stopped: at, malformed }
    }

    if next == at { break }
    at = next
  }

  (lines, checksum) = (scanner.lines, scanner.checksum)
  Piece { range, stopped: at, lines, checksum, columns: scanner.finish() }
}

fn Progress.add(edit self, take piece: Piece, rest: Remainder) {
  rest.check_unchanged()
  if piece.malformed is some(malformed) {
    fail rest.source.explain(Malformed { ..malformed, line: @line + malformed.line })
  }

  first_line = rest.source.lines_before + @line
  var forgetful = List<Int>()
  for at, column in piece.columns {
    found = column.identifiers else continue
    if found.forgotten is not :nothing { forgetful.push(at) }
    has_fallen = found.kept() > 0 or @columns[at].identifiers?.forgotten == :spoiled
    if has_fallen and Seen.is_rising(at) { Seen.note_fall(at) }
  }

  if not forgetful.is_empty() {
    range = Range { start: @at, end: piece.stopped }
    checksum = piece.checksum else panic("a piece that has identifiers has a checksum")
    @lapses.push(Lapse { range, first_line, checksum, columns: forgetful })
  }

  append_all(edit @columns, take piece.columns, first_line)
  @line += piece.lines
  @at = piece.stopped
  @retry_at = 2 * piece.range.end - piece.stopped
}

type Cutter { at: Int, grid: Grid }

fn Cutter.next(edit self, rest: Remainder) -> Range? {
  if @at == rest.end { return none }
  start = @at

  // Pieces are small at first, while the filters have much to learn, and again at the end, so that
  // the cores finish together.
  size = min((start - rest.start) / 64, (rest.end - start) / 8)
    .clamp(rest.piece_bytes, 16 * rest.piece_bytes)
  @at = @guess_row_start(rest, min(start + size, rest.end))
  Range { start, end: @at }
}

// Returns the start of a line soon after `from`, and if it can, one that regular rows follow.
fn Cutter.guess_row_start(edit self, rest: Remainder, from: Int) -> Int {
  var first: Int? = none, at = from
  for _ in 0..most_guesses {
    at = @next_line(rest, at)
    if at == rest.end { break }
    if @grid.index(@sample(rest, at)) > 0 { return at }
    first = first else at
  }

  first else rest.end
}

fn Cutter.next_line(edit self, rest: Remainder, from: Int) -> Int {
  for at in from..rest.end by sample_bytes {
    size = @sample(rest, at)
    if @grid.bytes[margin..margin + size].find('\n') is some(offset) { return at + offset + 1 }
  }

  rest.end
}

// Reads some bytes into the grid, and returns how many.
fn Cutter.sample(edit self, rest: Remainder, at: Int) -> Size {
  size = min(sample_bytes, rest.end - at)
  rest.read(at, edit @grid.bytes[margin..margin + size])
  size
}
