// Tallies every column, a batch of rows at a time, on all cores.
import cores
import ./columns { Column, Tracking, append_all }
import ./filter { Filter, Seen }
import ./identifiers { SortedIdentifiers }
import ./input { Batch, Input, Remainder, Source }
import ./names { Name }
import ./pieces { Lapse }
import ./rows { Malformed }
import ./scanner { Plan, Scanner }
import ./selection { Selection }

// It only has the wanted columns.
pub data Survey { columns: List<Surveyed>, sources: List<Source> }

// A column, once all its rows have been read.
pub data Surveyed {
  position: Int,  // Among all of the file's columns, from 0.
  name: Name,
  column: Column,
  identifiers: SortedIdentifiers? = none,  // These are taken out of the column as they're sorted.
}

// A file stays open if it may have to be read again, and a process can only have so many.
const most_open_files = 64

// A large file in which some identifiers were forgotten.
type Rereadable { rest: Remainder, lapses: List<Lapse> }

// Unless `keeps_all` is set, a column's identifiers may only have been counted, and not be at hand.
pub fn Survey.of(
  take input: Input,
  selection: Selection,
  tracking: [Tracking],
  keeps_all: Bool = false,
  checks_plain: Bool = false,
) -> Survey {
  empty = tracking.map(it => Column(it, input.dialect.grouping, checks_plain))
  plan = Plan { separator: input.dialect.separator, selection, columns: empty }
  var open_files = List<Rereadable>()
  (columns, finished) = with Seen = tracking.map(_ => Filter()) {
    tally(input, plan, if keeps_all { 0 } else { most_open_files }, edit open_files)
  }

  var wanted = finish_wanted(columns, finished.names, selection)
  recall_forgotten(edit wanted, open_files, plan)
  Survey { columns: wanted, sources: finished.sources }
}

fn finish_wanted(
  take columns: List<Column>,
  names: [Name],
  selection: Selection,
) -> List<Surveyed> {
  var wanted = List<Surveyed>()
  for position, column in take columns {
    if not selection.is_wanted[position] { continue }
    wanted.push(Surveyed { position, name: names[position], column })
  }

  wanted.parallel_each((_, edit it) => { it.identifiers = it.column.take_identifiers() })
  wanted
}

fn tally(
  take input: Input,
  plan: Plan,
  most_open: Int,
  edit open_files: List<Rereadable>,
) -> (List<Column>, Input) {
  var columns = copy plan.columns, unread = input, in_pieces = copy plan
  loop {
    (columns, unread) = tally_batches(unread, plan, columns)
    rest = unread.take_remainder() else return (columns, unread)
    in_pieces.can_reread = open_files.size < most_open
    progress = pieces.tally(rest, in_pieces, columns)
    unread.end_file(progress.line)
    columns = take progress.columns
    if not progress.lapses.is_empty() {
      open_files.push(Rereadable { rest, lapses: take progress.lapses })
    }
  }
}

// Reads the rows again whose identifiers shouldn't have been forgotten.
fn recall_forgotten(edit columns: [Surveyed], open_files: [Rereadable], first_plan: Plan) {
  var is_wanted = first_plan.columns.map(_ => false)
  for it in columns {
    is_wanted[it.position] = it.identifiers?.forgotten == :spoiled
  }

  if not is_wanted.has(true) { return }

  plan = Plan { ..first_plan, selection: Selection { ..first_plan.selection, is_wanted } }
  var again = copy plan.columns
  with Seen = plan.columns.map(_ => Filter()) {
    for file in open_files { again = pieces.reread(file.rest, file.lapses, plan, again) }
  }

  for edit it in columns {
    if is_wanted[it.position] and edit it.identifiers is some(seen) {
      seen.recall(again[it.position].identifiers.take() else fail open_files[0].rest.changed())
    }
  }
}

// Goes on until the input ends, or comes to a file that's better read in pieces.
fn tally_batches(
  take input: Input,
  plan: Plan,
  take columns: List<Column>,
) -> (List<Column>, Input) {
  cores.fold_stream(
    input,
    Input.next_unless_large,
    :in_order,
    columns,
    batch => (scan(batch, plan), batch.source.lines_before + batch.block.first_line),
    (edit total, take later) => append_all(edit total, take later.0, later.1),
  )
}

fn scan(batch: Batch, plan: Plan) -> List<Column> {
  block = batch.block
  var scanner = Scanner(plan), at = 0
  while at < block.bytes.size {
    at = scanner.advance(at, block.bytes.size, true, (from, edit buffer) => {
      buffer.copy_from(block.bytes[from..from + buffer.size])
    }) catch e {
      fail batch.source.explain(Malformed { ..e, line: block.first_line + e.line })
    }
  }

  scanner.finish()
}
