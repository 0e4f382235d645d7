// Tallies every column, a batch of rows at a time, on all cores.
import cores
import ./columns { Column, Tracking, append_all }
import ./filter { Filter, Seen }
import ./input { Batch, Input, Source }
import ./pieces
import ./rows { Malformed }
import ./scanner { Plan, Scanner }
import ./selection { Selection }

// It has the wanted columns, each with its name.
pub data Survey { columns: List<(Text, Column)>, sources: List<Source> }

pub fn Survey.of(take input: Input, selection: Selection, tracking: [Tracking]) -> Survey {
  plan = Plan { separator: input.dialect.separator, selection, columns: tracking.map(Column.new) }
  (columns, finished) = with Seen = tracking.map(_ => Filter()) { tally(input, plan) }

  var wanted = List<(Text, Column)>()
  for at, column in take columns {
    if selection.is_wanted[at] { wanted.push((finished.names[at], column)) }
  }

  wanted.parallel_each((_, edit named) => named.1.finish())
  Survey { columns: wanted, sources: finished.sources }
}

fn tally(take input: Input, plan: Plan) -> (List<Column>, Input) {
  var columns = copy plan.columns, unread = input
  loop {
    (columns, unread) = tally_batches(unread, plan, columns)
    rest = unread.take_remainder() else return (columns, unread)
    (tallied, last_line) = pieces.tally(rest, plan, columns)
    columns = tallied
    unread.end_file(last_line)
  }
}

// Goes on until the input ends, or comes to a file that's better read in pieces.
fn tally_batches(
  take input: Input,
  plan: Plan,
  take columns: List<Column>,
) -> (List<Column>, Input) {
  cores.fold_stream(
    input,
    Input.next_unless_large,
    :in_order,
    columns,
    batch => (scan(batch, plan), batch.source.lines_before + batch.block.first_line),
    (edit total, take later) => append_all(edit total, take later.0, later.1),
  )
}

fn scan(batch: Batch, plan: Plan) -> List<Column> {
  block = batch.block
  var scanner = Scanner(plan), at = 0
  while at < block.bytes.size {
    at = scanner.advance(at, block.bytes.size, true, (from, edit buffer) => {
      buffer.copy_from(block.bytes[from..from + buffer.size])
    }) catch e {
      fail batch.source.explain(Malformed { ..e, line: block.first_line + e.line })
    }
  }

  scanner.finish()
}
