// Tallies every column, a batch of rows at a time, on all cores.
import cores
import ./columns { Column, Tracking }
import ./input { Batch, Input, Source }
import ./pieces
import ./rows { Malformed }
import ./scanner { Plan, Scanner }
import ./selection { Selection }

// It has the wanted columns, each with its name.
pub data Survey { columns: List<(Text, Column)>, sources: List<Source> }

pub fn Survey.of(take input: Input, selection: Selection, tracking: [Tracking]) -> Survey {
  plan = Plan { separator: input.dialect.separator, selection, columns: tracking.map(Column.new) }
  var columns = copy plan.columns, unread = input
  loop {
    (columns, unread) = tally_batches(unread, plan, columns)
    rest = unread.take_remainder() else break
    (tallied, last_line) = pieces.tally(rest, plan, columns)
    columns = tallied
    unread.end_file(last_line)
  }

  var wanted = List<(Text, Column)>()
  for at, column in take columns {
    if selection.is_wanted[at] { wanted.push((unread.names[at], column)) }
  }

  wanted.parallel_each((_, edit named) => named.1.finish())
  Survey { columns: wanted, sources: unread.sources }
}

// Goes on until the input ends, or comes to a file that's better read in pieces.
fn tally_batches(
  take input: Input,
  plan: Plan,
  take columns: List<Column>,
) -> (List<Column>, Input) {
  cores.fold_stream(
    input,
    Input.next_unless_large,
    :in_order,
    columns,
    batch => scan(batch, plan),
    (edit total, take later) => {
      for at, column in take later { total[at].append(column) }
    },
  )
}

fn scan(batch: Batch, plan: Plan) -> List<Column> {
  (block, offset) = (batch.block, batch.source.lines_before)
  var scanner = Scanner(plan, offset + block.first_line), at = 0
  while at < block.bytes.size {
    at = scanner.advance(at, block.bytes.size, true, (from, edit buffer) => {
      buffer.copy_from(block.bytes[from..from + buffer.size])
    }) catch e {
      fail batch.source.explain(Malformed { ..e, line: e.line - offset })
    }
  }

  scanner.finish()
}
