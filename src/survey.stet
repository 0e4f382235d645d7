// Tallies every column, a batch of rows at a time, on all cores.
import cores
import ./columns { Column, Tracking }
import ./input { Batch, Input, Source }
import ./rows { Malformed }
import ./scanner { Scanner }
import ./selection { Selection }

// It has the wanted columns, each with its name.
pub data Survey { columns: List<(Text, Column)>, sources: List<Source> }

pub fn Survey.of(take input: Input, selection: Selection, tracking: [Tracking]) -> Survey {
  empty = tracking.map(Column.new)
  (columns, finished) = cores.fold_stream(
    input,
    Input.next,
    :in_order,
    empty,
    batch => survey_batch(batch, selection, empty),
    (edit columns, take later) => columns.parallel_each((at, edit it) => it.append(later[at])),
  )

  var wanted = List<(Text, Column)>()
  for at, column in take columns {
    if selection.is_wanted[at] { wanted.push((finished.names[at], column)) }
  }

  wanted.parallel_each((_, edit named) => named.1.finish())
  Survey { columns: wanted, sources: finished.sources }
}

fn survey_batch(batch: Batch, selection: Selection, empty: [Column]) -> List<Column> {
  (block, offset) = (batch.block, batch.source.lines_before)
  var scanner = Scanner(block.separator, selection, empty, offset + block.first_line), at = 0
  while at < block.bytes.size {
    at = scanner.advance(at, block.bytes.size, true, (from, edit buffer) => {
      buffer.copy_from(block.bytes[from..from + buffer.size])
    }) catch e {
      fail batch.source.explain(Malformed { ..e, line: e.line - offset })
    }
  }

  scanner.finish()
}
