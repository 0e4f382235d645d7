// Tallies every column, a batch of rows at a time, on all cores.
import cores
import ./input { Batch, Input, Source }
import ./number { Number }
import ./selection { Selection }
import ./tally { Tally }

// It has the wanted columns, each with its name.
pub data Survey { columns: List<(Text, Column)>, sources: List<Source> }

pub data Column { tally: Tally = Tally(), missing: Int = 0 }

pub fn Survey.of(take input: Input, selection: Selection) -> Survey {
  width = input.names.size
  (columns, finished) = cores.fold_stream(
    input,
    Input.next,
    :in_order,
    List.filled(width, Column {}),
    batch => survey_batch(batch, selection),
    (edit columns, take later) => {
      for at, column in take later { columns[at].append(column) }
    },
  )

  var wanted = List<(Text, Column)>()
  for at, column in take columns {
    if selection.is_wanted[at] { wanted.push((finished.names[at], column)) }
  }

  Survey { columns: wanted, sources: finished.sources }
}

fn survey_batch(batch: Batch, selection: Selection) -> List<Column> {
  var columns = selection.is_wanted.map(_ => Column {})
  batch.each_cell((line, at, cell) => {
    if not selection.is_wanted[at] { return }
    text = cell.trim()
    if selection.is_missing(text) { columns[at].missing += 1 } else { columns[at].add(line, text) }
  })

  columns
}

fn Column.add(edit self, line: Int, text: [u8]) {
  @tally.add(Number.parse(text)?.shape(), line, text)
}

fn Column.append(edit self, take later: Column) {
  @missing += later.missing
  @tally.append(later.tally)
}
