// Tallies every column, a batch of rows at a time, on all cores.
import cores
import ./digits { Digits }
import ./input { Batch, Input, Source }
import ./shapes { Shape }
import ./tally { Tally }

pub data Survey { names: List<Text>, columns: List<Column>, sources: List<Source> }

pub data Column { tally: Tally = Tally(), missing: Int = 0 }

pub fn Survey.of(take input: Input) -> Survey {
  width = input.names.size
  (columns, finished) = cores.fold_stream(
    input,
    Input.next,
    :in_order,
    List.filled(width, Column {}),
    batch => survey_batch(batch, width),
    (edit columns, take later) => {
      for at, column in take later { columns[at].append(column) }
    },
  )

  Survey { names: finished.names, columns, sources: finished.sources }
}

fn survey_batch(batch: Batch, width: Size) -> List<Column> {
  var columns = List.filled(width, Column {})
  batch.each_cell((line, at, text) => columns[at].add(line, text.trim()))
  columns
}

fn Column.add(edit self, line: Int, text: [u8]) {
  if text.is_empty() {
    @missing += 1
  } else {
    @tally.add(Digits.parse(text).map(number => Shape.of_digits(number)), line, text)
  }
}

fn Column.append(edit self, take later: Column) {
  @missing += later.missing
  @tally.append(later.tally)
}
