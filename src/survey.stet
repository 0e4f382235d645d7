// Tallies every column, a batch of rows at a time, on all cores.
import cores
import ./identifiers { Identifier, Identifiers, leading_zeros }
import ./input { Batch, Input, Source }
import ./number { Number }
import ./selection { Selection }
import ./tally { Cell, Tally }

// It has the wanted columns, each with its name.
pub data Survey { columns: List<(Text, Column)>, sources: List<Source> }

// When a column's values count as identifiers.
pub type Tracking = off | if_all_whole | on

pub data Column {
  tracking: Tracking,
  identifiers: Identifiers?,
  tally: Tally = Tally(),
  missing: Int = 0,
  first_padded: Cell? = none,  // The first number that has leading zeros.
}

pub fn Survey.of(take input: Input, selection: Selection, tracking: [Tracking]) -> Survey {
  empty = tracking.map(Column.new)
  (columns, finished) = cores.fold_stream(
    input,
    Input.next,
    :in_order,
    empty,
    batch => survey_batch(batch, selection, empty),
    (edit columns, take later) => columns.parallel_each((at, edit it) => it.append(later[at])),
  )

  var wanted = List<(Text, Column)>()
  for at, column in take columns {
    if selection.is_wanted[at] { wanted.push((finished.names[at], column)) }
  }

  wanted.parallel_each((_, edit named) => named.1.finish())
  Survey { columns: wanted, sources: finished.sources }
}

fn survey_batch(batch: Batch, selection: Selection, take columns: List<Column>) -> List<Column> {
  batch.each_cell((line, at, cell) => {
    if not selection.is_wanted[at] { return }
    text = cell.trim()
    if selection.is_missing(text) { columns[at].missing += 1 } else { columns[at].add(line, text) }
  })

  columns
}

fn Column.new(tracking: Tracking) -> Column {
  Column { tracking, identifiers: if tracking is :off { none } else { Identifiers() } }
}

fn Column.add(edit self, line: Int, text: [u8]) {
  value = Number.parse(text) else {
    @tally.add(none, line, text)
    return
  }

  (shape, zeros) = (value.shape(), leading_zeros(text))
  @tally.add(shape, line, text)
  if zeros > 0 and @first_padded is none { @first_padded = Cell { line, text } }
  edit seen = @identifiers else return
  if shape.places > 0 and @tracking is :if_all_whole {
    @identifiers = none
  } else {
    seen.add(Identifier { value, zeros, line })
  }
}

fn Column.append(edit self, later: Column) {
  @missing += later.missing
  @tally.append(later.tally)
  if @first_padded is none { @first_padded = later.first_padded }
  if edit @identifiers is some(seen) and later.identifiers is some(more) {
    seen.append(more)
  } else {
    @identifiers = none
  }
}

fn Column.finish(edit self) {
  if edit @identifiers is some(seen) { seen.sort() }
}
