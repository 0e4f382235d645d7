// What's known of one column.
import ./collector
import ./grouping { Grouping }
import ./identifiers { Identifiers, SortedIdentifiers }
import ./identity { is_plain_integer, leading_zeros }
import ./number { Number }
import ./shapes { Shape }
import ./tally { Cell, Tally, is_moved }

// When a column's values count as identifiers. With `as_written` they always do, and two are only
// the same if their text is.
pub type Tracking = off | if_all_whole | on | as_written

pub data Column {
  tracking: Tracking,
  grouping: Grouping = :ungrouped,
  checks_plain: Bool = false,  // Whether to look for `first_not_plain`, which only --sql needs.
  identifiers: Identifiers?,
  tally: Tally = Tally(),
  missing: Int = 0,
  first_padded: Cell? = none,    // The first number that has leading zeros.
  first_not_plain: Int? = none,  // The line of the first number that isn't a plain integer.
}

pub fn Column.new(
  tracking: Tracking,
  grouping: Grouping = :ungrouped,
  checks_plain: Bool = false,
) -> Column {
  Column {
    tracking,
    grouping,
    checks_plain,
    identifiers: if tracking is :off { none } else { Identifiers() },
  }
}

pub inline fn Column.seeks_not_plain(self) -> Bool { @checks_plain and @first_not_plain is none }

// Tallies a cell, and returns its shape.
pub inline fn Column.count(edit self, line: Int, text: [u8], value: Number?) -> Shape? {
  proved require value == @grouping.parse(text)

  claim if value is some(number) { result == number.shape() } else { result is none }
  claim @tally.first_with(result) == ((old @tally).first_with(result) else Cell { line, text })
  claim if (old self).seeks_not_plain() and value is not none and not is_plain_integer(text) {
    @first_not_plain == line
  } else {
    @first_not_plain == old @first_not_plain
  }

  claim every other: Shape? {
    @tally.count_with(other) == (old @tally).count_with(other) + Int(other == result)
      and (other == result or @tally.first_with(other) == (old @tally).first_with(other))
  }

  number = value else {
    @tally.add(none, line, text)
    return none
  }

  shape = number.shape()
  @tally.add(shape, line, text)
  if @first_padded is none and leading_zeros(text) > 0 { @first_padded = Cell { line, text } }
  if @seeks_not_plain() and not is_plain_integer(text) { @first_not_plain = line }
  if shape.places > 0 and @tracking is :if_all_whole { @identifiers = none }
  shape
}

// Adds to the number of every line.
fn Column.moved_down(take self, lines: Int) -> Column {
  var column = self
  column.tally.move_down(lines)
  if edit column.first_padded is some(cell) { cell.line += lines }
  if edit column.first_not_plain is some(line) { line += lines }
  if edit column.identifiers is some(seen) { seen.move_down(lines) }
  column
}

fn Column.append(edit self, take later: Column) {
  @missing += later.missing
  @tally.append(later.tally)
  if @first_padded is none { @first_padded = later.first_padded }
  if @first_not_plain is none { @first_not_plain = later.first_not_plain }
  if edit @identifiers is some(seen) and take later.identifiers is some(more) {
    seen.append(more)
  } else {
    @identifiers = none
  }
}

// Call this once all the rows have been read. It leaves the column with no identifiers.
pub fn Column.take_identifiers(edit self) -> SortedIdentifiers? {
  (try @identifiers.take()).into_sorted()
}

// Whether it has the cells of `earlier`, and then those of `later`, whose lines count from
// `first_line`.
spec fn Column.is_join(self, earlier: Column, later: Column, first_line: Int) -> Bool {
  @missing == earlier.missing + later.missing
    and @first_not_plain
      == (earlier.first_not_plain else later.first_not_plain.map(line => line + first_line))
    and if earlier.first_padded is some(first) {
      @first_padded == first
    } else {
      is_moved(@first_padded, later.first_padded, first_line)
    }
    and every shape: Shape? {
      @tally.count_with(shape) == earlier.tally.count_with(shape) + later.tally.count_with(shape)
        and if earlier.tally.first_with(shape) is some(first) {
          @tally.first_with(shape) == first
        } else {
          is_moved(@tally.first_with(shape), later.tally.first_with(shape), first_line)
        }
    }
}

// Adds the tally of the rows that come next, whose lines count from 0, and begin on `first_line`.
pub fn append_all(edit columns: [Column], take later: List<Column>, first_line: Int) {
  require later.size == columns.size
  claim every at in 0..columns.size {
    columns[at].is_join((old columns)[at], later[at], first_line)
  }

  for at, column in take later {
    invariant every i in at..columns.size { identical(columns[i], (old columns)[i]) }

    if columns[at].identifiers is some(earlier) and column.identifiers is some(found) {
      collector.teach(at, earlier, found)
    }

    columns[at].append(column.moved_down(first_line))
  }
}
