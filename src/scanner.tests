import random
import ./columns { Tracking }
import ./filter { Filter, Seen }
import ./grouping { Grouping }
import ./identifiers { add_directly }
import ./identity { Identifier, leading_zeros }
import ./names { Name }
import ./samples
import ./tally { Cell, Group }

with Seen = Filter()

data Outcome {
  groups: List<Group>,
  missing: Int,
  padded: Cell?,
  not_plain: Int?,
  identifiers: List<(Text, Int)>?,
}

fn outcome(take column: Column) -> Outcome {
  identifiers = column.take_identifiers().map(seen => {
    var listed = List<(Text, Int)>()
    seen.each_in_order(it => listed.push(("{it}", it.line)))
    listed
  })

  Outcome {
    groups: column.tally.groups(),
    missing: column.missing,
    padded: column.first_padded,
    not_plain: column.first_not_plain,
    identifiers,
  }
}

// This is the slow model. It judges each cell by itself, with no grid, fingerprints or filter.
fn plainly(text: Str, selection: Selection, take columns: List<Column>) -> List<Outcome> {
  block = RowBlock { bytes: text.bytes, separator: ',', first_line: 0 }
  block.each_cell(columns.size, (line, at, cell) => {
    if not selection.is_wanted[at] { return }
    if selection.is_missing(cell.trim()) {
      columns[at].missing += 1
    } else {
      add_cell(edit columns[at], line, cell.trim())
    }
  })

  columns.map(column => outcome(column))
}

fn add_cell(edit column: Column, line: Int, text: [u8]) {
  number = column.grouping.parse(text)
  _ = column.count(line, text, number)
  if edit column.identifiers is some(seen) and number is some(value) {
    if column.tracking is :as_written {
      seen.add_spelling(text, line)
    } else {
      add_directly(edit seen, Identifier { value, zeros: leading_zeros(text), line })
    }
  }
}

fn scanned(text: Str, selection: Selection, columns: [Column]) -> List<Outcome> {
  var scanner = Scanner(Plan { separator: ',', selection, columns }), at = 0
  while at < text.size {
    at = scanner.advance(at, text.size, true, (from, edit buffer) => {
      buffer.copy_from(text.bytes[from..from + buffer.size])
    })
  }

  scanner.finish().map(column => outcome(column))
}

// Each column begins as `empty`.
fn compare(text: Str, width: Int, empty: Column, nulls: [Text] = []) {
  selection = Selection(List.filled(width, Name([])), [], nulls)
  columns = List.filled(width, empty)
  expected = plainly(text, selection, columns) catch e {
    expect scanned(text, selection, columns) fails Malformed { .. }
    _ = scanned(text, selection, columns) catch found {
      expect found == e
      []
    }

    return
  }

  expect scanned(text, selection, columns) == expected
}

test "tables are tallied as on the slow path" (seed: u64, tracking: Tracking, checks_plain: Bool) {
  var rng = random.new(seed)
  width = 1 + rng.below(3)
  text = samples.any_table(edit rng, width, [1, 17, 70, 600][rng.below(4)])
  nulls: List<List<Text>> = [[], [], ["NA", "7"], [`5" disk`]]
  compare(text, width, Column(tracking, :ungrouped, checks_plain), nulls[rng.below(4)])
}

test "cells with commas are tallied as on the slow path" (
  seed: u64,
  tracking: Tracking,
  grouping: Grouping,
  checks_plain: Bool,
) {
  var rng = random.new(seed)
  text = samples.column_with_commas(edit rng, [1, 17, 70, 600][rng.below(4)])
  nulls: List<List<Text>> = [[], [], ["1,000", "7"]]
  compare(text, 1, Column(tracking, grouping, checks_plain), nulls[rng.below(3)])
}

test "no comma is overlooked among cells that have only digits" {
  digits = "1".repeat(each(0..27))
  cell = "{digits},{"0".repeat(each(0, 2, 3, 4, 24))}"
  compare("\"1\"\n\"{cell}\"\n\"10\"\n", 1, Column(:as_written, each(Grouping.all)))
}

test "damaged tables are tallied or refused as on the slow path" (seed: u64) {
  var rng = random.new(seed)
  width = 1 + rng.below(3)
  text = samples.damaged(edit rng, samples.any_rows(edit rng, width, 20))
  compare(text, width, Column(:if_all_whole))
}

test "text is told from numbers in a column that begins with it" {
  compare(
    "id\n1e5\n1E-5\n-1\n1e1_0\n1-1\n1/2\n1.2.3\n \n\"5\"\n5 \n123456789x\nx12345678\n",
    1,
    Column(:on),
  )
}

test "no short spelling is lost among cells that have only digits" {
  symbols = ["", "+", "-", ".", "0", "1", "e"]
  cell = List.filled_by(4, _ => symbols[each(0..symbols.size)]).join("")
  compare("0\n1\n{cell}\n00\n10\n", 1, each(Column(:as_written), Column(:off, checks_plain: true)))
}

test "the first number that isn't a plain integer is found behind one of its value that is" {
  cell = each("7.0", "7.", "+7", "-0", "7e0", " +7", `"7.0"`, "+{"7".repeat(30)}")
  other = each("-7", "n/a", " 7", "7".repeat(30))
  row = each(3, 15, 16, 511, 512, 1500)
  text = "0\n7\n{other}\n{"7\n".repeat(row - 3)}{cell}\n+7\n7e0\n"
  selection = Selection { is_wanted: [true], nulls: [] }
  expect scanned(text, selection, [Column(:off, checks_plain: true)])[0].not_plain == row
}

test "plain integers are checked as on the slow path, with no identifiers kept" (seed: u64) {
  var rng = random.new(seed)
  cells = samples.spellings(edit rng, 1 + rng.below(40))
  empty = Column(:off, checks_plain: true)
  compare("{"-1\n".repeat(rng.below(600))}{cells.join("\n")}\n", 1, empty)
  expect empty.identifiers is none
}

test "rows that are longer than a window, between short ones" {
  short = "1,2\n".repeat(600)
  compare(
    "{short}3,\"{"x\n".repeat(capacity)}\"\n{short}{"0".repeat(2000)}1,5\n{short}6,7",
    2,
    Column(:on),
  )
}
