import random
import ./rows { RowBlock }
import ./samples

// Returns how many bytes the grid took, once it has checked them against the slow reader.
fn bytes_taken(text: Str, width: RowWidth) -> Int {
  var grid = Grid(',', width)
  grid.bytes[margin..margin + text.size].copy_from(text.bytes)
  used = grid.index(text.size)

  var found = List<(Int, Int, Text)>(), expected = List<(Int, Int, Text)>()
  for row in 0..grid.rows {
    for column in 0..width {
      found.push(
        (grid.lines_before(row), column, grid.with_cell(row, column, it => it.utf8_lossy()))
      )
    }
  }

  block = RowBlock { bytes: text.bytes[..used], separator: ',', first_line: 0 }
  block.each_cell(width, (line, column, cell) => expected.push((line, column, cell.utf8_lossy())))
  expect found == expected
  expect used == 0 or grid.lines_before(grid.rows) == rows.count_lines(block.bytes)
  used
}

test bytes_taken {
  "1,2\n3,4\n5,", 2            => 8
  "1,\r\n,\"\"\r\n", 2         => 9
  "\"a\n\"\"b\"\",\r\",2\n", 2 => 14
  "1,2\n3,\"4\n", 2            => 4
  "1\n\n2\n", 1                => 5
  "1,2\n\n3,4\n", 2            => 0
  "1\n2,3,4\n", 2              => 0
  "5\" disk,7\" disk\n", 2     => 0
  "\"1\"2\n", 1                => 0
  "1\r2\n", 1                  => 0
  "\"1\"\r\"2\"\n", 1          => 0
  "1,2", 2                     => 0
}

test "a full window of empty cells" {
  expect bytes_taken(",".repeat(capacity - 1) + "\n", capacity) == capacity
}

test "regular rows are all taken, and damaged ones are never misread" (seed: u64) {
  var rng = random.new(seed)
  width = 1 + rng.below(4)
  text = samples.any_rows(edit rng, width, 1 + rng.below(30))
  expect bytes_taken(text, width) == text.size
  for _ in 0..10 { _ = bytes_taken(samples.damaged(edit rng, text), width) }
}
