import csv

// Reads the input in pieces of `step` bytes, taking a block after each.
fn cells_of(input: [u8], width: Int, step: Int) -> List<(Int, Int, Text)> {
  var splitter = Splitter(','), blocks = List<RowBlock>(), cells = List<(Int, Int, Text)>()
  for chunk in input.chunks(step) {
    splitter.add(chunk)
    blocks.push(splitter.take_block())
  }

  splitter.finish()
  blocks.push(splitter.take_block())
  for block in blocks {
    block.each_cell(width, (line, column, text) => cells.push((line, column, text.utf8_lossy())))
  }

  cells
}

test "quotes, line ends and blank lines, however the input is cut" {
  input = "5\" disk,\"a\n\"\"b\"\",\n\"\r\n\r\n\"\",7\n\n1,"
  expect cells_of(input, 2, each(1..=input.size))
    == [(1, 0, "5\" disk"), (1, 1, "a\n\"b\",\n"), (5, 0, ""), (5, 1, "7"), (7, 0, "1"), (7, 1, "")]
}

test "with one column, a blank line is an empty cell" {
  expect cells_of("1\n\n2\n", 1, 9) == [(1, 0, "1"), (2, 0, ""), (3, 0, "2")]
}

test "malformed input is refused, with its line" {
  step = each(1, 99)
  expect cells_of("1,2\n3\n", 2, step) fails Malformed { line: 2, problem: :wrong_width }
  expect cells_of("1,2,3\n", 2, step) fails Malformed { line: 1, problem: :wrong_width }
  expect cells_of("1\n\"2\n3\n", 1, step) fails Malformed { line: 2, problem: :unclosed_quote }
  expect cells_of("\"1\"2\n", 1, step) fails Malformed { line: 1, problem: :text_after_quote }
  expect cells_of("1\r2\r", 1, step) fails Malformed { line: 1, problem: :bare_return }
}

table Piece       | text: Str {
  digits          | "1234567"
  accent          | "\u{10a}"
  digit           | "1"
  quote           | "\""
  comma           | ","
  line_feed       | "\n"
  carriage_return | "\r"
}

test "what the library writes reads back" (pairs: List<[List<Piece>; 2]>, step: u8) {
  var input = "", line = 1, expected = List<(Int, Int, Text)>()
  for pair in pairs {
    row = pair.map(pieces => pieces.map(piece => piece.text).join(""))
    csv.add_exact_row(edit input, row, ',')
    for column, text in row { expected.push((line, column, text)) }
    line += 1 + row.sum(text => text.count("\n"))
  }

  expect cells_of(input, 2, Int(step) + 1) == expected
}
