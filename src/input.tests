import random
import system { FakeDisk }

with Fs, Disk, FileInfo, FileControl = FakeDisk.new()

fn cells_of(take input: Input) -> List<(Int, Text)> {
  var unread = input, cells = List<(Int, Text)>()
  while unread.next() is some(batch) {
    batch.each_cell((line, _, text) => cells.push((line, text.utf8_lossy())))
  }

  cells
}

// The longest run of blank lines is more than a file's first read.
test "wherever blank lines are, they only move the rows down" (seed: u64, has_header: Bool) {
  var rng = random.new(seed)
  (width, line_end) = (2 + rng.below(2), ["\n", "\r\n"][rng.below(2)])
  var text: Text = ["", "\u{feff}"][rng.below(2)], line = 1, cells = List<(Int, Text)>()
  for _ in 0..1 + rng.below(3) {
    blanks = [0, 1, 2, 5000][rng.below(4)]
    row: List<Text> = List.filled_by(width, _ => ["", "7", "x"][rng.below(3)])
    text.add(line_end.repeat(blanks) + row.join(",") + line_end)
    for cell in row { cells.push((line + blanks, cell)) }
    line += blanks + 1
  }

  io.save("a", text + line_end.repeat(rng.below(2)))
  batch_bytes = [1, 1 << 19][rng.below(2)]
  input = Input.open([some("a")], Dialect { separator: ',', has_header, batch_bytes })
  if has_header {
    expect input.names.map(name => name.bytes) == cells[..width].map(cell => copy cell.1.bytes)
  }

  expect cells_of(input) == cells[if has_header { width } else { 0 }..]
}

test "with one column, or none to be seen, a blank line at the top is a row" {
  (blanks, last) = (each(1, 5000), each("", "7", `""`))
  io.save("a", "\n".repeat(blanks) + last)
  has_header = each(false, true)
  input = Input.open([some("a")], Dialect { separator: ',', has_header, batch_bytes: 1 })
  expect input.names.map(name => name.text) == [if has_header { "" } else { "1" }]

  var cells = List.filled_by(blanks, at => (at + 1, Text()))
  if last != "" { cells.push((blanks + 1, last.replace(`"`, ""))) }
  expect cells_of(input) == cells[Int(has_header)..]
}

test "only the first row's cells count toward the limit, however they're written" {
  (width, has_header) = (each(100_000, 100_001), each(false, true))
  (cell, top, end) = (each("", "\"1,\n\"\"\""), each("", "\r\n\n"), each("", "\n"))
  io.save("a", top + "{cell},".repeat(width - 1) + cell + end)
  dialect = Dialect { separator: ',', has_header, batch_bytes: each(1, 1 << 19) }
  if width == 100_000 {
    expect Input.open([some("a")], dialect).names.size == width
  } else {
    message = "a:{1 + top.count("\n")}: too many columns (the most is 100,000)"
    expect complaint(["a"], dialect) == message
  }
}

fn complaint(paths: [Path], dialect: Dialect) -> Text {
  _ = cells_of(Input.open(paths.map(path => some(path)), dialect)) catch BadInput(bad) {
    return bad.message
  }

  ""
}

test "a later file can have too many columns, but a later row only has the wrong number" {
  dialect = Dialect { separator: ',', has_header: true, batch_bytes: each(1, 1 << 19) }
  commas = ",".repeat(300_000)
  io.save("a", "x\n")
  io.save("b", commas)
  io.save("c", "x\n{commas}")
  io.save("d", "x\r{commas}")
  expect complaint(["a", "b"], dialect) == "b:1: too many columns (the most is 100,000)"
  expect complaint(["c"], dialect) == "c:2: this row doesn't have as many cells as the first"
  expect complaint(["d"], dialect) == "d:1: lines have to end in LF or CR LF, and not in CR alone"
}

// A listing asks once for each of its rows. Searching all the files each time would take minutes.
test "a line is found among many files without trying them all" {
  sources = List.filled_by(500_000, at => Source { name: "{at}", lines_before: 3 * at })
  for line in 1..=3 * sources.size {
    expect locate(sources, line) == (sources[(line - 1) / 3].name[..], (line - 1) % 3 + 1)
  }
}
