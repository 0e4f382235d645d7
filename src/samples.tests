// Generates the text of numbers, favoring the kinds that are hard to get right.
import big { Integer }
import random { Rng }
import ./entries { Entry }
import ./grid { Window, margin }
import ./keys { Keys }
import ./vectors { Plane, strip_size }

// Runs of 0 and 9 make carries, and a 5 makes ties.
fn any_digits(edit rng: Rng, count: Int) -> Text {
  alphabet = ["0123456789", "0123456789", "09", "9", "005"][rng.below(5)]
  var text = ""
  for _ in 0..count { text.push_char(Char(alphabet[rng.below(alphabet.size)])) }
  text
}

fn any_decimal(edit rng: Rng) -> Text {
  count = 1 + rng.below([6, 10, 20, 20, 45][rng.below(5)])
  before = if rng.below(3) == 0 { count } else { rng.below(count + 1) }
  var text = "{["", "", "-", "+"][rng.below(4)]}{any_digits(edit rng, before)}"
  if before < count { text.add(".{any_digits(edit rng, count - before)}") }
  if rng.below(3) == 0 {
    reach = [10, 50, 340][rng.below(3)]
    text.add("e{rng.below(2 * reach) - reach}")
  }

  text
}

// A float, the midpoint of two or an integer type's limit, or else a number just beside one.
fn any_binary_edge(edit rng: Rng) -> Text {
  bits = [1, 1, 4, 11, 12, 24, 25, 53, 54][rng.below(9)]
  mantissa = Integer.from_int((1 << bits) - 1 - rng.below(2) * rng.below(1 << (bits - 1)))
  twos = if rng.below(4) == 0 { (8 << rng.below(5)) - rng.below(2) } else { rng.below(50) - 30 }
  exact = mantissa.mul(Integer.from_int(if twos < 0 { 5 } else { 2 }).pow(twos.abs()))
  "{["", "-"][rng.below(2)]}{exact.add_int([0, 0, 1, -1][rng.below(4)])}e{min(twos, 0)}"
}

pub fn any_number(edit rng: Rng) -> Text {
  if rng.below(3) == 0 { any_binary_edge(edit rng) } else { any_decimal(edit rng) }
}

pub fn numbers(seed: u64, count: Size) -> List<Text> {
  var rng = random.new(seed)
  List.filled_by(count, _ => any_number(edit rng))
}

// A number that a float with this many bits holds, unless it's out of range.
pub fn any_float(edit rng: Rng, bits: Int) -> Text {
  mantissa = Integer.from_int(rng.below(1 << (1 + rng.below(bits))))
  twos = rng.below(3 * bits) - bits
  exact = mantissa.mul(Integer.from_int(if twos < 0 { 5 } else { 2 }).pow(twos.abs()))
  "{["", "-"][rng.below(2)]}{exact}{if twos < 0 { "e{twos}" } else { "" }}"
}

// Puts commas between a number's thousands, unless it has leading zeros.
pub fn with_commas(text: Str) -> Text {
  start = Int(text.starts_with("-") or text.starts_with("+"))
  if text.get(start) == '0' { return text }
  var grouped = "{text}", at = text.bytes.skip(start, ascii_set("0123456789")) - 3
  while at > start {
    grouped.insert(at, ",")
    at -= 3
  }

  grouped
}

// Unpadded numbers that differ only in their last two digits.
pub fn neighbors(seed: u64, count: Size) -> List<Text> {
  var rng = random.new(seed)
  length = rng.below(24)
  stem = "{["", "-"][rng.below(2)]}{1 + rng.below(9)}{any_digits(edit rng, length)}"
  exponent = rng.below(2) * (rng.below(40) - 32)
  List.filled_by(count, _ => "{stem}{rng.below(100).zero_pad(2)}e{exponent}")
}

// A few values, each written in many ways. Only some parts of the numerals vary in any one list.
pub fn spellings(edit rng: Rng, count: Size) -> List<Text> {
  parts: List<List<Text>> = [
    ["", "-", "+"],
    ["", "0", "00", "0".repeat(32)],
    ["0", "1", "10", "2048", "2049", "1" + "0".repeat(30)],
    ["", ".", ".0", ".5", ".50"],
    ["", "e0", "E0", "e+0", "e-0", "e1", "e01", "e-1"],
  ]

  choices = parts.map(part => if rng.below(2) == 0 { 1 } else { 1 + rng.below(part.size) })
  List.filled_by(count, _ => {
    cell = List.filled_by(parts.size, at => parts[at][rng.below(choices[at])]).join("")
    if cell.starts_with("0.5") and rng.below(2) == 0 { "{cell[1..]}" } else { cell }
  })
}

const words: List<Text> = ["", "", " ", "NA", "2024-02-29", "a, b", "two\nlines", `5" disk`, "\r"]

fn any_cell(edit rng: Rng, take text: Text) -> Text {
  if text.find_in(ascii_set(",\"\r\n")) is none and rng.below(8) > 0 { return text }
  quoted(text)
}

fn quoted(text: Str) -> Text { "\"{text.replace(`"`, `""`)}\"" }

// Well-formed CSV, in which every row has its line end.
pub fn any_rows(edit rng: Rng, width: Size, count: Size) -> Text {
  var text = ""
  for _ in 0..count {
    cells = List.filled_by(width, _ => {
      cell = if rng.below(2) == 0 { any_number(edit rng) } else { words[rng.below(words.size)] }
      any_cell(edit rng, cell)
    })

    text.add(cells.join(",") + ["\n", "\r\n"][rng.below(2)])
  }

  text
}

// Adds one byte that means something in CSV.
pub fn damaged(edit rng: Rng, take text: Text) -> Text {
  text.insert(rng.below(text.size + 1), ["\"", ",", "\n", "\r", "x"][rng.below(5)])
  text
}

pub data Sheet { text: Box<Window>, spans: Plane }

// Lays the cells out as a grid would, with the last repeated to fill the strip.
pub fn sheet_of(cells: [Text]) -> Sheet {
  var sheet = Sheet { text: Box.of(['7'; (1 << 16) + margin]), spans: [0; strip_size] }, at = margin
  for lane, cell in cells {
    sheet.text[at..at + cell.size].copy_from(cell.bytes)
    sheet.spans[lane..].fill(grid.span_of(at, at + cell.size))
    at += cell.size + 1
  }

  sheet
}

// Cells that are alike, as in a real column. `row` lets them rise.
fn cell_of_kind(edit rng: Rng, kind: Int, row: Int) -> Text {
  match kind {
    0 => "{1_541_815_603_606_036_480 + 100 * row + rng.below(100)}"
    1 => "{16_777_000 + row / 2}"
    2 => "{rng.below(3000).zero_pad(1 + rng.below(5))}"
    3 => "{["", "-"][rng.below(2)]}{rng.below(3000)}.{any_digits(edit rng, 2)}"
    4 => "0.{any_digits(edit rng, 16 + rng.below(2))}"
    5 => "{["", "-"][rng.below(2)]}894401429446191{any_digits(edit rng, 5)}"
    6 => "20{any_digits(edit rng, 2)}-01-1{rng.below(10)}"
    7 => "{rng.below(40) - 2}{["", ".0"][rng.below(2)]}"
    8 => words[rng.below(words.size)]
    else => any_number(edit rng)
  }
}

// A table in which each column mostly has one kind of cell, written in one way.
pub fn any_table(edit rng: Rng, width: Size, count: Size) -> Text {
  styles = List.filled_by(width, _ => (rng.below(10), rng.below(6), [5, 50, 9999][rng.below(3)]))
  line_end = ["\n", "\r\n"][rng.below(2)]
  var text = ""
  for row in 0..count {
    cells = styles.map(((usual, style, rarity)) => {
      kind = if rng.below(rarity) == 0 { rng.below(10) } else { usual }
      cell = cell_of_kind(edit rng, kind, row)
      if style == 0 or cell.find_in(ascii_set(",\"\r\n")) is not none { return quoted(cell) }
      if style == 1 { " {cell}" } else if style == 2 and rng.below(5) > 0 { "" } else { cell }
    })

    text.add(cells.join(",") + line_end)
  }

  text
}

// One column, in which some numbers have their commas, and a few cells have a stray one.
pub fn column_with_commas(edit rng: Rng, count: Size) -> Text {
  (usual, rarity, quotes_all) = (rng.below(10), [1, 2, 50][rng.below(3)], rng.below(2) == 0)
  var text = ""
  for row in 0..count {
    var cell = cell_of_kind(edit rng, if rng.below(50) == 0 { rng.below(10) } else { usual }, row)
    if rng.below(rarity) == 0 { cell = with_commas(cell) }
    if rng.below(50) == 0 { cell.insert(rng.below(cell.size + 1), ",") }
    text.add("{if quotes_all { quoted(cell) } else { any_cell(edit rng, cell) }}\n")
  }

  text
}

pub fn keys_of(entries: [Entry]) -> Keys {
  var keys = Keys()
  for entry in entries { keys.push(entry) }
  keys
}

// These have many words in common. With no groups, they're close together.
pub fn any_entry(edit rng: Rng, groups: Int, line: Int) -> Entry {
  if groups == 0 { return Entry(500 + rng.below(100), rng.below(8), line) }
  var value: i128 = 0
  for _ in 0..groups {
    value =
      value * 100_000_000 + [0, 1, 17, rng.below(50), 99_999_999][rng.below(4 + Int(value > 0))]
  }

  Entry(
    if groups > 1 and rng.below(4) == 0 { -value } else { value },
    [0, 1, 31][rng.below(3)],
    line,
  )
}

// A name or a word in some encoding. Many are shown alike, and none has a space at either end.
pub fn any_word(edit rng: Rng) -> List<u8> {
  valid = ["a", "A", "é", "e\u{301}", "\u{1b}", "\u{fffd}", "\u{10fee9}", "\""]
  invalid: List<List<u8>> = [[0xe9], [0xe8], [0x85], [0xa0], [0xc3], [0xe2, 0x80]]
  parts = valid.map(part => copy part.bytes) + invalid
  List.filled_by(1 + rng.below(4) / 3, _ => parts[rng.below(parts.size)]).flat_map(part => part)
}

// A row of these cells, some of which get quotes and spaces that they don't need.
pub fn any_row_of(edit rng: Rng, cells: [List<u8>]) -> List<u8> {
  var row = List<u8>()
  for at, cell in cells {
    spaced = concat([" ".repeat(rng.below(2)), cell, " ".repeat(rng.below(2))])
    quote = if cell.has('"') or rng.below(2) == 0 { `"` } else { "" }
    end = if at + 1 < cells.size { "," } else { "\n" }
    row.append(concat([quote, spaced.replace(`"`, `""`), quote, end]))
  }

  row
}
