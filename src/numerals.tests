import random
import ./digits { Digits }
import ./identity { leading_zeros }
import ./samples

// Says of each cell whether it's simple, once it has checked those that are.
fn are_simple(cells: [Text]) -> List<Bool> {
  sheet = samples.sheet_of(cells)
  var read = Numerals {}
  longest = cells.map(cell => cell.size).max() else 0
  read.read(sheet.text, sheet.spans, cells.size.ceil_div(16), longest, each(false, true))
  expect read.has_only_digits
    == cells.all(it => it.size <= max_bytes and it.bytes.all(byte => byte.is_digit()))
  List.filled_by(cells.size, at => {
    if (read.flags[at] & not_simple) != 0 { return false }
    spelled = [read.high[at], read.middle[at], read.low[at]].map(it => it.zero_pad(8)).join("")
    sign = if (read.flags[at] & negative) != 0 { "-" } else { "" }
    expect Digits.parse("{sign}{spelled}e-{read.places[at]}") == Digits.parse(cells[at])
    expect read.digits[at] == spelled.trim_start_chars("0").size <= read.most_digits
    expect read.zeros[at] == leading_zeros(cells[at])
    expect ((read.flags[at] & padded) != 0) == (read.zeros[at] > 0)
    trimmed = spelled.trim_end_chars("0")
    expect read.low[at] == 0
      or read.ending[at] == 16 * (24 - trimmed.size) + trimmed[trimmed.size - 1] - '0'
    true
  })
}

fn is_simple(cell: Str) -> Bool { are_simple([cell])[0] }

test is_simple {
  "0"                         => true
  "-.5"                       => true
  "+007."                     => true
  "999999999999999999999999"  => true
  ".99999999999999999999999"  => true
  "-999999999999999999999999" => false
  "-"                         => false
  "."                         => false
  "-."                        => false
  "--1"                       => false
  "1.2.3"                     => false
  "1.234.5"                   => false
  "1e5"                       => false
  " 1"                        => false
  "1:"                        => false
  "/1"                        => false
}

test "a cell of 256 digits and more isn't mistaken for a short one" {
  expect not is_simple("1".repeat(each(255..260)))
}

test "just the simple numerals are read" (seed: u64) {
  var rng = random.new(seed)
  limit = 1 + rng.below(28)
  cells = List.filled_by(20, _ => {
    number = "{samples.any_number(edit rng).first_bytes(limit)}"
    if rng.below(5) == 0 { samples.damaged(edit rng, number) } else { number }
  })

  expect are_simple(cells) == cells.map(cell => {
    cell.size <= max_bytes and not cell.has('e') and Digits.parse(cell) is not none
  })
}
