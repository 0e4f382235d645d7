import random
import ./samples

test "a number with commas is the number without them" {
  (grouped, ungrouped) = each(
    ("1,234.50", "1234.5"),
    ("-1,200,000", "-1200000"),
    ("+1,024.", "1024"),
    ("1,000e2", "100000"),
    ("999,999.0001E-3", "999.9990001"),
    ("10{",000".repeat(500)},001", "1{"0".repeat(1503)}1"),
  )

  number = Number.parse(ungrouped) else panic("not a number")
  expect Grouping.thousands.parse(grouped) == number
  expect Grouping.ungrouped.parse(grouped) is none
}

test "any other cell with a comma isn't a number" {
  cells = """
    1,23 0,123 1234,567 12,34,567 1,000, 1.234,500 ,100 1,0000 , -, -,100 01,000 -0,123 1,,000 1,.5
    1,00.5 1,000.000,000 1,000.5, .1,000 1e1,000 1,000e1,000 1,e10 1,000e 1,000x --1,000 1,-000
    $1,000 1,000.5.5 1,000e1000000000000000000
    """

  for cell in cells.words() {
    expect (cell, Grouping.thousands.parse(cell)) == (cell, none)
  }

  expect Grouping.thousands.parse("1, 000") is none
}

test "commas change no number, however long it is" (seed: u64) {
  for text in samples.numbers(seed, 60) {
    expect Grouping.thousands.parse(samples.with_commas(text)) == Number.parse(text)
    expect Grouping.thousands.parse(text) == Number.parse(text)
  }
}

test "a comma only belongs where a writer of groups would put it" (seed: u64) {
  var rng = random.new(seed)
  for text in samples.numbers(seed, 60) {
    var cell = samples.with_commas(text)
    cell.insert(rng.below(cell.size + 1), [",", ",", "0", "1", ".", ",000", "e"][rng.below(7)])
    ungrouped = cell.replace(",", "")
    is_right = cell == ungrouped or cell == samples.with_commas(ungrouped)
    expect Grouping.thousands.parse(cell) == if is_right { Number.parse(ungrouped) } else { none }
  }
}
