import random
import ./columns { Column, Tracking }
import ./counter { Counter }
import ./identity { leading_zeros }
import ./samples

// Adds it with no Counter, and so with no filter.
pub fn add_directly(edit seen: Identifiers, take identifier: Identifier) {
  entry = identifier.to_entry() else return seen.add_other(identifier)
  seen.add_entry(entry)
}

test "each identifier is listed once, in order, with its first line" {
  cells = "7 007 1e30 -2.5 7.0 -03 007.00 6.5 1000000000000000000000000000000 -3 7".words().list()
  batch_size = each(1, 4, 99)
  var all = Identifiers(), line = 0
  for texts in cells.chunks(batch_size) {
    var batch = Identifiers()
    for text in texts {
      line += 1
      value = Number.parse(text) else panic("not a number")
      add_directly(edit batch, Identifier { value, zeros: leading_zeros(text), line })
    }

    all.append(batch)
  }

  var listed = List<Text>()
  all.into_sorted().each_in_order(it => listed.push("{it}@{it.line}"))
  expect listed.join(" ") == "-3@10 -03@6 -2.5@4 6.5@8 7@1 007@2 1e30@3"
}

fn batch_of(values: [Int]) -> Identifiers {
  var batch = Identifiers()
  for line, value in values {
    add_directly(edit batch, Identifier { value: Number.from_int(value), zeros: 0, line })
  }

  batch.pack()
  batch
}

test "repeated entries don't pile up" {
  set_time_limit(120s)
  var all = Identifiers()
  batch = batch_of(List.filled_by(10_000, at => 7 * at))
  for _ in 0..250 {
    all.append(batch)
    expect all.kept() < 1 << 20
  }

  expect all.into_sorted().kept() == 10_000
}

test "repeated identifiers that can't be entries don't pile up" {
  var all = Identifiers(), batch = Identifiers()
  for line in 0..10 {
    add_directly(edit batch, Identifier { value: Number.from_int(line), zeros: 40, line })
  }

  for _ in 0..100 {
    all.append(batch)
    expect all.kept() < 20
  }
}

test "digits don't pile up, however much longer a repeated identifier is than the rest" {
  (count, length) = (each(0, 10, 300), each(30, 1000, 20_000))
  var all = Identifiers(), short = Identifiers(), long = Identifiers()
  for line in 0..count {
    add_directly(edit short, identifier_of("{line + 100}{"7".repeat(27)}", line))
  }

  add_directly(edit long, identifier_of("9".repeat(length), count))
  all.append(short)
  for _ in 0..400 {
    all.append(long)
    expect all.others.items.sum(it => it.value.to_digits().digits.size) <= 2 * (30 * count + length)
  }
}

fn identifier_of(text: Str, line: Int) -> Identifier {
  Identifier { value: Number.parse(text) else panic("not a number"), zeros: 0, line }
}

test "a core drops the others' repeats, and keeps each one's first line" {
  var batch = Identifiers()
  for line in 0..30 {
    add_directly(edit batch, Identifier { value: Number.from_int(2 - line % 3), zeros: 40, line })
  }

  batch.pack()
  expect batch.others.items.map(it => it.line) == [2, 1, 0]
}

test "a spelling is only kept once, even before a sort" {
  var all = Identifiers(), batch = Identifiers()
  for line in 0..300 { batch.add_spelling("1.{"0".repeat(line % 3)}", line) }
  expect batch.kept() == 3
  for _ in 0..100 {
    all.append(batch)
    batch.move_down(300)
    expect all.kept() == 3
  }

  var listed = List<Text>()
  all.into_sorted().each_in_order(it => listed.push("{it}@{it.line}"))
  expect listed == ["1.@0", "1.0@1", "1.00@2"]
}

test "an identifier can have more zeros than an entry has room for" {
  var all = Identifiers()
  for zeros in reverse 30..34 {
    add_directly(edit all, Identifier { value: Number.from_int(7), zeros, line: zeros })
  }

  add_directly(edit all, Identifier { value: Number.from_int(8), zeros: 0, line: 1 })
  var listed = List<(Int, Int)>()
  all.into_sorted().each_in_order(it => listed.push((it.zeros, it.line)))
  expect listed == [(30, 30), (31, 31), (32, 32), (33, 33), (0, 1)]
}

test "an entry that's kept beside forgotten ones leaves their count right, or else spoils it" {
  (first, last) = each((2048, 2048), (2048, 2049), (2049, 2052), (2051, 2052))
  kept = Entry(each(2047..2055), each(0, 1), each(1, 99))
  run = List.filled_by(last - first + 1, at => Entry(first + at, 0, 10 + at))
  var seen = Identifiers(), all = Identifiers()
  seen.forget(Census.of(run))
  seen.add_entry(kept)
  sorted = seen.into_sorted()
  for entry in run + [kept] { all.add_entry(entry) }

  is_apart = kept.value() < first or kept.value() > last
  if sorted.census is some(census) and all.into_sorted().census is some(expected) {
    expect (census.count, census.by_format) == (expected.count, expected.by_format)
  } else {
    expect sorted.forgotten == :spoiled and not is_apart
  }
}

test "a long or fractional identifier isn't kept for each of a piece's rows" {
  var piece = Identifiers()
  text = each("0.5", "1e30")
  for line in 0..100_000 { add_directly(edit piece, identifier_of(text, line)) }
  expect piece.kept() == 1
}

test "after every row, a core has at most twice the different identifiers and digits" (seed: u64) {
  var rng = random.new(seed)
  long = "9".repeat(1 + rng.below(500))
  cells = samples.spellings(edit rng, 1 + rng.below(20)) + samples.numbers(seed, 2) + [long]
  tracking = [Tracking.if_all_whole, :on, :as_written][rng.below(3)]
  var counter = Counter(Column(tracking)), different = Set<(Number, Int, Text)>(), cell = cells[0]
  for line in 0..300 {
    if rng.below(10) == 0 { cell = cells[rng.below(cells.size)] }
    counter.add(line, cell)
    spelling: Text = if tracking is :as_written { cell } else { "" }
    different.add((identifier_of(cell, line).value, leading_zeros(cell), spelling))

    seen = counter.column.identifiers else return
    expect seen.kept() <= 2 * different.size
    expect seen.others.items.sum(it => it.value.to_digits().digits.size)
      <= 2 * different.keys().sum(it => it.0.to_digits().digits.size)
  }
}
