import random
import ./choice
import ./identifiers { Identifiers, add_directly }
import ./identity { leading_zeros }
import ./model { value_of }
import ./number { Number }
import ./samples
import ./tally { Tally }

fn column_of(cells: [Text]) -> (SortedIdentifiers, List<Group>) {
  var column = Identifiers(), counted = Tally()
  for line, text in cells {
    value = Number.parse(text) else panic("not a number")
    counted.add(value.shape(), line, text)
    add_directly(edit column, Identifier { value, zeros: leading_zeros(text), line })
  }

  (column.into_sorted(), counted.groups())
}

fn merged(name: Str, cells: Str) -> Text {
  (column, _) = column_of(cells.words().map(cell => "{cell}"))
  storage = Storage.read(name) else panic("not a type")
  var listed = List<Text>()
  each_merged(column, storage, (set, identifier) => listed.push("{set}:{identifier}"))
  listed.join(" ")
}

test merged {
  "float16", "2053 2052 2051 2050 2049 2048" => "1:2048 1:2049 2:2051 2:2052 2:2053"
  "float16", "1e-99 -1e-20 0 1 -1"           => "1:-0.00000000000000000001 1:0 1:1e-99"
  "float16", "70000 80000"                   => ""
  "int8", "1.50 1.5 15e-1"                   => ""
  "int8", "7 007 300 0300"                   => "1:7 1:007"
  "decimal(3,1)", "99.9 99.94 99.95 99.96"   => "1:99.9 1:99.94"
}

test "a float can merge two values without damaging either" {
  // With a fraction there's no census, so the tally decides whether to look for merges.
  (column, groups) = column_of(["4110", "4112", each("1", "0.5")])
  expect summarize(column, groups, [:float(:float16)])[0]?.count == 2
}

test "merges agree with comparing every pair in the model" (seed: u64, promise: choice.Promise) {
  cells = samples.neighbors(seed, 6)
  values = cells.map(cell => value_of(cell))
  firsts = List
    .filled_by(cells.size, line => line)
    .filter(line => not values[..line].any(earlier => earlier.equals(values[line])))

  (column, groups) = column_of(cells)
  assessments = choice.assess(groups, choice.candidates([]), promise)
  types = assessments.map(assessment => assessment.storage)
  for at, summary in summarize(column, groups, types) {
    held = values.map(value => model.held("{types[at]}", value))
    var set_of = Map<Int, Int>()
    each_merged(column, types[at], (set, identifier) => { set_of[identifier.line] = set })
    expect (summary?.count else 0) == set_of.size
    expect set_of.all((line, _) => firsts.has(line))
    expect summary is none or choice.recommend(assessments) != types[at]
    for a in firsts {
      equal = firsts.filter(b => held[a] is some(x) and held[b] is some(y) and x.equals(y))
      listed = firsts.filter(b => set_of.has(a) and set_of.get(a) == set_of.get(b))
      expect if equal.size > 1 { listed == equal } else { listed.is_empty() }
    }
  }
}

test "a census finds what looking at every identifier does" (seed: u64) {
  var rng = random.new(seed)
  edge = i128([1, -1][rng.below(2)]) << [0, 11, 12, 16, 24, 25, 53, 56, 63, 64, 79][rng.below(11)]
  step = max(edge.abs() >> [11, 24, 53, 99][rng.below(4)] >> 1, 1)
  cells = List.filled_by(1 + rng.below(40), _ => {
    value = edge + step * (rng.below(50) - 25) + rng.below(3) - 1
    "{if value < 0 { "-" } else { "" }}{"0".repeat(rng.below(9) / 8)}{value.abs()}"
  })

  (column, groups) = column_of(cells)
  types = choice.assess(groups, choice.candidates([]), :exact).map(it => it.storage)
  expect column.census?.has_equal_values == column.has_equal_values()
  expect summarize(column, groups, types) == types.map(storage => count_merged(column, storage))
}
