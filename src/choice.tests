import ./digits { Digits }
import ./model { value_of }
import ./samples
import ./shapes { Shape }
import ./tally { Tally }

fn assess_cells(cells: [Text], promise: Promise) -> List<Assessment> {
  var column = Tally()
  for line, text in cells {
    column.add(Digits.parse(text).map(number => Shape.of_digits(number)), line, text)
  }

  assess(column.groups(), all_candidates(), promise)
}

fn recommended(cells: Str, promise: Promise) -> Text {
  assessments = assess_cells(cells.words().map(cell => "{cell}"), promise)
  recommend(assessments).map(storage => "{storage}") else "none"
}

test recommended {
  "", :exact                           => "int8"
  "-128 127.0", :exact                 => "int8"
  "0 255", :exact                      => "uint8"
  "-1 255", :exact                     => "int16"
  "0.5 1.25", :exact                   => "float16"
  "19.99 0.1", :exact                  => "decimal(9,2)"
  "19.9 0.1", :prints                  => "float16"
  "1234567 0.001", :exact              => "decimal(18,3)"
  "1e300 0.1", :prints                 => "float64"
  "1e300 0.1", :exact                  => "none"
  "1 n/a", :prints                     => "none"
  "0.5 1073741824 1073741800", :prints => "decimal(18,1)"
}

test "among types of one size, it's int, uint, decimal and then float, or else as they're named" {
  expect assess_cells([], :exact).map(it => "{it.storage}").join(" ")
    == "int8 uint8 int16 uint16 float16 int32 uint32 decimal(9,0) float32 int64 uint64 "
      + "decimal(18,0) float64 int128 uint128 decimal(38,0) decimal(76,0)"

  named = ["float32", "decimal32", "int32", "float32"].filter_map(name => Candidates.read(name))
  expect candidates(named) == [:given(:float(:float32)), :fitted(9), :given(:integer(:int32))]
}

fn model_keeps(name: Str, promise: Promise, cell: Str) -> Bool {
  match promise {
    :exact => model.is_exact(name, value_of(cell))
    :prints => model.prints_back(name, value_of(cell))
  }
}

test "the choice and each breach agree with the model" (seed: u64, promise: Promise) {
  cells = samples.numbers(seed, Int(1 + seed % 4))
  assessments = assess_cells(cells, promise)
  var sizes = List<Int>()
  for assessment in assessments {
    line = cells.find_where(cell => not model_keeps("{assessment.storage}", promise, cell))
    expect assessment.breach == line.map(at => Cell { line: at, text: cells[at].bytes })
    if line is none { sizes.push(assessment.storage.bytes()) }
  }

  expect recommend(assessments)?.bytes() == sizes.min()
}

test "a decimal is only rejected if every scale would be" (seed: u64) {
  cells = samples.numbers(seed, 2)
  for assessment in assess_cells(cells, :exact) {
    :decimal(decimal) = assessment.storage else continue
    names = List.filled_by(decimal.precision + 1, scale => "decimal({decimal.precision},{scale})")
    expect (assessment.breach is none)
      == names.any(name => cells.all(cell => model_keeps(name, :exact, cell)))
  }
}
