import random
import ./choice { Candidates }
import ./counter { Counter }
import ./model { value_of }
import ./samples

// Its lines count from 0.
fn column_of(cells: [Text]) -> Column {
  var counter = Counter(Column(:off, checks_plain: true))
  for line, cell in cells { counter.add(line, cell) }
  counter.finish()
}

fn demands_of(types: Str, promise: Promise = :exact, room: Room? = none) -> Demands {
  named = types.words().filter_map(name => Candidates.read(name))
  Demands { candidates: choice.candidates(named), promise, room }
}

fn chosen(cells: Str, is_id: Bool, types: Str) -> ColumnType {
  choose(column_of(cells.words().map(cell => "{cell}")), is_id, demands_of(types))
}

test "a column is text for the first reason that applies, with the first such row" {
  expect chosen("", true, "") == :text(:no_values)
  expect chosen("1e400 +1 01 x y", true, "") == :text(:not_a_number(3))
  expect chosen("1e400 +1 -00.5 02", true, "") == :text(:leading_zeros(2))
  expect chosen("1 1e400 +1", true, "") == :text(:not_plain(1))
  expect chosen("1 1e400 +1", false, "") == :text(:no_type_fits)
}

test "an integer type needs plain integers, and so does a named column" {
  expect chosen("0 -7", each(false, true), "int8 float16") == :numeric(:integer(:int8))
  cells = "0 -7 {each("7.0", "7.", "+7", "-0", "7e0")}"
  expect chosen(cells, false, "int8 float16") == :numeric(:float(:float16))
  expect chosen(cells, false, "int") == :text(:no_type_fits)
  expect chosen(cells, true, "") == :text(:not_plain(2))
}

test "a named column never gets a float" {
  expect chosen("1 2", false, "float32 int64") == :numeric(:float(:float32))
  expect chosen("1 2", true, "float32 int64") == :numeric(:integer(:int64))
  expect chosen("1 2", true, "float") == :text(:no_type_fits)
}

fn with_room(cells: Str, room: Room, types: Str) -> Text {
  column = column_of(cells.words().map(cell => "{cell}"))
  :numeric(storage) = choose(column, false, demands_of(types, room: room)) else return "text"
  "{storage}"
}

test with_room {
  "0", 2, ""                          => "int8"
  "1", 2, ""                          => "int16"
  "-99", 2, ""                        => "int16"
  "-100", 2, ""                       => "int32"
  "0.5", 8, ""                        => "decimal(9,1)"
  "0.5", 9, ""                        => "decimal(18,1)"
  "1e3", 5, ""                        => "decimal(9,0)"
  "1e3", 6, ""                        => "decimal(18,0)"
  "1000000000", 9, ""                 => "uint64"
  "1e66", 9, ""                       => "decimal(76,0)"
  "1e67", 9, ""                       => "text"
  "1", 1, "float"                     => "text"
  "1", 3, "decimal(5,2) decimal(6,2)" => "decimal(6,2)"
}

test "a column is NOT NULL if it has values and none is missing" {
  cells: List<Text> = each([], ["1"], ["x"])
  missing = each(0, 1)
  expect is_not_null(Column { ..column_of(cells), missing }) == (cells.size > 0 and missing == 0)
}

// A plain integer with no leading zeros is one that would be printed as it was written.
fn is_canonical(cell: Str) -> Bool {
  cell.find_in(ascii_set(".eE")) is none and "{value_of(cell).top}" == cell
}

test "a numeric column loses nothing" (seed: u64, is_id: Bool, promise: Promise, room: Room?) {
  var rng = random.new(seed)
  count = 1 + rng.below(4)
  cells = match rng.below(3) {
    0 => samples.spellings(edit rng, count)
    1 => samples.neighbors(seed, count).map(cell => "{cell.trim_suffix("e0")}")
    else => samples.numbers(seed, count)
  }

  :numeric(storage) = choose(column_of(cells), is_id, demands_of("", promise, room)) else return
  for cell in cells {
    if promise is :exact or is_id { expect model.is_exact("{storage}", value_of(cell)) }
    if promise is :prints { expect model.prints_back("{storage}", value_of(cell)) }
    if storage is :integer(_) or is_id { expect is_canonical(cell) }
    unsigned = cell.trim_chars(ascii_set("+-"))
    expect not (unsigned.starts_with("0") and unsigned.get(1) is some('0'..='9'))
  }
}
