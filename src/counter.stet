// A column while some rows are being read into it.
import ./collector
import ./columns { Column }
import ./fingerprints { Fingerprint }
import ./identity { Identifier, is_plain_integer, leading_zeros }
import ./keys { Keys }
import ./number { Number }
import ./shapes { Shape }

// How many cells had this fingerprint, after the first.
pub data Repeat { fingerprint: Fingerprint, shape: Shape?, count: Int = 0 }

// A column, and the cells that are yet to be added to its tally.
pub data Counter {
  column: Column,
  keys: Keys = Keys(),            // Whole identifiers that are yet to be sifted.
  had_only_digits: Bool = false,  // If its last strip did, the next probably does.
  repeats: List<Repeat> = [],     // The commoner ones tend to come first.
}

pub fn Counter.new(take column: Column) -> Counter { Counter { column } }

// This is the slow path, which judges a cell by itself. The text has been trimmed, and isn't
// missing.
pub fn Counter.add(edit self, line: Int, text: [u8]) {
  value = @column.grouping.parse(text)
  _ = @column.count(line, text, value)
  if value is some(number) { @identify(line, text, number) }
}

// Chooses where a number's identifier is kept. An entry waits among the keys, to be sifted first.
pub inline fn Counter.identify(edit self, line: Int, text: [u8], value: Number) {
  edit seen = @column.identifiers else return
  identifier = Identifier { value, zeros: leading_zeros(text), line }
  is_as_written = @column.tracking is :as_written
  if identifier.to_entry() is some(entry) and (not is_as_written or is_plain_integer(text)) {
    @keys.push(entry)
  } else if is_as_written {
    seen.add_spelling(text, line)
  } else {
    seen.add_other(identifier)
  }
}

// Sifts the keys, if there are at least this many.
pub fn Counter.sift(edit self, column: Int, at_least: Int, can_reread: Bool) {
  if @keys.size() < at_least { return }
  if edit @column.identifiers is some(seen) {
    collector.sift(column, edit @keys, edit seen, can_reread)
  } else {
    @keys.clear()
  }
}

spec fn counted(repeats: [Repeat], shape: Shape?) -> Int {
  repeats.sum(repeat => if repeat.shape == shape { repeat.count } else { 0 })
}

pub fn Counter.finish(take self) -> Column {
  claim every shape: Shape? {
    result.tally.first_with(shape) == @column.tally.first_with(shape)
      and result.tally.count_with(shape)
        == @column.tally.count_with(shape) + counted(@repeats, shape)
  }

  var column = take @column
  for repeat in @repeats { column.tally.add_repeats(repeat.shape, repeat.count) }
  if edit column.identifiers is some(seen) { seen.pack() }
  column
}
