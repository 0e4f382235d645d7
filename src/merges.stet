// Finds the identifiers that a type makes equal. Rounding never reverses an order, so those are
// neighbors once they're sorted.
import parallel
import ./census { Ties }
import ./digits { Digits }
import ./identifiers { SortedIdentifiers }
import ./identity { Identifier }
import ./storage { Slot, Storage }
import ./tally { Group }

// `count` identifiers become `values` values. The example is the lowest two.
pub data Merges { count: Int, values: Int, example: (Identifier, Identifier) }

// Visits each identifier that becomes equal to another, in order, with the number of its set. The
// sets are numbered from 1.
pub fn each_merged<E>(
  column: SortedIdentifiers,
  storage: Storage,
  visit: fn(Int, Identifier) fails E,
) {
  var sets = 0, shared_slot: Slot? = none
  var alone: Identifier? = none  // The first in that slot, until a second joins it.
  column.each_in_order(identifier => {
    slot = storage.slot(identifier.value) else return
    if shared_slot != slot {
      (shared_slot, alone) = (slot, identifier)
      return
    }

    if alone.take() is some(first) {
      sets += 1
      visit(sets, first)
    }

    visit(sets, identifier)
  })
}

// Returns what a merged identifier becomes.
pub fn merged_value(identifier: Identifier, storage: Storage) -> Digits {
  storage.store(identifier.value)?.value else panic("only what's stored can merge")
}

// Says what each of the types merges in a column with this tally.
pub fn summarize(column: SortedIdentifiers, groups: [Group], types: [Storage]) -> List<Merges?> {
  census = column.census
  has_equal_values = census?.has_equal_values else column.has_equal_values()
  parallel.map(types, storage => {
    if storage is :float(format) and census is some(counted) {
      return Merges.of(counted.by_format[Int(format)])
    }

    // If each value comes back as itself or isn't stored, different values stay different.
    may_round = groups.any(group => group.shape is some(shape) and storage.may_round(shape))
    if may_round or has_equal_values { count_merged(column, storage) } else { none }
  })
}

fn Merges.of(ties: Ties) -> Merges? {
  (first, second) = try ties.lowest
  example = (Identifier.of(first), Identifier.of(second))
  Merges { count: ties.count + ties.sets, values: ties.sets, example }
}

fn count_merged(column: SortedIdentifiers, storage: Storage) -> Merges? {
  var count = 0, values = 0, lowest = List<Identifier>()
  each_merged(column, storage, (set, identifier) => {
    if count < 2 { lowest.push(identifier) }
    (count, values) = (count + 1, set)
  })

  [first, second] = lowest else return none
  Merges { count, values, example: (first, second) }
}
