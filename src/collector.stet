// Gathers a column's whole identifiers as they're read, and keeps those that may be new.
import ./census { Census }
import ./filter { Seen }
import ./identifiers { Identifiers }
import ./keys { Keys }

// The cores share the filters, so they ask about this many keys at once.
pub const batch_size = 2048

// Moves the keys that the column's filter doesn't know into `seen`, and drops the others. If they
// rise and their rows can be read again, it only counts them.
pub fn sift(column: Int, edit keys: Keys, edit seen: Identifiers, can_reread: Bool) {
  if can_reread
      and Seen.is_rising(column)
      and keys.census() is some(run)
      and is_worth_forgetting(run, keys, seen) {
    seen.forget(run)
  } else {
    unknown = Seen.unknown(column, keys)
    for at in unknown { seen.add_entry(keys.entry(at)) }
    seen.sifted.passed += unknown.size
    seen.sifted.dropped += keys.size() - unknown.size
  }

  keys.clear()
}

// A few values that repeat are cheap to keep, and it would be a pity to read a file twice for them.
fn is_worth_forgetting(run: Census, keys: Keys, seen: Identifiers) -> Bool {
  seen.kept() == 0 and (seen.forgotten is not :nothing or 16 * run.count >= keys.size())
}

// Call this in the order of the rows, once it's certain that they were read correctly.
pub fn teach(column: Int, earlier: Identifiers, found: Identifiers) {
  passed = earlier.sifted.passed + found.sifted.passed

  // In a table that's wide and short, filters would cost more than they save.
  if found.kept() == 0 or passed < batch_size or Seen.is_full(column) { return }

  var keys = Keys()
  found.entries.each(entry => keys.push_value(entry))
  Seen.learn(column, keys, found.sifted.dropped)
}
