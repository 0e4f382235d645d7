// Gathers a column's whole identifiers as they're read, and keeps those that may be new.
import ./filter { Seen }
import ./identifiers { Identifiers }
import ./keys { Keys }

// The cores share the filters, so they ask about this many keys at once.
pub const batch_size = 2048

// Moves the keys that the column's filter doesn't know into `seen`, and drops the others.
pub fn sift(column: Int, edit keys: Keys, edit seen: Identifiers) {
  for at in Seen.unknown(column, keys) { seen.add_entry(keys.entry(at)) }
  keys.clear()
}

// Call this in the order of the rows, once it's certain that they were read correctly.
pub fn teach(column: Int, found: Identifiers) {
  var keys = Keys()
  for blocks in found.store.blocks.chunks(64) {
    if Seen.is_full(column) { return }
    for block in blocks { block.each(entry => keys.push(entry)) }
    Seen.learn(column, keys)
    keys.clear()
  }
}
