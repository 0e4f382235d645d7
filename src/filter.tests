import random
import ./entries { Entry }
import ./samples { any_entry, keys_of }

test "a filter knows what it was taught, and nothing else, as its keys get wider" (seed: u64) {
  var rng = random.new(seed), memory = Memory {}, taught = List<Entry>(), known = Set<Text>()
  var left_out = List<Entry>()
  for round in 0..5 {
    groups = rng.below(min(round + 1, 4))
    batch = List.filled_by(rng.below(100), at => any_entry(edit rng, groups, at + at / 7))
    keys = keys_of(batch)
    unknown = memory.unknown(keys)
    for at, entry in batch {
      expect keys.entry(at) == entry
      expect unknown.has(u32(at)) or known.has("{entry.key}")
    }

    memory.learn(keys, rng.below(2) * 100)
    taught.extend(batch)
    known.extend(batch.map(entry => "{entry.key}"))

    // It only forgets a key for which its table has no room.
    for at in memory.unknown(keys_of(taught)) {
      entry = taught[Int(at)]
      if left_out.has(entry) { continue }
      left_out.push(entry)
      :hashed(table) = memory.set else panic("only a table leaves keys out")
      var again = copy table
      _ = again.insert(keys_of([entry]))
      expect again.missing(keys_of([entry])) == [0]
    }

    expect memory.count == known.size or not left_out.is_empty()
  }
}

test "a filter gives up on a column that has no repeats" {
  var memory = Memory { count: trial_keys }
  keys = keys_of([Entry(7, 0, 0)])
  memory.learn(keys, 0)
  expect memory.is_full and memory.unknown(keys) == [0]
}
