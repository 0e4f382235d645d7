import random { Rng }
import ./entries { Entry }

fn keys_of(entries: [Entry]) -> Keys {
  var keys = Keys()
  for entry in entries { keys.push(entry) }
  keys
}

// These have many words in common. With no groups, they're close together.
fn any_entry(edit rng: Rng, groups: Int, line: Int) -> Entry {
  if groups == 0 { return Entry(500 + rng.below(100), rng.below(8), line) }
  var value: i128 = 0
  for _ in 0..groups {
    value =
      value * 100_000_000 + [0, 1, 17, rng.below(50), 99_999_999][rng.below(4 + Int(value > 0))]
  }

  Entry(
    if groups > 1 and rng.below(4) == 0 { -value } else { value },
    [0, 1, 31][rng.below(3)],
    line,
  )
}

test "it knows what it was taught, and nothing else, as its keys get wider" (seed: u64) {
  var rng = random.new(seed), memory = Memory {}, taught = List<Entry>(), known = Set<Text>()
  for round in 0..5 {
    groups = rng.below(min(round + 1, 4))
    batch = List.filled_by(rng.below(100), at => any_entry(edit rng, groups, at + at / 7))
    keys = keys_of(batch)
    unknown = memory.unknown(keys)
    for at, entry in batch {
      expect keys.entry(at) == entry
      expect unknown.has(u32(at)) or known.has("{entry.key}")
    }

    memory.learn(keys, rng.below(2) * 100)
    taught.extend(batch)
    known.extend(batch.map(entry => "{entry.key}"))
    expect memory.unknown(keys_of(taught)).is_empty() and memory.count == known.size
  }
}

test "a table that stores two words tells apart keys that differ only in their third" {
  unit = i128(10_000_000_000_000_000)
  taught = List.filled_by(40, at => Entry(2 * at * unit + 7, 0, 0))
  others = List.filled_by(40, at => Entry((2 * at + 1) * unit + 7, 0, 0))
  var table = Table(2000, 3, 79), listed = Keys()
  expect table.insert(keys_of(taught)) == 40
  expect table.missing(keys_of(taught + others)) == List.filled_by(40, at => u32(40 + at))
  table.each(key => listed.push_key(key))
  expect listed.words[2].sorted() == keys_of(taught).words[2]
  expect not table.can_hold(keys_of([Entry(999 * unit, 0, 0)]))
}

test "it gives up on a column that has no repeats" {
  var memory = Memory { count: trial_keys }
  keys = keys_of([Entry(7, 0, 0)])
  memory.learn(keys, 0)
  expect memory.is_full and memory.unknown(keys) == [0]
}
