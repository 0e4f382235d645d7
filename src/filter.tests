import random { Rng }
import ./entries { Entry }

fn keys_of(entries: [Entry]) -> Keys {
  var keys = Keys()
  for entry in entries { keys.push(entry) }
  keys
}

// These have many words in common.
fn any_entry(edit rng: Rng, groups: Int) -> Entry {
  var value: i128 = 0
  for _ in 0..groups {
    value = value * 100_000_000 + [0, 1, 99_999_999, rng.below(50)][rng.below(4)]
  }

  Entry(if groups > 1 and rng.below(4) == 0 { -value } else { value }, [0, 1, 31][rng.below(3)], 0)
}

test "it knows what it was taught, and nothing else, as its keys get wider" (seed: u64) {
  var rng = random.new(seed), table = Table {}, taught = List<Entry>()
  for _ in 0..5 {
    groups = 1 + rng.below(3)
    batch = List.filled_by(rng.below(60), _ => any_entry(edit rng, groups))
    keys = keys_of(batch)
    unknown = table.unknown(keys)
    for at, entry in batch {
      expect keys.entry(at) == entry
      expect unknown.has(u32(at)) or taught.has(entry)
    }

    table.learn(keys)
    taught.extend(batch)
    expect table.unknown(keys_of(taught)).is_empty()
  }
}
