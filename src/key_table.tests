import random
import ./entries { Entry }
import ./samples { any_entry, keys_of }

test "a key is only left out if every bucket that it could be in is full" (seed: u64) {
  var rng = random.new(seed), table = KeyTable(100, 3, 99)
  keys = keys_of(List.filled_by(rng.below(300), _ => any_entry(edit rng, 3, 0)))
  _ = table.insert(keys)
  homes = locate<3>(keys, table.homes).homes
  for at in table.missing(keys) {
    home = Int(homes[Int(at)])
    expect table.buckets[home..home + max_probes].all(bucket => not bucket[..5].has(vacant))
  }
}

test "a table that stores two words tells apart keys that differ only in their third" {
  unit = i128(10_000_000_000_000_000)
  taught = List.filled_by(40, at => Entry(2 * at * unit + 7, 0, 0))
  others = List.filled_by(40, at => Entry((2 * at + 1) * unit + 7, 0, 0))
  var table = KeyTable(2000, 3, 79), listed = Keys()
  expect table.insert(keys_of(taught)) == 40
  expect table.missing(keys_of(taught + others)) == List.filled_by(40, at => u32(40 + at))
  table.each(key => listed.push_key(key))
  expect listed.words[2].sorted() == keys_of(taught).words[2]
  expect not table.can_hold(keys_of([Entry(999 * unit, 0, 0)]))
}
